// The targets that come with this package. Each is an ordinary value, which you can change.

pub module

import ./languages/typescript as typescript_syntax
import ./target { Target }

pub fn typescript() -> Target { typescript_syntax.describe() }
