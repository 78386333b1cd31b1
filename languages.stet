// The targets that come with this package. Each is an ordinary value, which you can change.

pub module

import ./languages/c as c_syntax
import ./languages/cpp as cpp_syntax
import ./languages/go as go_syntax
import ./languages/rust as rust_syntax
import ./languages/typescript as typescript_syntax
import ./target { Target }

// A header for C99 or later.
pub fn c() -> Target { c_syntax.describe() }

// A header for C++17 or later.
pub fn cpp() -> Target { cpp_syntax.describe() }

// Generic aliases need Go 1.24. The package name is for one text. Files need a root, which is the
// import path of the folder that they go in, such as "example.com/shop".
pub fn go(package_name: Str, root: Str? = none) -> Target { go_syntax.describe(package_name, root) }

pub fn rust() -> Target { rust_syntax.describe() }
pub fn typescript() -> Target { typescript_syntax.describe() }
