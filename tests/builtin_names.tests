// Checks that no emitted name hides one that a builtin is spelled with.

import ../languages
import ../model { builtin, field, record }
import ../target { scalar }
import ../typedecl { render }

test "a type doesn't take the name of a builtin" {
  var target = languages.typescript()
  target.builtins["moment"] = scalar("Date")
  expect render([record("Date", [field("start", builtin("moment"))])], target).text
    == "export interface Date2 \{\n  start: Date;\n}\n"
}
