// Checks that no emitted name hides one that a builtin is spelled with.

import ../languages
import ../model { builtin, field, record }
import ../target { scalar }
import ../typedecl { render }
import ./generators/random_model { random_model }
import ./generators/random_target { random_target }
import ./support/reader { read_text }

test "a type doesn't take the name of a builtin" {
  var target = languages.typescript()
  target.builtins["moment"] = scalar("Date")
  expect render([record("Date", [field("start", builtin("moment"))])], target).text
    == "export interface Date2 \{\n  start: Date;\n}\n"
}

test "no type or parameter keeps its name, once a builtin is spelled with it" {
  set_time_limit(120s)
  var tried = 0
  for seed in 0..200 {
    model = random_model(seed)
    var target = random_target(seed)
    before = render(model, target) catch _ { continue }  // refusals.tests judges these.
    for name in declared_names(before.text) {
      for spelling in [
        "{name}",
        "{name}<$1>",
        "[]{name}",
        "Map<$1, {name}>",
        "{name}::Inner",
        "\{ at: {name} }",
      ] {
        target.builtins["own"] = :native(spelling, :by_value)
        expect not declared_names(render(model, target).text).has(name)
        tried += 1
      }
    }
  }

  expect tried > 2000
}

fn declared_names(text: Str) -> List<Text> {
  read_text(text).flat_map(line => line.parameters + [line.name])
}

test "a type keeps a name that a builtin only has as a label, or in another scope" {
  var target = languages.typescript()
  target.builtins["moment"] = scalar(each("time.Date", "time::Date", `{ Date: number }`, "Dates"))
  expect render([record("Date", [field("start", builtin("moment"))])], target).table[0].name
    == "Date"
}
