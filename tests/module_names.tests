import ../languages
import ../model { Definition, field, in_module, named, parameter, record }
import ../target { Index, Target, scalar }
import ../typedecl { render_files }
import ./samples/shop { modules_named, stamps }

const awkward: List<Text> = ["type", "string", "main", "UserData", "user_data"]

fn paths(model: [Definition], target: Target) -> Text {
  render_files(model, target).files.map(file => file.path).join(" ")
}

test "a reserved name gets an underscore, and the later of two that meet gets a number" {
  expect paths(modules_named(awkward), languages.rust())
    == "type_.rs string.rs main.rs user_data.rs user_data2.rs last.rs mod.rs"
  expect paths(modules_named(awkward), languages.typescript())
    == "type.ts string.ts main.ts user_data.ts user_data2.ts last.ts"
  expect paths(modules_named(["stdint", "int"]), languages.c()) == "stdint_.h int.h last.h"
}

test "Go's packages avoid its keywords, its builtins and main" {
  files = render_files(modules_named(awkward), languages.go("all", root: "a.org")).files
  packages: List<Text> = ["type_", "string_", "main_", "user_data", "user_data2", "last"]
  expect files.map(file => file.path) == packages.map(name => "{name}/types.go")
  for at, name in packages { expect files[at].text.starts_with("package {name}\n") }
  expect files[5].text.contains("import \"a.org/type_\"") and files[5].text.contains("F0 type_.R0")
}

test "a module that's written before types gives way to a type, a parameter or a builtin" {
  var target = languages.go("all", root: "a.org")
  target.type_naming.casing = :snake
  target.builtins["moment"] = scalar("time.Time")
  model = modules_named(["r0", "item", "time"])
    + in_module("last", [record("Cell", [field("held", parameter("Item"))], ["Item"])])
  expect paths(model, target) == "r0_2/types.go item2/types.go time2/types.go last2/types.go"

  if edit target.modules is some(modules) { modules.qualify = none }
  expect paths(model, target) == "r0/types.go item/types.go time/types.go last/types.go"
}

test "the later module is the one that's defined later, even if its file is earlier" {
  model =
    in_module("ab", [record("A", [field("b", named("B"))])]) + in_module("Ab", [record("B", [])])
  expect paths(model, languages.cpp()) == "ab2.hpp ab.hpp"
}

fn export_all(names: [Text]) -> Text { names.map(name => "export * from \"./{name}\";\n").join("") }

fn with_index(path: Str) -> Target {
  var target = languages.typescript()
  if edit target.modules is some(modules) { modules.index = Index { path, write: export_all } }
  target
}

test "no module takes the index's path" {
  expect paths(modules_named(["mod"]), languages.rust()) == "mod_.rs last.rs mod.rs"
  expect paths([], languages.rust()) == "mod.rs"
  expect paths(modules_named(["index", "Index"]), with_index("index.ts"))
    == "index_.ts index_2.ts last.ts index.ts"
  expect paths(modules_named(["a", "A"]), with_index("a2.ts")) == "a.ts a3.ts last.ts a2.ts"
}

test "a module named time doesn't hide C's header" {
  files = render_files(stamps(), languages.c()).files
  expect files.map(file => file.path) == ["time_.h", "users.h"]
  expect files[1].text.contains("#include \"time_.h\"")
  expect paths(stamps(), languages.cpp()) == "time.hpp users.hpp"
  expect paths(stamps(), languages.rust()) == "time.rs users.rs mod.rs"
}
