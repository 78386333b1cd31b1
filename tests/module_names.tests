import ../languages
import ../model { Definition, field, in_module, named, record }
import ../target { Index, Target }
import ../typedecl { render_files }
import ./shop { modules_named }

const awkward: List<Text> = ["type", "string", "main", "UserData", "user_data"]

fn paths(model: [Definition], target: Target) -> Text {
  render_files(model, target).files.map(file => file.path).join(" ")
}

test "a reserved name gets an underscore, and the later of two that meet gets a number" {
  expect paths(modules_named(awkward), languages.rust())
    == "type_.rs string.rs main.rs user_data.rs user_data2.rs last.rs mod.rs"
  expect paths(modules_named(awkward), languages.typescript())
    == "type.ts string.ts main.ts user_data.ts user_data2.ts last.ts"
  expect paths(modules_named(["stdint", "int"]), languages.c()) == "stdint_.h int.h last.h"
}

test "the later module is the one that's defined later, even if its file is earlier" {
  model =
    in_module("ab", [record("A", [field("b", named("B"))])]) + in_module("Ab", [record("B", [])])
  expect paths(model, languages.cpp()) == "ab2.hpp ab.hpp"
}

fn export_all(names: [Text]) -> Text { names.map(name => "export * from \"./{name}\";\n").join("") }

fn with_index(path: Str) -> Target {
  var target = languages.typescript()
  if edit target.modules is some(modules) { modules.index = Index { path, write: export_all } }
  target
}

test "no module takes the index's path" {
  expect paths(modules_named(["mod"]), languages.rust()) == "mod_.rs last.rs mod.rs"
  expect paths([], languages.rust()) == "mod.rs"
  expect paths(modules_named(["index", "Index"]), with_index("index.ts"))
    == "index_.ts index_2.ts last.ts index.ts"
  expect paths(modules_named(["a", "A"]), with_index("a2.ts")) == "a.ts a3.ts last.ts a2.ts"
}
