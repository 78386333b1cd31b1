// Has gcc and g++ judge the declarations in every casing, with code that uses the table's names.

import io
import ../languages
import ../model { Definition }
import ../target { Casing, Target }
import ../tests/clashing_models { addresses, inline_literals, literals, orders, sizes }
import ../typedecl { Rendering, render }
import ./compilers { check_compiles, has_compiler }

const unit: Path = "tmp/casings/unit"

type Language = c | cpp

fn main() {
  io.make_folders("tmp/casings")
  if has_compiler("gcc --version", unit) { check(:c) }
  if has_compiler("g++ --version", unit) { check(:cpp) }
}

fn check(language: Language) {
  for types in [Casing.snake, Casing.camel, Casing.as_written] {
    for definitions in [literals(), inline_literals(), orders(), sizes(), addresses()] {
      language.compile(language.program(definitions, language.target(types, members: :snake)))
    }
  }
}

fn Language.target(self, types: Casing, members: Casing) -> Target {
  var target = if self == :c { languages.c() } else { languages.cpp() }
  target.type_naming.casing = types
  target.records.member_naming.casing = members
  target.variants.member_naming.casing = members
  target
}

fn Language.compile(self, text: Str) {
  io.save(unit, text, durable: false)
  match self {
    :c => check_compiles(
      "gcc -x c -std=gnu2x -pedantic-errors -fsyntax-only tmp/casings/unit",
      unit,
    )
    :cpp => {
      check_compiles(
        "g++ -x c++ -std=gnu++2b -pedantic-errors -fsyntax-only tmp/casings/unit",
        unit,
      )
    }
  }
}

fn Language.program(self, definitions: [Definition], target: Target) -> Text {
  rendering = render(definitions, target)
  rendering.text
    + @mentions(rendering)
      .map(each => {
        "{if self == :c { "_Static_assert" } else { "static_assert" }}(sizeof({each}) > 0, \"\");\n"
      })
      .join("")
}

// An expression for each member in the table, apart from those of templates.
fn Language.mentions(self, rendering: Rendering) -> List<Text> {
  structs = rendering.text.split_text("\n\n").filter(block => block.has('{'))
  has_enum = Map.of(
    structs,
    block => (copy block.trim_prefix("typedef ").cut('{').0, block.contains(" enum ")),
  )
  rendering.table.flat_map(row => {
    is_variant = has_enum.get("struct {row.name} ") else return List<Text>()
    row.members.values().map(member => match self {
      :c if is_variant => "{row.name}_{member}"
      :cpp if is_variant => "{row.name}::kind::{member}"
      else => "(({row.name}*)0)->{member}"
    })
  })
}
