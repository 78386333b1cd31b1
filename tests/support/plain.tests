// A target for tests. It writes each declaration on one short line, and can lack any ability.

import ../../model { Definition }
import ../../target { Form, Heading, Naming, Target, WrittenCase, WrittenField, scalar }
import ../../typedecl { render }

pub type Ability =
  | generics
  | aliases
  | aliases_on_cycles
  | pointers
  | use_before_definition
  | own_name
  | forward_declarations
  | nested_records
  | nested_variants

pub fn plain(without: [Ability] = []) -> Target {
  var target = Target {
    builtins: Map.of_pairs([
      ("int64", scalar("int64")),
      ("string", scalar("string")),
      ("list", :native("list<$1>", :indirect)),
      ("optional", :native("optional<$1>", :by_value)),
      ("map", :native("map<$1>", :indirect)),
    ]),
    records: Form { declare: declare_record, nest: write_record, forward },
    variants: Form { declare: declare_variant, nest: write_variant, forward },
    aliases: declare,
    generics: applied,
    pointer,
    visibility: :everywhere,
    type_naming: Naming { casing: :pascal },
  }

  for ability in without {
    match ability {
      :generics => target.generics = none
      :aliases => target.aliases = none
      :aliases_on_cycles => target.recurses_through_aliases = false
      :pointers => target.pointer = none
      :use_before_definition => target.visibility = :from_its_start
      :own_name => target.visibility = :after_its_end
      :forward_declarations => {
        target.records.forward = none
        target.variants.forward = none
      }
      :nested_records => target.records.nest = none
      :nested_variants => target.variants.nest = none
    }
  }

  target
}

// The declarations that are emitted for a model.
pub fn emitted(model: [Definition], without: [Ability] = []) -> List<Text> {
  render(model, plain(without)).text
    .lines()
    .filter(line => not line.is_empty())
    .map(line => copy line)
}

fn applied(name: Str, arguments: [Text]) -> Text {
  if arguments.is_empty() { name } else { "{name}<{arguments.join(", ")}>" }
}

fn forward(heading: Heading) -> Text { "forward {heading.name}" }

fn declare(heading: Heading, body: Str) -> Text {
  "{applied(heading.name, heading.parameters)} = {body}"
}

fn declare_record(heading: Heading, fields: [WrittenField]) -> Text {
  declare(heading, write_record(fields))
}

fn declare_variant(heading: Heading, cases: [WrittenCase]) -> Text {
  declare(heading, write_variant(cases))
}

fn write_record(fields: [WrittenField]) -> Text {
  "({fields.map(field => "{field.name}: {field.holds}").join(", ")})"
}

fn write_variant(cases: [WrittenCase]) -> Text {
  "[{cases.map(case => "{case.name}: {case.holds else "nothing"}").join(", ")}]"
}

fn pointer(pointee: Str) -> Text { "*{pointee}" }
