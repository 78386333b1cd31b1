// A record is a struct, and a variant is an enum.

import ../target {
  Form, Heading, Import, Index, Modules, Target, WrittenCase, WrittenField, naming, scalar,
}
import ./layout { angled, block }

const keywords = """
  abstract as async await become box break const continue crate do dyn else enum extern false final
  fn for gen if impl in let loop macro match mod move mut override priv pub ref return self static
  struct super trait true try type typeof unsafe unsized use virtual where while yield
  """

pub fn describe() -> Target {
  Target {
    builtins: Map.of_pairs([
      ("boolean", scalar("bool")),
      ("int32", scalar("i32")),
      ("int64", scalar("i64")),
      ("float64", scalar("f64")),
      ("string", scalar("String")),
      ("list", :native("Vec<$1>", :indirect)),
      ("optional", :native("Option<$1>", :by_value)),
      ("map", :native("std::collections::BTreeMap<String, $1>", :indirect)),
    ]),
    records: Form { declare: declare_struct, member_naming: naming(:snake, keywords) },
    variants: Form { declare: declare_enum, member_naming: naming(:pascal, "Self") },
    aliases: declare_alias,
    generics: angled,
    pointer,
    visibility: :everywhere,
    type_naming: naming(:pascal, "Box Option Self String Vec"),
    modules: Modules {
      path: "$1.rs",
      write_import,
      allows_cycles: true,
      naming: naming(:snake, keywords),
      index: Index { path: "mod.rs", write: list_modules },
    },
  }
}

fn declare_struct(heading: Heading, fields: [WrittenField]) -> Text {
  var members = fields.map(field => "pub {field.name}: {field.holds},")
  if marker(heading) is some(phantom) { members.push("pub _marker: {phantom},") }
  item("struct", heading, members)
}

fn declare_enum(heading: Heading, cases: [WrittenCase]) -> Text {
  var members = cases.map(case => "{case.name}{case.holds.map(payload => "({payload})") else ""},")
  if marker(heading) is some(phantom) {
    members.push("_Marker(std::convert::Infallible, {phantom}),")
  }

  item("enum", heading, members)
}

// Rust refuses a parameter that isn't used, so a member that holds no data uses those.
fn marker(heading: Heading) -> Text? {
  match heading.unused_parameters {
    [] => none
    [only] => "std::marker::PhantomData<{only}>"
    else => "std::marker::PhantomData<({heading.unused_parameters.join(", ")})>"
  }
}

fn item(keyword: Str, heading: Heading, members: [Text]) -> Text {
  name = angled(heading.name, heading.parameters)
  "#[derive(Clone, Debug, PartialEq)]\npub {keyword} {name} {block(members)}"
}

fn declare_alias(heading: Heading, body: Str) -> Text {
  "pub type {angled(heading.name, heading.parameters)} = {body};"
}

fn pointer(pointee: Str) -> Text { "Box<{pointee}>" }

fn write_import(needed: Import) -> Text {
  types = needed.types.join(", ")
  "use super::{needed.name}::{if needed.types.size == 1 { types } else { "\{{types}}" }};"
}

fn list_modules(names: [Text]) -> Text { names.map(name => "pub mod {name};\n").join("") }
