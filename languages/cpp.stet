// A record is a struct. A variant is a struct around a std::variant, with an enum that names its
// indexes, since two cases may hold the same type.

import ../target {
  Builtin, Form, Heading, Modules, Scoping, Target, WrittenCase, WrittenField, naming, scalar,
}
import ./c
import ./c_names { type_naming }
import ./cpp_names
import ./layout { angled, block }

const preamble = """
  #pragma once

  #include <cstdint>
  #include <map>
  #include <memory>
  #include <optional>
  #include <string>
  #include <variant>
  #include <vector>
  """

const builtins: Map<Text, Builtin> = Map.of_pairs([
  ("boolean", scalar("bool")),
  ("int32", scalar("std::int32_t")),
  ("int64", scalar("std::int64_t")),
  ("float64", scalar("double")),
  ("string", scalar("std::string")),
  ("list", :native("std::vector<$1>", :indirect)),
  ("optional", :native("std::optional<$1>", :by_value)),
  ("map", :native("std::map<std::string, $1>", :indirect)),
])

pub fn describe() -> Target {
  member_naming = naming(:snake, cpp_names.reserved_for_members)
  Target {
    preamble,
    builtins,
    records: Form { declare: declare_record, forward, member_naming },
    variants: Form { declare: declare_variant, forward, member_naming },
    aliases: declare_alias,
    generics: angled,
    pointer,
    visibility: :from_its_start,
    type_naming: type_naming(cpp_names.reserved_for_types, builtins),
    scoping: Scoping {
      members_hide_types: true,
      variant_types: ["kind"],
      variant_fields: ["value"],
    },
    modules: Modules { path: "$1.hpp", write_import: c.include, naming: naming(:snake) },
  }
}

fn declare_record(heading: Heading, fields: [WrittenField]) -> Text {
  declare_struct(heading, fields.map(field => "{field.holds} {field.name};"))
}

fn declare_variant(heading: Heading, cases: [WrittenCase]) -> Text {
  payloads: List<Text> = cases.map(case => case.holds else "std::monostate")
  declare_struct(heading, [
    "enum class kind \{ {cases.map(case => case.name).join(", ")} };",
    "{angled("std::variant", payloads)} value;",
  ])
}

fn declare_struct(heading: Heading, members: [Text]) -> Text {
  "{template(heading)}struct {heading.name} {block(members)};"
}

fn forward(heading: Heading) -> Text { "{template(heading)}struct {heading.name};" }

fn declare_alias(heading: Heading, body: Str) -> Text {
  "{template(heading)}using {heading.name} = {body};"
}

fn template(heading: Heading) -> Text {
  if heading.parameters.is_empty() { return "" }
  "template <{heading.parameters.map(name => "typename {name}").join(", ")}>\n"
}

fn pointer(pointee: Str) -> Text { "std::unique_ptr<{pointee}>" }
