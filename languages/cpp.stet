// A record is a struct. A variant is a struct around a std::variant, with an enum that names its
// indexes, since two cases may hold the same type.

import ../target {
  Form, Heading, Modules, Scoping, Target, WrittenCase, WrittenField, naming, scalar,
}
import ./c
import ./c_names
import ./cpp_names
import ./layout { angled, block }

const added_keywords = """
  and and_eq bitand bitor catch char8_t char16_t char32_t class co_await co_return co_yield compl
  concept const_cast consteval constinit decltype delete dynamic_cast explicit export friend mutable
  namespace new noexcept not not_eq operator or or_eq private protected public reinterpret_cast
  requires static_cast template this throw try typeid typename using virtual wchar_t xor xor_eq
  """

const preamble = """
  #pragma once

  #include <cstdint>
  #include <map>
  #include <memory>
  #include <optional>
  #include <string>
  #include <variant>
  #include <vector>
  """

pub fn describe() -> Target {
  member_naming =
    naming(:snake, "{c.reserved_words} {added_keywords} {c_names.macros} {cpp_names.macros}")
  Target {
    preamble,
    builtins: Map.of_pairs([
      ("boolean", scalar("bool")),
      ("int32", scalar("std::int32_t")),
      ("int64", scalar("std::int64_t")),
      ("float64", scalar("double")),
      ("string", scalar("std::string")),
      ("list", :native("std::vector<$1>", :indirect)),
      ("optional", :native("std::optional<$1>", :by_value)),
      ("map", :native("std::map<std::string, $1>", :indirect)),
    ]),
    records: Form { declare: declare_record, forward, member_naming },
    variants: Form { declare: declare_variant, forward, member_naming },
    aliases: declare_alias,
    generics: angled,
    pointer,
    visibility: :from_its_start,
    type_naming: c.type_naming(
      builtins: "bool double std",
      added: "{added_keywords} {cpp_names.macros} {cpp_names.globals}",
    ),
    scoping: Scoping {
      members_hide_types: true,
      variant_types: ["kind"],
      variant_fields: ["value"],
    },
    modules: Modules { path: "$1.hpp", write_import: c.include, naming: naming(:snake) },
  }
}

fn declare_record(heading: Heading, fields: [WrittenField]) -> Text {
  declare_struct(heading, fields.map(field => "{field.holds} {field.name};"))
}

fn declare_variant(heading: Heading, cases: [WrittenCase]) -> Text {
  payloads: List<Text> = cases.map(case => case.holds else "std::monostate")
  declare_struct(heading, [
    "enum class kind \{ {cases.map(case => case.name).join(", ")} };",
    "{angled("std::variant", payloads)} value;",
  ])
}

fn declare_struct(heading: Heading, members: [Text]) -> Text {
  "{template(heading)}struct {heading.name} {block(members)};"
}

fn forward(heading: Heading) -> Text { "{template(heading)}struct {heading.name};" }

fn declare_alias(heading: Heading, body: Str) -> Text {
  "{template(heading)}using {heading.name} = {body};"
}

fn template(heading: Heading) -> Text {
  if heading.parameters.is_empty() { return "" }
  "template <{heading.parameters.map(name => "typename {name}").join(", ")}>\n"
}

fn pointer(pointee: Str) -> Text { "std::unique_ptr<{pointee}>" }
