// A record is a struct, and a variant is a struct of a tag and a union.

import ../model { Definition, Field, Type, boolean, builtin, field, parameter, record, string }
import ../passes/pattern
import ../target {
  Builtin, Form, Heading, Import, Modules, Scoping, Tags, Target, WrittenCase, WrittenField, naming,
  scalar, word_set,
}
import ./c_names { type_naming }
import ./layout { block }

const tag_pattern = "$1_$2"

const preamble = """
  #pragma once

  #include <stdbool.h>
  #include <stddef.h>
  #include <stdint.h>
  """

const item: Type = parameter("T")
const count: Field = field("count", builtin("size"))

const builtins: Map<Text, Builtin> = Map.of_pairs([
  ("boolean", scalar("bool")),
  ("int32", scalar("int32_t")),
  ("int64", scalar("int64_t")),
  ("float64", scalar("double")),
  ("string", scalar("char*")),
  ("size", scalar("size_t")),
  ("array", :native("$1*", :indirect)),
  ("list", container("list", [field("items", array(item)), count])),
  ("optional", container("optional", [field("is_present", boolean), field("value", item)])),
  ("map", container("map", [field("keys", array(string)), field("values", array(item)), count])),
])

pub fn describe() -> Target {
  Target {
    preamble,
    builtins,
    records: Form {
      declare: declare_record,
      nest: nested_record,
      forward,
      member_naming: naming(:snake, c_names.reserved_for_fields),
    },
    // A variant isn't nested, since its tags are global and so need its name as a prefix.
    variants: Form {
      declare: declare_variant,
      forward,
      member_naming: naming(:snake, c_names.reserved_for_cases),
    },
    aliases: declare_alias,
    pointer,
    visibility: :after_its_end,
    type_naming: type_naming(c_names.reserved_for_types, builtins),
    scoping: Scoping {
      tags: Tags { pattern: tag_pattern, reserved_payloads: word_set(c_names.macros) },
    },
    modules: Modules {
      path: "$1.h",
      write_import: include,
      naming: naming(:snake, c_names.reserved_for_modules),
    },
  }
}

fn container(name: Str, fields: [Field]) -> Builtin { :defined(record(name, fields, ["T"])) }
fn array(element: Type) -> Type { builtin("array", [element]) }

fn declare_record(heading: Heading, fields: [WrittenField]) -> Text {
  declare_struct(heading, members(fields))
}

fn nested_record(fields: [WrittenField]) -> Text { "struct {block(members(fields))}" }

fn members(fields: [WrittenField]) -> List<Text> {
  if fields.is_empty() { return ["char unused;"] }  // C has no empty struct.
  fields.map(each => "{each.holds} {each.name};")
}

fn declare_variant(heading: Heading, cases: [WrittenCase]) -> Text {
  tags = cases.map(case => pattern.fill(tag_pattern, [heading.name, case.name]) + ",")
  tag = "enum {block(tags)} tag;"
  payloads = cases.filter_map(case => case.holds.map(payload => "{payload} {case.name};"))
  if payloads.is_empty() { return declare_struct(heading, [tag]) }
  declare_struct(heading, [tag, "union {block(payloads)} as;"])
}

fn declare_struct(heading: Heading, lines: [Text]) -> Text {
  body = "struct {heading.name} {block(lines)}"
  if heading.was_forward_declared { "{body};" } else { declare_alias(heading, body) }
}

fn forward(heading: Heading) -> Text { declare_alias(heading, "struct {heading.name}") }
fn declare_alias(heading: Heading, body: Str) -> Text { "typedef {body} {heading.name};" }

fn pointer(pointee: Str) -> Text { "{pointee}*" }

pub fn include(needed: Import) -> Text { "#include \"{needed.path}\"" }
