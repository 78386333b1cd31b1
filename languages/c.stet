// A record is a struct, and a variant is a struct of a tag and a union.

import ../model { Definition, Field, Type, boolean, builtin, field, parameter, record, string }
import ../passes/pattern
import ../target {
  Builtin, Form, Heading, Import, Modules, Naming, Scoping, Tags, Target, WrittenCase, WrittenField,
  naming, scalar,
}
import ./c_names { globals, macros }
import ./layout { block }

// These have the keywords, and the macros that compilers and the usual headers define.
pub const reserved_types = "BUFSIZ EOF FILE INFINITY NAN NULL"
pub const reserved_words = """
  alignas alignof asm auto bool break case char const constexpr continue default do double else enum
  errno extern false float for goto if inline int linux long nullptr register restrict return short
  signed sizeof static static_assert stderr stdin stdout struct switch thread_local true typedef
  typeof typeof_unqual union unix unsigned void volatile while
  _Alignas _Alignof _Atomic _BitInt _Bool _Complex _Decimal128 _Decimal32 _Decimal64 _Generic
  _Imaginary _Noreturn _Pragma _Static_assert _Thread_local
  """

// With its folder on the include path, a header would take the place of one of these. They're
// the standard ones up to C23, and the one of glibc's that the preamble needs.
const system_headers = """
  assert complex ctype errno fenv float inttypes iso646 limits locale math setjmp signal stdalign
  stdarg stdatomic stdbit stdbool stdckdint stddef stdint stdio stdlib stdnoreturn string tgmath
  threads time uchar wchar wctype
  features
  """

const tag_pattern = "$1_$2"

const preamble = """
  #pragma once

  #include <stdbool.h>
  #include <stddef.h>
  #include <stdint.h>
  """

pub fn describe() -> Target {
  (item, count) = (parameter("T"), field("count", builtin("size")))
  Target {
    preamble,
    builtins: Map.of_pairs([
      ("boolean", scalar("bool")),
      ("int32", scalar("int32_t")),
      ("int64", scalar("int64_t")),
      ("float64", scalar("double")),
      ("string", scalar("char*")),
      ("size", scalar("size_t")),
      ("array", :native("$1*", :indirect)),
      ("list", container("list", [field("items", array(item)), count])),
      ("optional", container("optional", [field("is_present", boolean), field("value", item)])),
      (
        "map",
        container("map", [field("keys", array(string)), field("values", array(item)), count]),
      ),
    ]),
    records: Form {
      declare: declare_record,
      nest: nested_record,
      forward,
      member_naming: naming(:snake, "{reserved_words} {macros}"),
    },
    // A variant isn't nested, since its tags are global and so need its name as a prefix.
    variants: Form {
      declare: declare_variant,
      forward,
      member_naming: naming(:snake, reserved_words),
    },
    aliases: declare_alias,
    pointer,
    visibility: :after_its_end,
    type_naming: type_naming(builtins: "bool char double int32_t int64_t size_t"),
    scoping: Scoping {
      tags: Tags { pattern: tag_pattern, reserved_payloads: naming(:snake, macros).reserved },
    },
    modules: Modules {
      path: "$1.h",
      write_import: include,
      naming: naming(:snake, system_headers),
    },
  }
}

// Reserves enough for any casing. The builtins' names are left out, since a type that meets one
// gets a number.
pub fn type_naming(builtins: Str, added: Str = "") -> Naming {
  var types = naming(:pascal, "{reserved_types} {reserved_words} {macros} {globals} {added}")
  for name in builtins.words() { _ = types.reserved.swap_remove(name) }
  types
}

fn container(name: Str, fields: [Field]) -> Builtin { :defined(record(name, fields, ["T"])) }
fn array(item: Type) -> Type { builtin("array", [item]) }

fn declare_record(heading: Heading, fields: [WrittenField]) -> Text {
  declare_struct(heading, members(fields))
}

fn nested_record(fields: [WrittenField]) -> Text { "struct {block(members(fields))}" }

fn members(fields: [WrittenField]) -> List<Text> {
  if fields.is_empty() { return ["char unused;"] }  // C has no empty struct.
  fields.map(each => "{each.holds} {each.name};")
}

fn declare_variant(heading: Heading, cases: [WrittenCase]) -> Text {
  tags = cases.map(case => pattern.fill(tag_pattern, [heading.name, case.name]) + ",")
  tag = "enum {block(tags)} tag;"
  payloads = cases.filter_map(case => case.holds.map(payload => "{payload} {case.name};"))
  if payloads.is_empty() { return declare_struct(heading, [tag]) }
  declare_struct(heading, [tag, "union {block(payloads)} as;"])
}

fn declare_struct(heading: Heading, lines: [Text]) -> Text {
  body = "struct {heading.name} {block(lines)}"
  if heading.was_forward_declared { "{body};" } else { declare_alias(heading, body) }
}

fn forward(heading: Heading) -> Text { declare_alias(heading, "struct {heading.name}") }
fn declare_alias(heading: Heading, body: Str) -> Text { "typedef {body} {heading.name};" }

fn pointer(pointee: Str) -> Text { "{pointee}*" }

pub fn include(needed: Import) -> Text { "#include \"{needed.path}\"" }
