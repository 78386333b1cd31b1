// A record is an interface, and a variant is a union of objects that their `kind` tells apart.

import ../target {
  Form, Heading, Import, Modules, Target, WrittenCase, WrittenField, naming, scalar,
}
import ./layout { angled, block }

const reserved = """
  Array any as await bigint boolean break case catch class const continue debugger default delete do
  else enum export extends false finally for function if implements import in infer instanceof
  interface keyof let never new null number object package private protected public readonly return
  static string super switch symbol this throw true try typeof undefined unique unknown var void
  while with yield
  """

pub fn describe() -> Target {
  Target {
    builtins: Map.of_pairs([
      ("boolean", scalar("boolean")),
      ("int32", scalar("number")),
      ("int64", scalar("bigint")),
      ("float64", scalar("number")),
      ("string", scalar("string")),
      ("list", :native("Array<$1>", :indirect)),
      ("optional", :native("$1 | null", :indirect)),
      ("map", :native(`{ [key: string]: $1 }`, :indirect)),
    ]),
    records: Form { declare: interface, nest: nested_object, storage: :indirect },
    variants: Form { declare: union, nest: nested_union, storage: :indirect },
    aliases: alias,
    generics: angled,
    visibility: :everywhere,
    type_naming: naming(:as_written, reserved),
    optional_wrapper: `{ value: $1 }`,
    modules: Modules { path: "$1.ts", write_import, allows_cycles: true, naming: naming(:snake) },
  }
}

fn interface(heading: Heading, fields: [WrittenField]) -> Text {
  body = block(fields.map(field => "{field.name}: {field.holds};"), indent: "  ")
  "export interface {angled(heading.name, heading.parameters)} {body}"
}

fn nested_object(fields: [WrittenField]) -> Text {
  if fields.is_empty() { return "\{}" }
  "\{ {fields.map(field => "{field.name}: {field.holds}").join("; ")} }"
}

fn union(heading: Heading, cases: [WrittenCase]) -> Text {
  lines = cases.map(case => "\n  | {case_object(case)}").join("")
  "export type {angled(heading.name, heading.parameters)} ={lines};"
}

fn nested_union(cases: [WrittenCase]) -> Text { cases.map(case_object).join(" | ") }

fn case_object(case: WrittenCase) -> Text {
  value = case.holds.map(payload => "; value: {payload}") else ""
  "\{ kind: \"{case.name}\"{value} }"
}

fn alias(heading: Heading, body: Str) -> Text {
  "export type {angled(heading.name, heading.parameters)} = {body};"
}

fn write_import(needed: Import) -> Text {
  "import type \{ {needed.types.join(", ")} } from \"./{needed.name}\";"
}
