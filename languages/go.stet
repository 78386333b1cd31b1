// A record is a struct. So is a variant, with a pointer for each case, of which one is to be set.

import ../target {
  Form, Heading, Import, Modules, Target, WrittenCase, WrittenField, naming, scalar,
}
import ./layout { block }

// These are the keywords, the predeclared names that the files use, the packages and folders that
// the go command treats specially, and Windows's devices, which it refuses on every system.
const reserved_packages = """
  break case chan const continue default defer else fallthrough for func go goto if import interface
  map package range return select struct switch type var
  any bool float64 int32 int64 string
  documentation init main vendor
  aux com1 com2 com3 com4 com5 com6 com7 com8 com9 con lpt1 lpt2 lpt3 lpt4 lpt5 lpt6 lpt7 lpt8 lpt9
  nul prn
  """

pub fn describe(package_name: Str, root: Str?) -> Target {
  // Exported names begin with a capital, and no reserved word does.
  exported = naming(:pascal)
  Target {
    preamble: package_clause(package_name),
    builtins: Map.of_pairs([
      ("boolean", scalar("bool")),
      ("int32", scalar("int32")),
      ("int64", scalar("int64")),
      ("float64", scalar("float64")),
      ("string", scalar("string")),
      ("list", :native("[]$1", :indirect)),
      ("optional", :native("*$1", :indirect)),
      ("map", :native("map[string]$1", :indirect)),
    ]),
    records: Form { declare: declare_record, nest: record_struct, member_naming: exported },
    variants: Form { declare: declare_variant, storage: :indirect, member_naming: exported },
    aliases: declare_alias,
    // Go's compiler crashes on some cycles that pass an alias to a generic type (as of 1.26).
    recurses_through_aliases: false,
    generics: bracketed,
    pointer,
    visibility: :everywhere,
    type_naming: exported,
    modules: root.map(path => Modules {
      path: "$1/types.go",
      preamble: package_clause,
      write_import: import_package(_, path),
      qualify,
      naming: naming(:snake, reserved_packages),
    }),
  }
}

fn package_clause(name: Str) -> Text { "package {name}" }
fn import_package(needed: Import, root: Str) -> Text { "import \"{root}/{needed.name}\"" }
fn qualify(package_name: Str, name: Str) -> Text { "{package_name}.{name}" }

fn declare_record(heading: Heading, fields: [WrittenField]) -> Text {
  "{introduction(heading)} {record_struct(fields)}"
}

fn declare_variant(heading: Heading, cases: [WrittenCase]) -> Text {
  declare_record(heading, cases.map(case => {
    WrittenField { name: case.name, holds: "*{case.holds else record_struct([])}" }
  }))
}

fn record_struct(fields: [WrittenField]) -> Text {
  if fields.is_empty() { return "struct\{}" }
  "struct {block(fields.map(field => "{field.name} {field.holds}"), indent: "\t")}"
}

fn declare_alias(heading: Heading, body: Str) -> Text { "{introduction(heading)} = {body}" }

fn introduction(heading: Heading) -> Text {
  "type {bracketed(heading.name, heading.parameters.map(name => "{name} any"))}"
}

fn bracketed(name: Str, arguments: [Text]) -> Text {
  if arguments.is_empty() { name } else { "{name}[{arguments.join(", ")}]" }
}

fn pointer(pointee: Str) -> Text { "*{pointee}" }
