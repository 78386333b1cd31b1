import ./languages
import ./model {
  alias, case, field, int64, list, named, optional, parameter, record, string, variant,
}

test "records, variants and aliases are written in the target's syntax" {
  model = [
    record(
      "Page",
      [field("items", list(parameter("T"))), field("more", :record([field("at", int64)]))],
      ["T"],
    ),
    variant("Reply", [case("found", named("Page", [named("Name")])), case("missing")]),
    alias("Name", optional(:variant([case("given", string), case("hidden")]))),
  ]

  expect render(model, languages.typescript()).text == """
    export interface Page<T> \{
      items: Array<T>;
      more: \{ at: bigint };
    }

    export type Name = \{ kind: "given"; value: string } | \{ kind: "hidden" } | null;

    export type Reply =
      | \{ kind: "found"; value: Page<Name> }
      | \{ kind: "missing" };

    """
}

test "an empty model has no text" {
  rendering = render([], languages.typescript())
  expect rendering.text == "" and rendering.table.is_empty()
}

test "the table has the names that were changed" {
  var target = languages.typescript()
  target.records.member_naming.casing = :camel
  table = render([record("class", [field("room_number", int64)])], target).table
  expect table == [
    Link {
      source: Source { origin: :definition("class") },
      name: "class_",
      members: Map.of_pairs([("room_number", "roomNumber")]),
    },
  ]
}

test "a parameter doesn't hide a type of the same name" {
  model = [
    record("T", []),
    record("A", [field("a", parameter("T")), field("b", named("T"))], ["T"]),
  ]
  expect render(model, languages.typescript()).text.contains("A<T2> \{\n  a: T2;\n  b: T;\n}")
}
