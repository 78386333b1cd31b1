import ../languages
import ../model {
  Definition, Type, alias, builtin, field, list, named, optional, parameter, record, string,
}
import ../typedecl { render }
import ./support/plain { Ability, plain }

const t: Type = parameter("T")
const maybe: Type = optional(string)

const library: List<Definition> = [
  alias("Nick", maybe),
  alias("Handle", named("Nick")),
  alias("Maybe", optional(t), ["T"]),
  alias("Same", t, ["T"]),
  alias("Chain", optional(named("Chain"))),
  record("Edit", [field("change", named("Change", [t]))], ["T"]),
  record("Change", [field("to", optional(t))], ["T"]),
  record("Page", [field("items", list(t))], ["T"]),
  record("Entry", [field("key", parameter("K")), field("held", named("Maybe", [t]))], ["K", "T"]),
]

fn patch(nick: Type) -> List<Definition> { library + [record("Patch", [field("nick", nick)])] }

// How TypeScript writes a type, which has to be the same in the text and from `spelling_of`.
fn in_typescript(written: Type) -> Text {
  rendering = render(patch(written), languages.typescript())
  spelling = rendering.spelling_of(written) else panic("the model has it")
  expect rendering.text.contains("  nick: {spelling};\n")
  spelling
}

test "TypeScript wraps an optional that's directly in another" {
  expect in_typescript(optional(maybe)) == `{ value: string | null } | null`
  expect in_typescript(optional(optional(maybe)))
    == `{ value: { value: string | null } | null } | null`
}

test "it does so through aliases" {
  expect in_typescript(optional(named("Nick"))) == `{ value: Nick } | null`
  expect in_typescript(optional(named("Handle"))) == `{ value: Handle } | null`
  expect in_typescript(optional(named("Maybe", [string]))) == `{ value: Maybe<string> } | null`
  expect in_typescript(optional(named("Same", [maybe]))) == `{ value: string | null } | null`
}

test "it wraps an optional argument that a generic type puts in an optional" {
  expect in_typescript(named("Edit", [maybe])) == `Edit<{ value: string | null }>`
  expect in_typescript(named("Maybe", [named("Nick")])) == `Maybe<{ value: Nick }>`
  expect in_typescript(named("Entry", [maybe, maybe]))
    == `Entry<string | null, { value: string | null }>`
}

test "it wraps nothing else" {
  expect in_typescript(optional(list(maybe))) == "Array<string | null> | null"
  expect in_typescript(named("Edit", [string])) == "Edit<string>"
  expect in_typescript(named("Page", [maybe])) == "Page<string | null>"
  expect in_typescript(optional(named("Chain"))) == "Chain | null"  // Chain becomes a record.
}

test "a declaration doesn't change with its uses" {
  written = each(optional(named("Nick")), named("Edit", [maybe]))
  text = render(patch(written), languages.typescript()).text
  expect text.contains("export type Nick = string | null;") and text.contains("  to: T | null;")
}

test "without generics, the wrapper is in the specialization and not in its name" {
  var target = languages.typescript()
  target.generics = none
  written = named("Change", [maybe])
  rendering = render(patch(written) + [alias("Again", named("Change", [named("Nick")]))], target)
  expect rendering.table.count(link => link.source.origin == :definition("Change")) == 1
  expect rendering.spelling_of(written) == "Change_of_optional_of_string"
  expect rendering.text.contains(
    "interface Change_of_optional_of_string \{\n  to: \{ value: string | null } | null;\n}"
  )
}

test "the other languages keep nested optionals apart with no wrapper" {
  (target, line) = each(
    (languages.c(), "OptionalOfOptionalOfString nick;"),
    (languages.cpp(), "std::optional<std::optional<std::string>> nick;"),
    (languages.go("patches"), "Nick **string"),
    (languages.rust(), "nick: Option<Option<String>>,"),
  )

  expect render(patch(optional(maybe)), target).text.contains(line)
}

test "a target spells its own wrapper, and no type takes that name" {
  var target = plain()
  target.optional_wrapper = "Some<$1>"
  model = [record("Some", [field("nick", optional(maybe))])]
  expect render(model, target).text == "Some2 = (nick: optional<Some<optional<string>>>)\n"
  expect render(model, plain()).text == "Some = (nick: optional<optional<string>>)\n"
}

test "an optional that's an alias of another builtin is wrapped too" {
  var target = plain(without: [each(Ability.all)])
  target.optional_wrapper = "Some<$1>"
  target.builtins["nullable"] = :native("$1?", :indirect)
  target.builtins["optional"] = :defined(alias("optional", builtin("nullable", [t]), ["T"]))
  expect render([record("Patch", [field("nick", optional(maybe))])], target).text.count("Some<")
    == 1
}
