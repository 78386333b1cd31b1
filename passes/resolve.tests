import ../model {
  alias, builtin, case, field, int64, list, named, optional, parameter, record, variant,
}
import ../target { scalar }

fn resolved(model: [Definition]) -> List<Declaration> {
  maybe = variant("Maybe", [case("no"), case("yes", parameter("T"))], ["T"])
  resolve(model, Map.of_pairs([
    ("int64", scalar("long")),
    ("list", :native("[$1]", :indirect)),
    ("optional", :defined(maybe)),
  ])).1
}

fn refusal_of(model: [Definition]) -> Text {
  _ = resolved(model) catch refusal { return "{refusal}" }
  "accepted"
}

fn refusal_of_type(body: Type) -> Text { refusal_of([alias("A", body)]) }

test "a definition can use a later one" {
  declarations = resolved([alias("A", named("B")), record("B", [])])
  expect declarations[0].body == Term { head: :declared(1) }
}

test "a defined builtin is added once, and only if it's used" {
  expect resolved([alias("A", list(int64))]).size == 1
  origins = resolved([alias("A", optional(optional(int64)))]).map(each => each.origin)
  expect origins == [:definition("A"), :builtin("optional")]
}

test "a name has to refer to something" {
  expect refusal_of_type(list(named("B"))) == "in A: no type is named B"
  expect refusal_of_type(parameter("T")) == "in A: no parameter is named T"
  expect refusal_of_type(builtin("uuid")) == "in A: the target has no builtin named uuid"
}

test "a type has to be given the right number of arguments" {
  body = each(named("A", [int64]), builtin("list"), builtin("int64", [int64]), builtin("optional"))
  expect resolved([alias("A", body)]) fails Refusal { reason: :wrong_argument_count(_), .. }
}

test "a name can't be given twice" {
  twice = "in A: the name A is given twice"
  expect refusal_of([record("A", []), alias("A", int64)]) == twice
  expect refusal_of([record("A", [], ["A", "A"])]) == twice
  expect refusal_of_type(list(:record([field("A", int64), field("A", int64)]))) == twice
  expect refusal_of_type(:variant([case("A"), case("A", int64)])) == twice
}

test "a name that isn't an identifier is refused, wherever it's given" {
  name: Text = each("", "_", "_1", "1a", "a b", "a;", "é")
  definition = each(
    record(name, []),
    record("A", [], [name]),
    record("A", [field(name, int64)]),
    variant("A", [case(name)]),
    alias("A", builtin(name)),
  )

  expect resolved([definition]) fails Refusal { reason: :invalid_name(_), .. }
}

expect refusal_of([record("a_1", [field("_id", int64)])]) == "accepted"
expect refusal_of_type(list(:variant([]))) == "in A: a variant has no cases"
