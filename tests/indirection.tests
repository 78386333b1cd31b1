import ../languages
import ../model {
  Definition, Type, alias, case, field, int64, list, named, optional, parameter, variant,
}
import ../typedecl { Refusal, render }
import ./samples/holders { holder }
import ./support/plain { emitted }

const t: Type = parameter("T")

test "a type that would contain itself gets a pointer, and its users don't" {
  model = [holder("User", named("Node")), holder("Node", optional(named("Node")))]
  expect emitted(model).sorted() == ["Node = (x: optional<*Node>)", "User = (x: Node)"]
}

test "a list is indirection enough" {
  expect emitted([holder("Node", list(named("Node")))]) == ["Node = (x: list<Node>)"]
}

test "a cycle is broken in one place" {
  model = [holder("A", named("B")), holder("B", named("C")), holder("C", optional(named("A")))]
  expect emitted(model).sorted() == ["A = (x: B)", "B = (x: C)", "C = (x: optional<*A>)"]
}

test "each field that closes a cycle gets a pointer" {
  sum = Type.record([field("left", named("Sum")), field("right", named("Sum"))])
  expect emitted([variant("Sum", [case("one"), case("add", sum)])])
    == ["Sum = [one: nothing, add: (left: *Sum, right: *Sum)]"]
}

test "an alias on a cycle keeps its meaning, whichever comes first" {
  var model: List<Definition> = [
    holder("Node", named("Next")),
    alias("Next", optional(named("Node"))),
  ]
  if each(false, true) { model.reverse() }
  expect emitted(model).sorted() == ["Next = optional<Node>", "Node = (x: *Next)"]
}

test "a cycle through generic types needs a pointer only if they hold their argument by value" {
  (inner, expected) = each((optional(t), "A = (x: Outer<*A>)"), (list(t), "A = (x: Outer<A>)"))
  model = [
    holder("A", named("Outer", [named("A")])),
    holder("Outer", named("Inner", [t]), ["T"]),
    holder("Inner", inner, ["T"]),
  ]

  expect emitted(model).has(expected)
}

test "a generic type inside its own argument isn't a cycle" {
  model = [holder("Cell", t, ["T"]), holder("A", named("Cell", [named("Cell", [int64])]))]
  expect emitted(model).has("A = (x: Cell<Cell<int64>>)")
}

test "a target without pointers refuses a cycle, unless its values are references" {
  model = [holder("Node", optional(named("Node")))]
  expect emitted(model, without: [:pointers]) fails Refusal { reason: :needs_pointer, .. }
  expect render(model, languages.typescript()).text.contains("x: Node | null;")
}
