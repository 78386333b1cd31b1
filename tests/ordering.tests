import ../model {
  Definition, alias, case, field, int64, list, named, optional, parameter, record, variant,
}
import ../typedecl { Refusal, render }
import ./samples/holders { holder }
import ./support/plain { emitted, plain }

fn in_order(model: [Definition]) -> List<Text> { emitted(model, without: [:use_before_definition]) }

fn either_way(model: [Definition]) -> List<Definition> {
  if each(false, true) { model.reversed() } else { model }
}

test "a declaration comes after what it mentions, and otherwise keeps its place" {
  model = [
    holder("Z", int64),
    holder("A", list(named("B"))),
    holder("B", int64),
    holder("C", int64),
  ]
  sorted: List<Text> = ["Z = (x: int64)", "B = (x: int64)", "A = (x: list<B>)", "C = (x: int64)"]
  expect emitted(model) == sorted
  expect emitted(model, without: [:own_name, :forward_declarations]) == sorted
}

test "what's held by value is defined first, and the rest of its cycle is declared forward" {
  expect in_order(either_way([holder("A", named("B")), holder("B", list(named("A")))]))
    == ["forward A", "B = (x: list<A>)", "A = (x: B)"]
}

test "a type is declared ahead of itself only if it can't see its own name" {
  model = [holder("A", list(named("A")))]
  expect in_order(model) == ["A = (x: list<A>)"]
  expect emitted(model, without: [:own_name]) == ["forward A", "A = (x: list<A>)"]
}

test "an alias is never declared forward, but can name an incomplete type" {
  expect in_order(either_way([
    alias("Next", optional(named("A"))),
    holder("A", list(named("Next"))),
  ])) == ["forward A", "Next = optional<A>", "A = (x: list<Next>)"]
}

test "holding an alias or a generic type needs what that holds" {
  model = either_way([
    holder("A", named("Cell", [named("Other")])),
    record("Cell", [field("x", parameter("T"))], ["T"]),
    alias("Other", named("B")),
    holder("B", list(named("A"))),
  ])

  expect in_order(model).last() == "A = (x: Cell<Other>)"
}

test "a shape behind a pointer is named, so that it can come after the type that it's in" {
  expect in_order([holder("A", list(:record([field("back", named("A"))])))])
    == ["forward AX", "A = (x: list<AX>)", "AX = (back: A)"]
  expect in_order([holder("A", optional(:record([])))]) == ["A = (x: optional<()>)"]
}

test "a cycle is refused only if nothing on it can be declared forward" {
  model = either_way([holder("A", list(named("B"))), variant("B", [case("x", list(named("A")))])])
  expect emitted(model, without: [:use_before_definition, :forward_declarations]) fails Refusal {
    reason: :needs_forward_declaration,
    ..,
  }

  var target = plain(without: [:use_before_definition])
  target.variants.forward = none
  expect render(model, target).text == "forward A\n\nB = [x: list<A>]\n\nA = (x: list<B>)\n"
}

test "a pointer points at the kind that can be declared forward, whichever comes first" {
  model = either_way([holder("R", named("V")), variant("V", [case("r", named("R")), case("end")])])
  var target = plain(without: [:use_before_definition])
  expected = if each(false, true) {
    target.variants.forward = none
    "forward R\n\nV = [r: *R, end: nothing]\n\nR = (x: V)\n"
  } else {
    target.records.forward = none
    "forward V\n\nR = (x: *V)\n\nV = [r: R, end: nothing]\n"
  }

  expect render(model, target).text == expected
}

test "a direct member's pointer moves to one that can be declared, or the model is refused" {
  var target = plain(without: [:use_before_definition])
  target.variants.forward = none
  marked = variant("V", [case("r", named("R"), is_direct: true), case("end")])
  longer = either_way([holder("R", named("S")), holder("S", named("V")), marked])
  expect render(longer, target).text
    == "forward S\n\nR = (x: *S)\n\nV = [r: R, end: nothing]\n\nS = (x: V)\n"

  shorter = either_way([holder("R", named("V")), marked])
  expect render(shorter, target) fails Refusal { reason: :needs_forward_declaration, .. }
}

test "a pointer goes where it saves a type from holding one that can't come first" {
  // Shelf has to come after Slot, and Slot after Crate, so Crate mustn't hold a Shelf.
  var model = either_way([
    holder("Crate", named("Tagged", [named("Shelf")])),
    record("Tagged", [field("item", parameter("T")), field("in", optional(named("Crate")))], ["T"]),
  ])

  model += [holder("Shelf", list(named("Slot"))), variant("Slot", [case("full", named("Crate"))])]
  var target = plain(without: [:use_before_definition])
  target.variants.forward = none
  expect render(model, target).text.contains("Crate = (x: *Tagged<Shelf>)")
}
