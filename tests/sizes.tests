import ../languages
import ../model {
  Definition, Type, alias, case, field, int64, named, optional, parameter, record, variant,
}
import ../target { Target }
import ../typedecl { render }
import ./samples/rings { define_two, double_ring, ring_of_twos, two }
import ./support/outcomes { check_lines, with_no_bound }
import ./support/plain { emitted }

const node: Type = named("Node")

fn is_unchanged(model: [Definition], target: Target) -> Bool {
  render(model, target).text == with_no_bound(model, target).0
}

fn pointers(model: [Definition]) -> List<Text> {
  emitted(model).filter(line => line.has('*')).sorted()
}

test "a ring whose first record holds 32 only has the pointers that break its cycles" {
  expect pointers(double_ring(7)) == [
    "R5 = (id: int64, a: optional<R6>, b: optional<*R0>)",
    "R6 = (id: int64, a: optional<*R0>, b: optional<*R1>)",
  ]

  // With Top first, C's OptionalOfR0 holds R0 and its 32.
  top = record("Top", [field("x", optional(named("R0")))])
  expect is_unchanged(
    each(double_ring(7), [top] + double_ring(7)),
    each(languages.c(), languages.cpp(), languages.rust()),
  )
}

test "a language whose optionals are indirect gets no pointers" {
  expect is_unchanged(double_ring(each(7, 30, 90)), each(languages.go("a"), languages.typescript()))
}

test "a record that would hold more gets a pointer on each link, and its users get none" {
  top = record("Top", [field("x", named("R0")), field("y", named("R0"))])
  expect pointers(double_ring(8) + [top]) == [
    "R0 = (id: int64, a: optional<*R1>, b: optional<*R2>)",
    "R6 = (id: int64, a: optional<R7>, b: optional<*R0>)",
    "R7 = (id: int64, a: optional<*R0>, b: optional<*R1>)",
  ]

  check_lines(double_ring(8) + [top], languages.c(), ["OptionalOfR1* a;", "R1 value;", "R0 x;"])
}

fn wide(name: Str, count: Size, held: Type) -> Definition {
  record(name, List.filled_by(count, n => field("f{n}", copy held)))
}

test "the bound is 32, and only a variant's fullest case counts" {
  back = record("Node", [field("back", optional(named("Wide")))])
  expect pointers([wide("Wide", 32, node), back]).size == 1
  expect pointers([wide("Wide", 33, node), back]).size == 2

  full = named("Full")
  either = variant("Either", [case("a", parameter("T")), case("b", parameter("U"))], ["T", "U"])
  cases = variant("Wide", [case("a", full), case("b", named("Either", [full, full]))])
  expect pointers([cases, wide("Full", 30, node), back, either]).size == 1
}

test "links on no cycle get no pointer, however much they hold" {
  model = [
    wide("Wide", 40, named("Wider")),
    wide("Wider", 40, int64),
    record("Node", [field("wide", named("Wide")), field("next", optional(node))]),
  ]
  expect pointers(model) == ["Node = (wide: Wide, next: optional<*Node>)"]
}

test "a generic type's pointers go on its arguments" {
  model = ring_of_twos(30) + [alias("Numbers", two(int64))]
  check_lines(model, languages.rust(), [
    "pub a: Option<T>,",
    "pub next: Two<Box<R1>>,",
    "pub type Numbers = Two<i64>;",
  ])

  check_lines(model, languages.c(), ["TwoOfR1* next;", "OptionalOfInt64 a;", "int64_t value;"])
}

test "a generic type that's nested in itself can't grow" {
  model = [define_two(), record("Node", [field("x", two(two(two(two(two(two(two(node))))))))])]
  expect pointers(model) == ["Node = (x: *Two<*Two<*Two<Two<Two<Two<Two<*Node>>>>>>>)"]
}

test "a use of a generic type may stay over the bound, since its members are on no cycle" {
  t = parameter("T")
  doubling = List.filled_by(10, n => {
    held = if n == 0 { copy t } else { named("D{n - 1}", [t]) }
    record("D{n}", [field("a", held), field("b", held)], ["T"])
  })

  user = record("R", [field("x", optional(named("D9", [named("R")])))])
  text = render(doubling + [user], languages.rust()).text
  expect text.lines().filter(line => line.contains("Box"))
    == ["    pub x: Option<Box<D9<Box<R>>>>,"]
}

test "an alias only gets a pointer if nothing else will do, and no direct member mentions it" {
  chain = List.filled_by(5, n => alias("A{n}", two(if n == 0 { node } else { named("A{n - 1}") })))
  model = [define_two(), record("Node", [field("x", named("A4"))])] + chain
  expect pointers(model) == ["A4 = Two<*A3>", "Node = (x: *A4)"]
  user = record("User", [field("x", named("A4"), is_direct: true)])
  expect pointers(model + [user]) == ["Node = (x: *A4)"]
}

test "a direct member keeps its value, which gets the pointers instead" {
  var model = double_ring(30, is_direct: true)
  if each(false, true) { model.reverse() }
  check_lines(model, languages.rust(), ["pub a: Option<R1>,"])
  check_lines(model, languages.c(), ["OptionalOfR1 a;", "R1 value;"])
  expect pointers(double_ring(8, is_direct: true))[..2] == [
    "R0 = (id: int64, a: optional<R1>, b: optional<*R2>)",
    "R1 = (id: int64, a: optional<*R2>, b: optional<*R3>)",
  ]
}

test "marks may force a type over the bound" {
  forced = record("Wide", List.filled_by(40, n => field("f{n}", copy node, is_direct: true)))
  expect pointers([forced, record("Node", [field("back", optional(named("Wide")))])])
    == ["Node = (back: optional<*Wide>)"]
}
