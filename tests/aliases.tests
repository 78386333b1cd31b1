import ../model { alias, field, int64, list, named, parameter, record }
import ../typedecl { Refusal }
import ./support/plain { emitted }

test "an alias that mentions itself becomes a record" {
  expect emitted([alias("Forest", list(named("Forest")))]) == ["Forest = (value: list<Forest>)"]
}

test "only one alias of a cycle becomes a record" {
  expect emitted([alias("A", list(named("B"))), alias("B", named("A"))]).sorted()
    == ["A = (value: list<B>)", "B = A"]
}

test "the same alias of a cycle becomes a record, whether or not the target nests shapes" {
  model = [
    alias("Rows", list(:record([field("b", named("B"))]))),
    alias("A", list(named("B"))),
    alias("B", list(named("A"))),
  ]

  lines = emitted(model, without: each([], [:nested_records]))
  expect lines.has("A = list<B>") and lines.has("B = (value: list<A>)")
}

test "an alias that is its own argument becomes a record" {
  model = [
    record("Page", [field("items", list(parameter("T")))], ["T"]),
    alias("A", named("Page", [named("A")])),
  ]
  expect emitted(model).has("A = (value: Page<A>)")
}

test "an alias stays one if its cycle goes through a record" {
  model = [alias("Kids", list(named("Node"))), record("Node", [field("kids", named("Kids"))])]
  expect emitted(model).has("Kids = list<Node>")
}

test "aliases that only name each other are refused" {
  expect emitted([alias("A", named("A"))]) fails Refusal {
    definition: "A",
    reason: :alias_of_itself,
  }

  expect emitted([alias("A", named("B")), alias("B", named("A"))]) fails Refusal {
    reason: :alias_of_itself,
    ..,
  }
}

test "an alias of itself is refused, even by way of one that is just its parameter" {
  first = alias("First", parameter("T"), ["T", "U"])
  expect emitted([first, alias("A", named("First", [named("A"), int64]))]) fails Refusal {
    definition: "A",
    reason: :alias_of_itself,
  }

  expect emitted([first, alias("A", named("First", [int64, named("A")]))]) == ["A = int64"]
}

test "a target without aliases has them written out" {
  model = [
    record("A", [field("ids", named("Many", [named("Id")]))]),
    alias("Many", list(parameter("T")), ["T"]),
    alias("Id", named("Number")),
    alias("Number", int64),
  ]

  expect emitted(model, without: [:aliases]) == ["A = (ids: list<int64>)"]
  expect emitted(model, without: [:aliases, :generics]) == ["A = (ids: list<int64>)"]
}

test "an alias that is just its parameter, or ignores it, is written out and isn't growth" {
  (body, written) = each((parameter("T"), "T"), (int64, "int64"))
  next = named("A", [named("Pick", [parameter("T")])])
  model = [alias("Pick", body, ["T"]), record("A", [field("next", list(next))], ["T"])]
  expect emitted(model) == ["A<T> = (next: list<A<{written}>>)"]
}

test "an alias stays one if naming a shape breaks its cycle" {
  model = [alias("Menu", list(:record([field("submenu", named("Menu"))])))]
  expect emitted(model).sorted() == ["Menu = list<MenuItem>", "MenuItem = (submenu: Menu)"]
}

test "what an alias stands for is emitted, even if the alias isn't" {
  model = [record("Cell", [field("x", parameter("T"))], ["T"]), alias("A", named("Cell", [int64]))]
  expect emitted(model, without: [:aliases, :generics]) == ["CellOfInt64 = (x: int64)"]
}

test "an alias is declared but bypassed, if it's on a cycle and the target can't have it there" {
  node = record("Node", [field("id", named("Id")), field("kids", named("Kids"))])
  model = [alias("Id", int64), alias("Kids", list(named("Node"))), node]
  expect emitted(model, without: [:aliases_on_cycles])
    == ["Id = int64", "Node = (id: Id, kids: list<Node>)", "Kids = list<Node>"]
}

test "so is a specialization of an alias" {
  model = [
    alias("Many", list(parameter("T")), ["T"]),
    record("Node", [field("kids", named("Many", [named("Node")]))]),
  ]

  expect emitted(model, without: [:aliases_on_cycles, :generics])
    == ["Node = (kids: list<Node>)", "ManyOfNode = list<Node>"]
}
