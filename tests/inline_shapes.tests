import ../model { Type, alias, case, field, int64, list, named, parameter, record, string }
import ../typedecl { render }
import ./support/plain { emitted, plain }

const point: Type = :record([field("x", int64)])

test "a shape is named after its field, unless the target can nest its kind" {
  model = [record("Order", [field("ship_to", :variant([case("door", point), case("shop")]))])]
  expect emitted(model) == ["Order = (ship_to: [door: (x: int64), shop: nothing])"]
  expect emitted(model, without: [:nested_variants]).sorted()
    == ["Order = (ship_to: OrderShipTo)", "OrderShipTo = [door: (x: int64), shop: nothing]"]

  expect emitted(model, without: [:nested_records]).sorted()
    == ["Order = (ship_to: [door: OrderShipToDoor, shop: nothing])", "OrderShipToDoor = (x: int64)"]
}

test "a shape with a direct member is named, if the target has pointers" {
  inner = Type.variant([case("at", point, is_direct: true)])
  model = [record("A", [field("b", :record([field("c", inner)]), is_direct: true)])]
  expect emitted(model) == ["ABC = [at: (x: int64)]", "A = (b: (c: ABC))"]
  expect emitted(model, without: [:pointers]) == ["A = (b: (c: [at: (x: int64)]))"]
}

test "a mark on a case that holds nothing doesn't name its shape" {
  color = Type.variant([case("red", is_direct: true), case("gray", int64)])
  expect emitted([record("A", [field("b", color)])]) == ["A = (b: [red: nothing, gray: int64])"]
}

test "a shape in an alias is named as its item" {
  expect emitted([alias("Path", list(point))], without: [:nested_records]).sorted()
    == ["Path = list<PathItem>", "PathItem = (x: int64)"]
}

test "a named shape takes only the parameters that it mentions" {
  model = [record("A", [field("b", :record([field("v", parameter("V"))]))], ["K", "V"])]
  expect emitted(model, without: [:nested_records]).sorted()
    == ["A<K, V> = (b: AB<V>)", "AB<V> = (v: V)"]
}

test "a shape's name gives way to the model's, and the table tells them all apart" {
  model = [
    record("Line", [field("ends", named("Pair", [point, :record([field("y", string)])]))]),
    record("Pair", [field("a", parameter("A")), field("b", parameter("B"))], ["A", "B"]),
    record("LineEnds", []),
  ]

  table = render(model, plain(without: [:nested_records])).table
  expect table.map(link => "{link.name}: {link.source}").sorted() == [
    "Line: Line",
    "LineEnds2: Line.ends",
    "LineEnds3: Line.ends#2",
    "LineEnds: LineEnds",
    "Pair: Pair",
  ]
}
