import ../model { Definition, Type, alias, field, int64, list, named, parameter, record, string }
import ../typedecl { render }
import ./support/plain { emitted, plain }

const page: Definition = record("Page", [field("items", list(parameter("T")))], ["T"])

fn page_of(item: Type) -> Type { named("Page", [item]) }
fn specialized(model: [Definition]) -> List<Text> { emitted(model, without: [:generics]).sorted() }

test "each distinct specialization is emitted once" {
  uses = record("A", [field("a", page_of(int64)), field("b", page_of(page_of(int64)))])
  expect specialized([page, uses]) == [
    "A = (a: PageOfInt64, b: PageOfPageOfInt64)",
    "PageOfInt64 = (items: list<int64>)",
    "PageOfPageOfInt64 = (items: list<PageOfInt64>)",
  ]
}

test "an alias doesn't make a specialization distinct" {
  uses = record("A", [field("a", page_of(list(named("Id")))), field("b", page_of(list(int64)))])
  expect specialized([page, alias("Id", int64), uses]) == [
    "A = (a: PageOfListOfInt64, b: PageOfListOfInt64)",
    "Id = int64",
    "PageOfListOfInt64 = (items: list<list<int64>>)",
  ]
}

test "a generic type that nothing uses has no specialization" { expect specialized([page]) == [] }

test "recursion that swaps its arguments has two specializations" {
  swapped = named("Zig", [parameter("B"), parameter("A")])
  zig = record("Zig", [field("here", parameter("A")), field("next", list(swapped))], ["A", "B"])
  expect specialized([zig, alias("Start", named("Zig", [int64, string]))]) == [
    "Start = ZigOfInt64AndString",
    "ZigOfInt64AndString = (here: int64, next: list<ZigOfStringAndInt64>)",
    "ZigOfStringAndInt64 = (here: string, next: list<ZigOfInt64AndString>)",
  ]
}

test "a shape that may be an argument is named, though the target could nest it" {
  row = Type.record([field("n", int64)])
  model = [
    page,
    alias("Rows", list(row)),
    record("A", [field("b", page_of(row)), field("c", page_of(named("Rows")))]),
  ]
  expect specialized(model).has("A = (b: PageOfAB, c: PageOfListOfRowsItem)")
}

test "a specialization's name gives way to the model's" {
  model = [page, alias("A", page_of(int64)), record("PageOfInt64", [])]
  table = render(model, plain(without: [:generics])).table
  expect table.map(link => "{link.source} is {link.name}").sorted()
    == ["A is A", "Page<int64> is PageOfInt64_2", "PageOfInt64 is PageOfInt64"]
}
