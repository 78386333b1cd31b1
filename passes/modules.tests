import ../languages
import ../model { Type, alias, field, in_module, int64, list, named, parameter, record }
import ./pipeline { prepare }

const t: Type = parameter("T")

// A module with one record, which has the module's name in capitals.
fn holding(module: Str, held: [Type] = []) -> List<Definition> {
  fields = List.filled_by(held.size, at => field("f{at}", held[at]))
  in_module(module, [record(module.upper_ascii(), fields)])
}

// The order doesn't depend on which shapes a target names, or which builtins it defines.
fn order_of(model: [Definition], allows_cycles: Bool = false) -> Text {
  target = each(languages.c(), languages.rust(), languages.typescript())
  sorted = ModuleOrder.of(model, prepare(model, target).1, allows_cycles)
  sorted.order.map(id => sorted.modules.key_at(id).wanted_name()).join(" ")
}

test "a definition that names no module is in types" {
  expect order_of([record("A", [])] + holding("b") + holding("types")) == "builtins types b"
}

test "of the modules that are ready, the one with the earliest definition comes next" {
  model = holding("a", [named("C")]) + holding("b") + holding("c") + holding("d")
  expect order_of(model) == "builtins b c a d"
}

test "an alias counts, but not an argument that it ignores, even in a shape or another alias" {
  aliases = [alias("Id", int64, ["T"]), alias("Ids", list(named("Id", [t])), ["T"])]
  ignoring = named(each("Id", "Ids"), [each(named("B"), :record([field("b", named("B"))]))])
  model = holding("a", [ignoring]) + holding("b", [named("A")]) + in_module("ids", aliases)
  expect order_of(model) == "builtins ids a b"
}

test "a mention counts in an inline shape, an unused generic type or a record's unused argument" {
  mention = each(
    record("A", [field("a", list(:record([field("b", named("B"))])))]),
    record("A", [field("b", named("B"))], ["T"]),
    alias("A", named("Tag", [named("B")])),
  )

  model = in_module("a", [mention, record("Tag", [], ["T"])]) + holding("b")
  expect order_of(model) == "builtins b a"
}

fn cyclic_modules() -> List<Definition> {
  holding("a", [named("B")])
    + holding("b", [named("E"), named("F")])
    + holding("c", [named("B")])
    + holding("d")
    + holding("e", [named("C")])
    + holding("f")
}

test "a cycle's modules come together, by their earliest definitions" {
  expect order_of(cyclic_modules(), allows_cycles: true) == "builtins d f b c e a"
}

test "a forbidden cycle is listed in order, with a definition that links its first two modules" {
  refusal = Refusal { definition: "B", reason: :module_cycle(["b", "e", "c"]) }
  expect order_of(cyclic_modules()) fails Refusal {
    definition: "B",
    reason: :module_cycle(["b", "e", "c"]),
  }

  expect "{refusal}" == "in B: the modules b, e, c depend on each other in a cycle"
}

test "a module's name has to be valid" {
  name: Text = each("a/b", "", "_", "1a", "a.b", "é")
  expect order_of(in_module(name, [record("A", [])])) fails Refusal {
    definition: "A",
    reason: :invalid_name(_),
  }
}
