import ../model { Definition, Type, alias, field, int64, list, named, parameter, record }
import ../typedecl { Refusal }
import ./plain { Ability, emitted }

const t: Type = parameter("T")
const u: Type = parameter("U")

// A generic record that has a list of another, with these arguments.
fn using(name: Str, other: Str, arguments: [Type]) -> Definition {
  record(name, [field("next", list(named(other, arguments)))], ["T", "U"])
}

test "an argument that grows around a cycle is refused, whatever the target lacks" {
  model: List<Definition> = each(
    [using("A", "A", [list(t), u])],
    [using("A", "A", [u, list(t)])],
    [using("A", "A", [named("A", [t, int64]), int64])],
    [using("A", "A", [:record([field("held", t)]), u])],
    [using("B", "A", [t, u]), using("A", "B", [t, list(u)])],
    [alias("A", list(named("A", [list(t)])), ["T"])],
  )

  expect emitted(model, without: [each(Ability.all)]) fails Refusal {
    definition: "A",
    reason: :grows_endlessly,
  }
}

test "arguments may change around a cycle, if they stop growing" {
  arguments: List<Type> = each([t, u], [u, t], [t, list(t)], [list(u), int64])
  expect emitted([using("A", "A", arguments)]).size == 1
}

test "an argument may grow on its way into a cycle" {
  expect emitted([using("A", "B", [list(t), list(u)]), using("B", "B", [t, u])]).size == 2
}
