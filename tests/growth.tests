import ../model { Definition, Type, alias, field, int64, list, named, parameter, record }
import ../typedecl { Refusal, render }
import ./generators/random_model { random_model }
import ./generators/random_target { random_target }
import ./slow_models/growth_search { keeps_growing, with_aliases_written_out }
import ./support/plain { Ability, emitted }
import ./support/reader { read_model, read_text }

const t: Type = parameter("T")
const u: Type = parameter("U")

// A generic record that has a list of another, with these arguments.
fn using(name: Str, other: Str, arguments: [Type]) -> Definition {
  record(name, [field("next", list(named(other, arguments)))], ["T", "U"])
}

test "an argument that grows around a cycle is refused, whatever the target lacks" {
  model: List<Definition> = each(
    [using("A", "A", [list(t), u])],
    [using("A", "A", [u, list(t)])],
    [using("A", "A", [named("A", [t, int64]), int64])],
    [using("A", "A", [:record([field("held", t)]), u])],
    [using("B", "A", [t, u]), using("A", "B", [t, list(u)])],
    [alias("A", list(named("A", [list(t)])), ["T"])],
  )

  expect emitted(model, without: [each(Ability.all)]) fails Refusal {
    definition: "A",
    reason: :grows_endlessly,
  }
}

test "arguments may change around a cycle, if they stop growing" {
  arguments: List<Type> = each([t, u], [u, t], [t, list(t)], [list(u), int64])
  expect emitted([using("A", "A", arguments)]).size == 1
}

test "an argument may grow on its way into a cycle" {
  expect emitted([using("A", "B", [list(t), list(u)]), using("B", "B", [t, u])]).size == 2
}

test "a shape doesn't grow by a parameter that it only gives to an alias that ignores it" {
  key = Type.record([field("id", named("Id", [t]))])
  model = [alias("Id", int64, ["T"]), using("A", "A", [key, u])]
  expect emitted(model) == ["A<T, U> = (next: list<A<(id: int64), U>>)"]
  expect emitted(model, without: [:nested_records])
    == ["ANext = (id: int64)", "A<T, U> = (next: list<A<ANext, U>>)"]
}

test "a random model is refused exactly when unfolding it goes on and on" {
  set_time_limit(120s)
  var verdicts = Map<Bool, Int>()
  for seed in 0..1000 {
    // Aliases become records, since the search below would take Same<T> = T for a larger type.
    definitions =
      random_model(seed).map(each => record(each.name, [field("x", each.body)], each.parameters))
    var is_refused = false
    _ = emitted(definitions) catch Refusal { reason: :grows_endlessly, .. } { is_refused = true }
    expect is_refused == keeps_growing(read_model(definitions))
    verdicts.increment(is_refused)
  }

  expect verdicts[true] > 50 and verdicts[false] > 50
}

test "with aliases and any target, what's refused grows and what's emitted doesn't" {
  set_time_limit(120s)
  var refused = 0
  for seed in 0..3000 {
    (model, target) = (random_model(seed), random_target(seed))
    rendering = render(model, target) catch refusal {
      if refusal.reason != :grows_endlessly { continue }
      expect keeps_growing(with_aliases_written_out(read_model(model)))
      refused += 1
      continue
    }

    expect not keeps_growing(read_text(rendering.text))
  }

  expect refused > 100
}
