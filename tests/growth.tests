import ../model { Definition, Type, alias, field, int64, list, named, parameter, record }
import ../typedecl { Refusal }
import ./plain { Ability, emitted }
import ./random_model { random_model }
import ./reader { Line, Tree, read_model, unfold }

const t: Type = parameter("T")
const u: Type = parameter("U")

// A generic record that has a list of another, with these arguments.
fn using(name: Str, other: Str, arguments: [Type]) -> Definition {
  record(name, [field("next", list(named(other, arguments)))], ["T", "U"])
}

test "an argument that grows around a cycle is refused, whatever the target lacks" {
  model: List<Definition> = each(
    [using("A", "A", [list(t), u])],
    [using("A", "A", [u, list(t)])],
    [using("A", "A", [named("A", [t, int64]), int64])],
    [using("A", "A", [:record([field("held", t)]), u])],
    [using("B", "A", [t, u]), using("A", "B", [t, list(u)])],
    [alias("A", list(named("A", [list(t)])), ["T"])],
  )

  expect emitted(model, without: [each(Ability.all)]) fails Refusal {
    definition: "A",
    reason: :grows_endlessly,
  }
}

test "arguments may change around a cycle, if they stop growing" {
  arguments: List<Type> = each([t, u], [u, t], [t, list(t)], [list(u), int64])
  expect emitted([using("A", "A", arguments)]).size == 1
}

test "an argument may grow on its way into a cycle" {
  expect emitted([using("A", "B", [list(t), list(u)]), using("B", "B", [t, u])]).size == 2
}

test "a random model is refused exactly when unfolding it goes on and on" {
  set_time_limit(120s)
  var verdicts = Map<Bool, Int>()
  for seed in 0..1000 {
    // Aliases become records, since the search below would take Same<T> = T for a larger type.
    definitions =
      random_model(seed).map(each => record(each.name, [field("x", each.body)], each.parameters))
    var is_refused = false
    _ = emitted(definitions) catch Refusal { reason: :grows_endlessly, .. } { is_refused = true }
    expect is_refused == keeps_growing(read_model(definitions))
    verdicts.increment(is_refused)
  }

  expect verdicts[true] > 50 and verdicts[false] > 50
}

// Follows every type that's mentioned, until there are no more or one is implausibly large.
fn keeps_growing(lines: [Line]) -> Bool {
  var waiting = lines.filter_map(line => line.body), seen = Set<Tree>()
  while waiting.pop() is some(body) {
    mentioned = body.subtrees()
    if mentioned.size > 150 { return true }
    for tree in mentioned {
      if seen.add(tree) and unfold(tree, lines) is some(next) { waiting.push(next) }
    }
  }

  false
}
