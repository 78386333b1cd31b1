// Checks that what a model means doesn't depend on the target, since teams share it across
// languages.

import ../model { Definition, int64 }
import ../target { Target }
import ../typedecl { Origin, Rendering, render }
import ./generators/random_model { random_model }
import ./generators/random_recursive_aliases { random_recursive_aliases }
import ./generators/random_target { random_target, with_cycles_allowed }
import ./support/plain { plain }

test "the same aliases become records in every target" {
  set_time_limit(120s)
  for seed in 0..2000 {
    (model, target) = (random_recursive_aliases(seed), with_cycles_allowed(random_target(seed)))
    expect wrapped(render(model, target)) == wrapped(render(model, plain()))
  }
}

fn wrapped(rendering: Rendering) -> Set<Origin> {
  Set.of(rendering.table.filter(link => link.members.has("value")).map(link => link.source.origin))
}

test "a model is refused for growth by every target, or by none" {
  set_time_limit(120s)
  var refused = 0
  for seed in 0..10_000 {
    // An alias that ignores its parameters would be rare without this.
    var model = random_model(seed)
    if seed % 2 == 0 { model[0].body = int64 }
    is_refused = is_refused_for_growth(model, plain())
    expect is_refused_for_growth(model, random_target(seed)) == is_refused
    if is_refused { refused += 1 }
  }

  expect refused > 200
}

fn is_refused_for_growth(model: [Definition], target: Target) -> Bool {
  _ = render(model, target) catch refusal { return refusal.reason == :grows_endlessly }
  false
}
