// Checks that a random model is refused only if it has to be, and for the right definition.

import ../model { Definition }
import ../target { Target }
import ../typedecl { Refusal, render }
import ./random_model { random_model }
import ./random_target { random_target }
import ./reader { Line, Tree, read_model }

fn refusal_of(model: [Definition], target: Target) -> Refusal? {
  _ = render(model, target) catch refusal { return refusal }
  none
}

test "an alias is refused exactly when following it only ever leads to more aliases" {
  set_time_limit(120s)
  var refused = 0
  for seed in 0..10_000 {
    model = random_model(seed)
    lines = read_model(model)
    meaningless = lines.filter(line => meaning(line.body else panic("it's defined"), lines) is none)
    if refusal_of(model, random_target(seed))
        is some(Refusal { definition, reason: :alias_of_itself }) {
      expect meaningless.any(line => line.name == definition)
      refused += 1
    } else {
      expect meaningless == []
    }
  }

  expect refused > 200
}

// The shape, builtin or parameter that a type comes to, or none if that goes round in a circle.
fn meaning(tree: Tree, lines: [Line], entered: [Text] = []) -> Tree? {
  line = lines.first_where(each => each.name == tree.label) else return tree
  if entered.has(line.name) { return none }
  inner = try meaning(try line.body, lines, entered + [line.name])
  at = line.parameters.find(inner.label) else return inner
  meaning(tree.parts[at], lines, entered)
}
