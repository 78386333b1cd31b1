// Makes models of generic aliases that are each other's arguments, and often ignore them.

import random { Rng }
import ../../model { Definition, Type, alias, field, int64, list, named, parameter, record }

const alias_count = 4
const parameter_names: List<Text> = ["T", "U"]

// Each model has Id<T> = int64. Unless `uses_id` is true, int64 is written in place of each use.
pub fn random_generic_aliases(seed: Int, uses_id: Bool = true) -> List<Definition> {
  var rng = random.new(seed)
  arities = List.filled_by(alias_count, _ => Int(rng.below(3)))
  var maker = Maker { rng, arities, uses_id }
  pair = record("Pair", [field("a", parameter("T")), field("b", parameter("U"))], parameter_names)
  [pair, alias("Id", int64, ["T"])] + List.filled_by(alias_count, n => {
    parameters = parameter_names[..arities[n]]
    alias("A{n}", maker.any_type(3, parameters), parameters)
  })
}

type Maker { rng: Rng, arities: List<Int>, uses_id: Bool }

fn Maker.any_type(edit self, depth: Int, parameters: [Text]) -> Type {
  if depth <= 0 or @rng.chance(0.2) {
    return if @rng.choice(parameters) is some(name) { parameter(name) } else { int64 }
  }

  parts = List.filled_by(2, _ => @any_type(depth - 1, parameters))
  match @rng.below(8) {
    0 | 1 => if @uses_id { named("Id", parts[..1]) } else { int64 }
    2 => list(parts[0])
    3 => list(:record([field("x", parts[0])]))
    4 => named("Pair", parts)
    else => {
      n = @rng.below(alias_count)
      named("A{n}", parts[..@arities[n]])
    }
  }
}
