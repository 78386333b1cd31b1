// Makes models of aliases that are lists of each other.

import random
import ../../model { Definition, Type, alias, case, field, list, named, parameter, record }

const alias_count = 5

// Each of these mentions another, so some are on a cycle, and the rest lead into one.
pub fn random_recursive_aliases(seed: Int) -> List<Definition> {
  var rng = random.new(seed)
  pair = record("Pair", [field("a", parameter("T")), field("b", parameter("U"))], ["T", "U"])
  List.filled_by(alias_count, n => alias("A{n}", list(random_item(edit rng)))) + [pair]
}

fn random_item(edit rng: random.Rng) -> Type {
  other = named("A{rng.below(alias_count)}")
  match rng.below(6) {
    0 => :record([field("x", other)])
    1 => :variant([case("x", other)])
    2 => named("Pair", [other, random_item(edit rng)])
    else => other
  }
}
