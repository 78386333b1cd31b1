// Makes models whose types mostly hold each other by value, so that where a pointer goes on one
// cycle matters to another. They never grow, but may have an alias of itself.

import random { Rng }
import ../model { Definition, Type, alias, case, field, list, named, parameter, record, variant }

const plain_count = 3
const generic_count = 2

pub fn random_knot(seed: Int) -> List<Definition> {
  var rng = random.new(seed), model = List<Definition>()
  for n in 0..plain_count {
    held = mention(edit rng)
    model.push(
      if rng.chance(0.2) { alias("P{n}", held) } else { shape("P{n}", [held], [], edit rng) }
    )
  }

  t = parameter("T")
  for n in 0..generic_count {
    held = if rng.chance(0.5) { generic(t, edit rng) } else { mention(edit rng) }
    model.push(shape("G{n}", [t, held], ["T"], edit rng))
  }

  rng.shuffle(edit model)
  model
}

fn shape(name: Str, members: [Type], parameters: [Text], edit rng: Rng) -> Definition {
  fields = List.filled_by(members.size, at => field("m{at}", members[at]))
  if rng.chance(0.5) { return record(name, fields, parameters) }
  variant(name, fields.map(each => case(each.name, each.holds)), parameters)
}

fn mention(edit rng: Rng) -> Type {
  other = named("P{rng.below(plain_count)}")
  match rng.below(3) {
    0 => other
    1 => list(other)
    else => generic(other, edit rng)
  }
}

fn generic(argument: Type, edit rng: Rng) -> Type {
  named("G{rng.below(generic_count)}", [argument])
}
