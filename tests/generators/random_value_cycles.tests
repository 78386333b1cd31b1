// Makes models whose types mostly hold each other by value, so that where a pointer goes on one
// cycle matters to another. They never grow, but may have an alias of itself.

import random { Rng }
import ../../model {
  Definition, Type, alias, case, field, list, named, optional, parameter, record, variant,
}

const plain_count = 3
const generic_count = 2

pub fn random_value_cycles(seed: Int) -> List<Definition> {
  var rng = random.new(seed), model = List<Definition>()
  for n in 0..plain_count {
    held = mention(edit rng)
    model.push(
      if rng.chance(0.2) { alias("P{n}", held) } else { shape("P{n}", [held], [], edit rng) }
    )
  }

  t = parameter("T")
  for n in 0..generic_count {
    held = if rng.chance(0.5) { generic(t, edit rng) } else { mention(edit rng) }
    model.push(shape("G{n}", [t, held], ["T"], edit rng))
  }

  rng.shuffle(edit model)
  model
}

// Each type holds the next, round a ring, so many members could take a pointer.
pub fn random_ring(seed: Int) -> List<Definition> {
  var rng = random.new(seed), model = List<Definition>()
  count = rng.between(plain_count, 6)
  for n in 0..count {
    next = named("P{(n + 1) % count}")
    held = match rng.below(5) {
      0 => optional(next)
      1 => optional(:record([field("m0", next)]))
      2 => generic(next, edit rng)
      else => next
    }

    members: List<Type> = if rng.chance(0.4) { [held, mention(edit rng)] } else { [held] }
    model.push(
      if rng.chance(0.2) { alias("P{n}", held) } else { shape("P{n}", members, [], edit rng) }
    )
  }

  t = parameter("T")
  for n in 0..generic_count {
    members = List.filled_by(rng.between(1, 2), _ => if rng.chance(0.5) {
      copy t
    } else {
      generic(t, edit rng)
    })

    model.push(shape("G{n}", members, ["T"], edit rng))
  }

  rng.shuffle(edit model)
  model
}

fn shape(name: Str, members: [Type], parameters: [Text], edit rng: Rng) -> Definition {
  fields = List.filled_by(members.size, at => field("m{at}", members[at]))
  if rng.chance(0.5) { return record(name, fields, parameters) }
  variant(name, fields.map(each => case(each.name, each.holds)), parameters)
}

fn mention(edit rng: Rng) -> Type {
  other = named("P{rng.below(plain_count)}")
  match rng.below(3) {
    0 => other
    1 => list(other)
    else => generic(other, edit rng)
  }
}

fn generic(argument: Type, edit rng: Rng) -> Type {
  named("G{rng.below(generic_count)}", [argument])
}
