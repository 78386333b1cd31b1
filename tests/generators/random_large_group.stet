// Makes models with enough types that refer to each other for their sizes to multiply. The links go
// through optionals, inline shapes, aliases and generic types, both on and off the cycles.

import random { Rng }
import ../../model {
  Definition, Type, alias, case, field, int64, list, named, optional, parameter, record, variant,
}

// Each definition's name begins with the prefix, so that several models can be put together.
pub fn random_large_group(seed: Int, prefix: Str = "") -> List<Definition> {
  var rng = random.new(seed)
  is_generic = List.filled_by(rng.between(3, 12), _ => rng.chance(0.15))
  var maker = Maker { rng, prefix, is_generic }
  (t, u) = (parameter("T"), parameter("U"))
  var model = List.filled_by(is_generic.size, id => maker.definition(id)) + [
    record("{prefix}Both", [field("a", t), field("b", u)], ["T", "U"]),
    variant("{prefix}Either", [case("a", t), case("b", u)], ["T", "U"]),
    alias("{prefix}Twice", named("{prefix}Both", [t, optional(t)]), ["T"]),
  ]

  if maker.rng.chance(0.5) { maker.rng.shuffle(edit model) }
  model
}

type Maker { rng: Rng, prefix: Text, is_generic: List<Bool> }

fn Maker.definition(edit self, id: Int) -> Definition {
  body = if @rng.chance(0.15) { optional(@link(id, depth: 2)) } else { @shape(id, depth: 2) }
  Definition { name: "{@prefix}P{id}", parameters: if @is_generic[id] { ["T"] } else { [] }, body }
}

fn Maker.shape(edit self, id: Int, depth: Int) -> Type {
  // allow(may-not-terminate): each level has a smaller depth.
  var fields = List.filled_by(@rng.between(1, 3), at => field("m{at}", @link(id, depth)))
  if @is_generic[id] { fields.push(field("own", parameter("T"))) }
  if @rng.chance(0.7) { return :record(fields) }
  :variant(fields.map(each => case(each.name, each.holds)))
}

fn Maker.link(edit self, id: Int, depth: Int) -> Type {
  if depth <= 0 { return @neighbor(id) }
  match @rng.below(12) {
    0 | 1 => optional(@link(id, depth - 1))
    2 => list(@link(id, depth - 1))
    3 => @shape(id, depth - 1)
    4 => named("{@prefix}Both", [@link(id, depth - 1), @link(id, depth - 1)])
    5 => named("{@prefix}Either", [@link(id, depth - 1), @link(id, depth - 1)])
    6 => named("{@prefix}Twice", [@link(id, depth - 1)])
    else => @neighbor(id)
  }
}

// Mentions one of the next few types, round a ring.
fn Maker.neighbor(edit self, id: Int) -> Type {
  other = (id + @rng.between(1, 3)) % @is_generic.size
  if not @is_generic[other] { return named("{@prefix}P{other}") }
  third = @rng.below(@is_generic.size)
  argument = if @is_generic[id] {
    parameter("T")
  } else if @is_generic[third] {
    int64
  } else {
    named("{@prefix}P{third}")
  }

  named("{@prefix}P{other}", [argument])
}
