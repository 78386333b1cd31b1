// Makes small, tangled models from a seed. Their names all resolve, but they may be refused for
// growing, or for an alias of itself.

import random { Rng }
import ../model {
  Definition, Type, case, field, int64, list, map, named, optional, parameter, string,
}

const parameter_names: List<Text> = ["T", "U"]

// The definitions are named with this prefix and a number.
pub fn random_model(seed: Int, prefix: Str = "D") -> List<Definition> {
  var rng = random.new(seed)
  arities = List.filled_by(rng.between(1, 6), _ => max(rng.between(-2, 2), 0))
  var maker = Maker { rng, prefix, arities }
  List.filled_by(arities.size, id => maker.definition(id))
}

type Maker { rng: Rng, prefix: Text, arities: List<Int> }

fn Maker.definition(edit self, id: Int) -> Definition {
  parameters = parameter_names[..@arities[id]]
  body = if @rng.chance(0.35) { @any_type(3, parameters) } else { @shape(3, parameters) }
  Definition { name: "{@prefix}{id}", parameters, body }
}

fn Maker.any_type(edit self, depth: Int, parameters: [Text]) -> Type {
  if depth == 0 { return @leaf(parameters) }
  match @rng.below(9) {
    0 | 1 => @leaf(parameters)
    // allow(may-not-terminate): each level has a smaller depth.
    2 => {
      item = @any_type(depth - 1, parameters)
      if @rng.chance(0.7) { list(item) } else { map(item) }
    }
    3 => optional(@any_type(depth - 1, parameters))
    4 => @shape(depth - 1, parameters)
    else => {
      id = @rng.below(@arities.size)
      arguments = List.filled_by(@arities[id], _ => @any_type(@rng.below(depth), parameters))
      named("{@prefix}{id}", arguments)
    }
  }
}

fn Maker.leaf(edit self, parameters: [Text]) -> Type {
  if @rng.chance(0.6) and @rng.choice(parameters) is some(name) { return parameter(name) }
  id = @rng.below(@arities.size)
  if @arities[id] == 0 { named("{@prefix}{id}") } else if @rng.chance(0.5) { int64 } else { string }
}

fn Maker.shape(edit self, depth: Int, parameters: [Text]) -> Type {
  if @rng.chance(0.6) {
    return :record(List.filled_by(@rng.below(4), n => field("f{n}", @any_type(depth, parameters))))
  }

  :variant(List.filled_by(@rng.between(1, 3), n => {
    if @rng.chance(0.25) { case("c{n}") } else { case("c{n}", @any_type(depth, parameters)) }
  }))
}
