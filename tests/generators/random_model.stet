// Makes small recursive models from a seed. Their names all resolve, but they may be refused for
// growing, or for an alias of itself.

import random { Rng }
import ../../model {
  Definition, Type, case, field, int64, list, map, named, optional, parameter, string,
}

// Once they change case, these meet each other, generated names, numbered ones and reserved words.
const type_names: List<Text> = [
  "a", "A", "_a", "a_", "a2", "a_b", "AB", "AB2", "AItem", "AOfInt64", "T", "type", "list",
  "ListOfA",
]

const member_names: List<Text> = ["b", "B", "_b", "b2", "B2", "item", "type", "Type", "type_", "c"]
const parameter_names: List<Text> = ["T", "t", "T2", "U", "A", "type"]

pub data Vocabulary {
  types: List<Text> = type_names,
  members: List<Text> = member_names,
  parameters: List<Text> = parameter_names,
}

// Each definition's name begins with the prefix, so that several models can be put together.
pub fn random_model(
  seed: Int,
  prefix: Str = "",
  vocabulary: Vocabulary = Vocabulary {},
) -> List<Definition> {
  var rng = random.new(seed)
  arities = List.filled_by(rng.between(1, 6), _ => max(rng.between(-2, 2), 0))
  names = some_of(vocabulary.types, arities.size, edit rng).map(name => "{prefix}{name}")
  var maker = Maker { rng, vocabulary, names, arities }
  List.filled_by(arities.size, id => maker.definition(id))
}

fn some_of(names: [Text], count: Size, edit rng: Rng) -> List<Text> {
  var shuffled = copy names
  rng.shuffle(edit shuffled)
  shuffled[..count]
}

type Maker { rng: Rng, vocabulary: read Vocabulary, names: List<Text>, arities: List<Int> }

fn Maker.definition(edit self, id: Int) -> Definition {
  parameters = some_of(@vocabulary.parameters, @arities[id], edit @rng)
  body = if @rng.chance(0.35) { @any_type(3, parameters) } else { @shape(3, parameters) }
  Definition { name: @names[id], parameters, body }
}

fn Maker.any_type(edit self, depth: Int, parameters: [Text]) -> Type {
  if depth == 0 { return @leaf(parameters) }
  match @rng.below(9) {
    0 | 1 => @leaf(parameters)
    // allow(may-not-terminate): each level has a smaller depth.
    2 => {
      item = @any_type(depth - 1, parameters)
      if @rng.chance(0.7) { list(item) } else { map(item) }
    }
    3 => optional(@any_type(depth - 1, parameters))
    4 => @shape(depth - 1, parameters)
    else => {
      id = @rng.below(@arities.size)
      arguments = List.filled_by(@arities[id], _ => {
        // Two shapes in one member would be rare without this.
        if @rng.chance(0.2) {
          @shape(0, parameters)
        } else {
          @any_type(@rng.below(depth), parameters)
        }
      })

      named(@names[id], arguments)
    }
  }
}

fn Maker.leaf(edit self, parameters: [Text]) -> Type {
  if @rng.chance(0.6) and @rng.choice(parameters) is some(name) { return parameter(name) }
  id = @rng.below(@arities.size)
  if @arities[id] == 0 { named(@names[id]) } else if @rng.chance(0.5) { int64 } else { string }
}

fn Maker.shape(edit self, depth: Int, parameters: [Text]) -> Type {
  if @rng.chance(0.6) {
    names = some_of(@vocabulary.members, @rng.below(4), edit @rng)
    return :record(names.map(name => field(name, @any_type(depth, parameters))))
  }

  names = some_of(@vocabulary.members, @rng.between(1, 3), edit @rng)
  :variant(names.map(name => {
    if @rng.chance(0.25) { case(name) } else { case(name, @any_type(depth, parameters)) }
  }))
}
