// Deals a model's definitions out to modules, from a seed.

import random
import ../../model { Definition, Type }

// Once they change case, these meet each other, types, parameters, builtins and reserved words.
const module_names: List<Text> = [
  "a", "A", "a_b", "AB", "T", "type", "string", "builtins", "types", "index",
]

// The modules are often on a cycle.
pub fn in_any_modules(definitions: [Definition], seed: Int) -> List<Definition> {
  var rng = random.stream(seed, 2), names = copy module_names
  rng.shuffle(edit names)
  count = rng.between(2, 5)
  definitions.map(definition => Definition { ..definition, module: names[rng.below(count)] })
}

// A definition only mentions its own module and those before it in one fixed order. So there's no
// cycle, even if several models are put together.
pub fn in_layers(definitions: [Definition], seed: Int) -> List<Definition> {
  var rng = random.stream(seed, 2)
  var layers = Map.of(definitions, each => (each.name, Int(rng.below(module_names.size))))
  for _ in definitions {
    for definition in definitions {
      highest = names_in(definition.body).map(name => layers[name]).max() else continue
      layers[definition.name] = max(layers[definition.name], highest)
    }
  }

  definitions.map(each => Definition { ..each, module: module_names[layers[each.name]] })
}

fn names_in(written: Type) -> List<Text> {
  match written {
    // allow(may-not-terminate): each call is on a part of the type.
    :named(name, arguments) => arguments.flat_map(names_in) + [name]
    :builtin(_, arguments) => arguments.flat_map(names_in)
    :parameter(_) => []
    :record(fields) => fields.flat_map(field => names_in(field.holds))
    :variant(cases) => cases.filter_map(case => case.holds).flat_map(names_in)
  }
}
