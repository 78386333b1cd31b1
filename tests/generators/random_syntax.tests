// Makes ways for the plain target to write modules, from a seed.

import random
import ../../target { Import, Index, Modules }
import ./random_target { random_naming }

fn preamble(name: Str) -> Text { "module {name}" }

pub fn write_import(needed: Import) -> Text { "import {needed.name} {needed.types.join(" ")}" }

fn qualify(module: Str, name: Str) -> Text { "{module}.{name}" }
fn list_modules(names: [Text]) -> Text { names.join(" ") }

pub fn random_syntax(seed: Int) -> Modules {
  var rng = random.stream(seed, 3)
  var syntax = Modules { path: "$1.txt", preamble, write_import, naming: random_naming(edit rng) }

  syntax.allows_cycles = rng.chance(0.4)
  if rng.chance(0.5) { syntax.qualify = qualify }
  if rng.chance(0.5) {
    syntax.index = Index { path: "index.txt", write: list_modules }
  }

  syntax
}
