// Has real compilers judge the declarations for many random models, for awkward names, and for
// the names of macros.

import ../model { case, field, int32, named, record, variant }
import ../tests/generators/many_models { many_models }
import ../tests/generators/orders { every_order }
import ../tests/generators/random_large_group { random_large_group }
import ../tests/samples/marked_models { calls, negations, optional_arguments, sums }
import ../typedecl { render }
import ./support/compiler { Compiler, Dialect }

const folder: Path = "tmp/models"

fn main() {
  for dialect in [Dialect.c99, :cpp17, :rust2021, :go] {
    if Compiler.find(dialect, folder) is some(found) { check_models(found) }
  }

  for dialect in [Dialect.gnu_c23, :gnu_cpp23] {
    if Compiler.find(dialect, folder) is some(found) { check_macro_names(found) }
  }
}

fn check_models(compiler: Compiler) {
  target = compiler.target()
  large_groups = List.filled_by(100, seed => random_large_group(seed, prefix: "W{seed}_")).join([])
  models = optional_arguments().flat_map(every_order)
    + [calls(), negations(), sums(), many_models(target), large_groups]
  for definitions in models { compiler.check(render(definitions, target).text) }
}

// Uses each macro that the text's includes define as the name of a type, a field and a case.
fn check_macro_names(compiler: Compiler) {
  definitions = compiler.included_macros().keys().flat_map(name => [
    record(name, [field(name, copy int32)]),
    variant("In_{name}", [case(name, named(name))]),
  ])

  compiler.check(render(definitions, compiler.target()).text)
}
