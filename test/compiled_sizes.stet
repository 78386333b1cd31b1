// Has real compilers measure the types of records that refer to each other.

import ../model { Definition }
import ../tests/samples/rings { double_ring, ring_of_twos }
import ../typedecl { render }
import ./support/compiler { Compiler, Dialect }

const max_bytes = 2000

fn main() {
  for dialect in [Dialect.c11, :cpp17, :rust2021] {
    if Compiler.find(dialect, "tmp/sizes") is some(found) { check_sizes(found) }
  }
}

fn models() -> List<List<Definition>> {
  [double_ring(30), double_ring(90), double_ring(30, is_direct: true), ring_of_twos(30)]
}

fn check_sizes(compiler: Compiler) {
  for definitions in models() + models().map(model => model.reversed()) {
    rendering = render(definitions, compiler.target())
    sized = rendering.table.filter(row => row.name != "Two")
    assertions = sized.map(row => compiler.size_assertion(row.name, "<= {max_bytes}"))
    compiler.check(rendering.text + assertions.join(""))
  }
}
