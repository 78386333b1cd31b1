// Has real compilers measure the types of records that refer to each other.

import exec
import io
import ../languages
import ../model { Definition }
import ../target { Target }
import ../tests/rings { double_ring, ring_of_twos }
import ../typedecl { render }
import ./compilers { check_compiles, has_compiler }

const max_bytes = 2000

fn main() {
  io.make_folders("tmp/sizes")
  measure(
    languages.c(),
    "tmp/sizes/rings.c",
    "gcc --version",
    "gcc -std=c11 -pedantic-errors -fsyntax-only tmp/sizes/rings.c",
    name => "_Static_assert(sizeof({name}) <= {max_bytes}, \"{name}\");",
  )
  measure(
    languages.cpp(),
    "tmp/sizes/rings.cpp",
    "g++ --version",
    "g++ -std=c++17 -pedantic-errors -fsyntax-only tmp/sizes/rings.cpp",
    name => "static_assert(sizeof({name}) <= {max_bytes});",
  )
  measure(
    languages.rust(),
    "tmp/sizes/rings.rs",
    "rustc --version",
    "rustc --edition=2021 --crate-type=lib --emit=metadata --out-dir=tmp tmp/sizes/rings.rs",
    name => "const _: () = assert!(size_of::<{name}>() <= {max_bytes});",
  )
}

fn models() -> List<List<Definition>> {
  [double_ring(30), double_ring(90), double_ring(30, is_direct: true), ring_of_twos(30)]
}

// `assertion` writes a line that only compiles if the type of that name is small enough.
fn measure(
  language: Target,
  file: Path,
  probe: exec.Command,
  compiler: exec.Command,
  assertion: fn(Str) -> Text,
) {
  if not has_compiler(probe, file) { return }
  for definitions in models() + models().map(model => model.reversed()) {
    rendering = render(definitions, language)
    sized = rendering.table.filter(row => row.name != "Two")
    io.save(file, rendering.text + sized.map(row => "{assertion(row.name)}\n").join(""))
    check_compiles(compiler, file)
  }
}
