// Has real compilers judge the files for the shop, for many random models, and for modules whose
// names could stop a build.

import exec
import io
import random
import ../languages
import ../model {
  Definition, boolean, field, float64, in_module, int32, int64, map, parameter, record,
}
import ../target { Target }
import ../tests/many_models { many_models }
import ../tests/marked_models { optional_arguments }
import ../tests/orders { every_order }
import ../tests/random_modules { in_any_modules }
import ../tests/shop { cyclic_shop, modules_named, shop, stamps }
import ../typedecl { File, render_files }
import ./compilers { check_compiles, has_compiler }

// These are from the languages' own documents, and include many that turn out to be harmless.
const risky_names = """
  type string main UserData user_data
  abstract as async await become box break case chan const continue crate default defer do dyn else
  enum extern fallthrough false final fn for func gen go goto if impl import in interface let loop
  macro macro_rules map match mod move mut override package priv pub range raw ref return safe
  select self Self static struct super switch trait true try typeof union unsafe unsized use var
  virtual where while yield
  any append bool byte comparable error float32 float64 int int32 int64 iota len new nil rune
  alloc core i32 i64 f64 lib option std str test vec
  a_test all builtin c cmd documentation init internal testdata v2 vendor
  aux com0 com1 com2 com3 com4 com5 com6 com7 com8 com9 con lpt0 lpt1 lpt2 lpt3 lpt4 lpt5 lpt6 lpt7
  lpt8 lpt9 nul prn
  cstdint errno features memory optional stdbool stddef stdint stdio types variant vector wchar
  """

// These are all that C23 has, from its section 7.1.2.
const standard_headers = """
  assert complex ctype errno fenv float inttypes iso646 limits locale math setjmp signal stdalign
  stdarg stdatomic stdbit stdbool stdckdint stddef stdint stdio stdlib stdnoreturn string tgmath
  threads time uchar wchar wctype
  """

data HidesHeader { included: Text }

fn main() {
  io.remove_tree("tmp/files")
  compile_headers(
    languages.c(),
    "tmp/files/c",
    "gcc --version",
    "gcc -x c -std=c99 -pedantic-errors -fsyntax-only -I tmp/files/c tmp/files/c/unit",
  )
  compile_headers(
    languages.cpp(),
    "tmp/files/cpp",
    "g++ --version",
    "g++ -x c++ -std=c++17 -pedantic-errors -fsyntax-only -I tmp/files/cpp tmp/files/cpp/unit",
  )
  include_standard_headers()
  compile_rust()
  compile_go()
}

// The last module writes every builtin and a parameter, which an import could hide.
fn risky_modules() -> List<Definition> {
  held = [copy boolean, copy int32, copy int64, copy float64, map(parameter("T"))]
  uses_all = record("UsesAll", List.filled_by(held.size, at => field("f{at}", held[at])), ["T"])
  modules_named(risky_names.words().map(name => copy name)) + in_module("last", [uses_all])
}

fn save_files(folder: Path, definitions: [Definition], language: Target) -> List<File> {
  io.remove_tree(folder, durable: false)
  destination = io.Folder.open_or_create(folder)
  files = render_files(definitions, language).files
  for file in files {
    if file.path.cut_last('/') is (parent, some(_)) {
      destination.make_folders(parent, durable: false)
    }

    destination.save(file.path, file.text, durable: false)
  }

  files
}

fn compile_headers(language: Target, folder: Path, probe: exec.Command, compiler: exec.Command) {
  if not has_compiler(probe, folder) { return }
  var rng = random.new(0)

  // These are compiled many times over, so there are fewer models than for the other languages.
  for definitions in [shop(), many_models(language, count: 100)] {
    var files = save_files(folder, definitions, language)
    for file in files { include([file], folder, compiler) }
    include(files.reversed(), folder, compiler)
    for _ in 0..2 {
      rng.shuffle(edit files)
      include(files, folder, compiler)
    }
  }

  for definitions in optional_arguments().flat_map(every_order) + [risky_modules()] {
    include(save_files(folder, definitions, language), folder, compiler)
  }
}

fn include(headers: [File], folder: Path, compiler: exec.Command) {
  io.save("{folder}/unit", headers.map(file => "#include \"{file.path}\"\n").join(""))
  check_compiles(compiler, folder)
}

// A program that includes the standard headers mustn't be given any of the model's in their place.
fn include_standard_headers() {
  if not has_compiler("gcc --version", "tmp/files/c") { return }
  names = standard_headers.words().map(name => copy name)
  _ = save_files("tmp/files/c", modules_named(names), languages.c())
  includes = names.map(name => "#if __has_include(<{name}.h>)\n#include <{name}.h>\n#endif\n")
  io.save("tmp/files/program.c", includes.join(""))
  included = exec.output("gcc -std=c2x -MM -I tmp/files/c tmp/files/program.c")
  if included.contains("tmp/files/c/") { fail HidesHeader { included } }

  _ = save_files("tmp/files/c", stamps(), languages.c())
  io.save(
    "tmp/files/program.c",
    """
      #include <time.h>
      #include "users.h"
      time_t last_seen(User user) \{ return (time_t)user.seen.at; }
      """,
  )
  check_compiles("gcc -std=c99 -fsyntax-only -I tmp/files/c tmp/files/program.c", "tmp/files/c")
}

fn compile_rust() {
  if not has_compiler("rustc --version", "tmp/files/rust") { return }
  rust = languages.rust()
  tangled = in_any_modules(many_models(rust), seed: 0)
  for definitions in [shop(), cyclic_shop(), many_models(rust), tangled, risky_modules()] {
    _ = save_files("tmp/files/rust/generated", definitions, rust)
    io.save("tmp/files/rust/lib.rs", "#![deny(unused_imports)]\npub mod generated;\n")
    check_compiles(
      "rustc --edition=2024 --crate-type=lib --emit=metadata --out-dir=tmp tmp/files/rust/lib.rs",
      "tmp/files/rust",
    )
  }
}

// A folder named vendor only does harm if there's a requirement.
const go_mod = """
  module example.com/shop
  go 1.24
  require example.com/other v1.0.0
  replace example.com/other => ../other
  """

fn compile_go() {
  if not has_compiler("go version", "tmp/files/go") { return }
  io.make_folders("tmp/files/other")
  io.save("tmp/files/other/go.mod", "module example.com/other\n")
  go = languages.go("shop", root: "example.com/shop")
  for definitions in [shop(), many_models(go), risky_modules()] {
    _ = save_files("tmp/files/go", definitions, go)
    io.save("tmp/files/go/go.mod", go_mod)
    check_compiles("go build -C tmp/files/go ./...", "tmp/files/go")
  }
}
