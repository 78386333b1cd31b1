// Has real compilers judge the files for the shop, for many random models, and for modules whose
// names could stop a build.

import random
import ../model {
  Definition, boolean, field, float64, in_module, int32, int64, map, parameter, record,
}
import ../tests/generators/many_models { many_models }
import ../tests/generators/orders { every_order }
import ../tests/generators/random_modules { in_any_modules }
import ../tests/samples/marked_models { optional_arguments }
import ../tests/samples/shop { cyclic_shop, modules_named, shop, stamps }
import ../typedecl { File, render_files }
import ./support/compiler { Compiler, Dialect }

const folder: Path = "tmp/files"

// These are from the languages' own documents, and include many that turn out to be harmless.
const risky_names = """
  type string main UserData user_data
  abstract as async await become box break case chan const continue crate default defer do dyn else
  enum extern fallthrough false final fn for func gen go goto if impl import in interface let loop
  macro macro_rules map match mod move mut override package priv pub range raw ref return safe
  select self Self static struct super switch trait true try typeof union unsafe unsized use var
  virtual where while yield
  any append bool byte comparable error float32 float64 int int32 int64 iota len new nil rune
  alloc core i32 i64 f64 lib option std str test vec
  a_test all builtin c cmd documentation init internal testdata v2 vendor
  aux com0 com1 com2 com3 com4 com5 com6 com7 com8 com9 con lpt0 lpt1 lpt2 lpt3 lpt4 lpt5 lpt6 lpt7
  lpt8 lpt9 nul prn
  cstdint errno features memory optional stdbool stddef stdint stdio types variant vector wchar
  """

// These are all that C23 has, from its section 7.1.2.
const standard_headers = """
  assert complex ctype errno fenv float inttypes iso646 limits locale math setjmp signal stdalign
  stdarg stdatomic stdbit stdbool stdckdint stddef stdint stdio stdlib stdnoreturn string tgmath
  threads time uchar wchar wctype
  """

data HidesHeader { declared: Text }

fn main() {
  for dialect in [Dialect.c99, :cpp17] {
    if Compiler.find(dialect, folder) is some(found) { check_headers(found) }
  }

  if Compiler.find(:gnu_c23, folder) is some(found) { check_standard_headers(found) }
  if Compiler.find(:c99, folder) is some(found) { check_time_header(found) }
  if Compiler.find(:rust2024, folder) is some(found) { check_rust(found) }
  if Compiler.find(:go, folder) is some(found) { check_go(found) }
}

// The last module writes every builtin and a parameter, which an import could hide.
fn risky_modules() -> List<Definition> {
  held = [copy boolean, copy int32, copy int64, copy float64, map(parameter("T"))]
  uses_all = record("UsesAll", List.filled_by(held.size, at => field("f{at}", held[at])), ["T"])
  modules_named(risky_names.words().map(name => copy name)) + in_module("last", [uses_all])
}

fn save_files(definitions: [Definition], compiler: Compiler) -> List<File> {
  files = render_files(definitions, compiler.target()).files
  compiler.replace_files(files)
  files
}

fn check_headers(compiler: Compiler) {
  var rng = random.new(0)

  // These are compiled many times over, so there are fewer models than for the other languages.
  for definitions in [shop(), many_models(compiler.target(), count: 100)] {
    var files = save_files(definitions, compiler)
    for file in files { compiler.check(including([file])) }
    compiler.check(including(files.reversed()))
    for _ in 0..2 {
      rng.shuffle(edit files)
      compiler.check(including(files))
    }
  }

  for definitions in optional_arguments().flat_map(every_order) + [risky_modules()] {
    compiler.check(including(save_files(definitions, compiler)))
  }
}

fn including(headers: [File]) -> Text { headers.map(file => "#include \"{file.path}\"\n").join("") }

// A program that includes the standard headers mustn't be given any of the model's in their place.
fn check_standard_headers(compiler: Compiler) {
  names = standard_headers.words().map(name => copy name)
  rendering = render_files(modules_named(names), compiler.target())
  compiler.replace_files(rendering.files)
  includes = names.map(name => "#if __has_include(<{name}.h>)\n#include <{name}.h>\n#endif\n")
  included = compiler.preprocess(includes.join(""))
  for row in rendering.table {
    if included.contains("struct {row.name} ") { fail HidesHeader { declared: row.name } }
  }
}

fn check_time_header(compiler: Compiler) {
  _ = save_files(stamps(), compiler)
  compiler.check("""
    #include <time.h>
    #include "users.h"
    time_t last_seen(User user) \{ return (time_t)user.seen.at; }
    """)
}

fn check_rust(compiler: Compiler) {
  layered = many_models(compiler.target())
  cyclic = in_any_modules(layered, seed: 0)
  for definitions in [shop(), cyclic_shop(), layered, cyclic, risky_modules()] {
    _ = save_files(definitions, compiler)
    compiler.check("#![deny(unused_imports)]\npub mod generated;\n")
  }
}

fn check_go(compiler: Compiler) {
  for definitions in [shop(), many_models(compiler.target()), risky_modules()] {
    _ = save_files(definitions, compiler)
    compiler.check("package shop\n")  // Go also builds every package below the unit's.
  }
}
