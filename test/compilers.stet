// Has real compilers judge the declarations for many random models, for awkward names, and for
// the names of macros.

import exec
import io
import ../languages
import ../model { Definition, case, field, int32, named, record, variant }
import ../target { Target }
import ../tests/many_models { many_models }
import ../tests/marked_models { calls, negations, optional_arguments, sums }
import ../tests/orders { every_order }
import ../tests/random_web { random_web }
import ../typedecl { render }

const web_count = 100

data Rejected { file: Path }

fn main() {
  io.make_folders("tmp/compilers")
  compile(
    languages.c(),
    "tmp/compilers/models.h",
    "gcc --version",
    "gcc -std=c99 -pedantic-errors -fsyntax-only tmp/compilers/models.h",
  )
  compile(
    languages.cpp(),
    "tmp/compilers/models.hpp",
    "g++ --version",
    "g++ -std=c++17 -pedantic-errors -fsyntax-only tmp/compilers/models.hpp",
  )
  compile(
    languages.rust(),
    "tmp/compilers/models.rs",
    "rustc --version",
    "rustc --edition=2021 --crate-type=lib --emit=metadata --out-dir=tmp tmp/compilers/models.rs",
  )
  compile(
    languages.go("models"),
    "tmp/compilers/models.go",
    "go version",
    "go build tmp/compilers/models.go",
  )

  // The latest standards have the most macros.
  compile_macro_names(
    languages.c(),
    "tmp/compilers/macros.h",
    "gcc --version",
    "gcc -std=gnu2x -dM -E tmp/compilers/macros.h",
    "gcc -std=gnu2x -fsyntax-only tmp/compilers/macros.h",
  )
  compile_macro_names(
    languages.cpp(),
    "tmp/compilers/macros.hpp",
    "g++ --version",
    "g++ -std=gnu++2b -dM -E tmp/compilers/macros.hpp",
    "g++ -std=gnu++2b -fsyntax-only tmp/compilers/macros.hpp",
  )
}

pub fn has_compiler(probe: exec.Command, file: Path) -> Bool {
  _ = exec.output(probe) catch problem {
    if Env.get("SKIP_FILE") is some(skip_file) {
      io.save("{skip_file}", "{file} wasn't compiled: {problem}")
    }

    return false
  }

  true
}

fn compile(language: Target, file: Path, probe: exec.Command, compiler: exec.Command) {
  if not has_compiler(probe, file) { return }
  webs = List.filled_by(web_count, seed => random_web(seed, prefix: "W{seed}_")).join([])
  models = optional_arguments().flat_map(every_order)
    + [calls(), negations(), sums(), many_models(language), webs]
  for definitions in models {
    io.save(file, render(definitions, language).text)
    check_compiles(compiler, file)
  }
}

// Uses each macro that the text's includes define as the name of a type, a field and a case.
fn compile_macro_names(
  language: Target,
  file: Path,
  probe: exec.Command,
  list_macros: exec.Command,
  compiler: exec.Command,
) {
  if not has_compiler(probe, file) { return }
  io.save(file, render([], language).text)
  var definitions = List<Definition>()
  for line in exec.output(list_macros).lines() {
    name = line.trim_prefix("#define ").split_in(ascii_set(" (")).first() else continue
    definitions += [
      record(name, [field(name, copy int32)]),
      variant("In_{name}", [case(name, named(name))]),
    ]
  }

  io.save(file, render(definitions, language).text)
  check_compiles(compiler, file)
}

pub fn check_compiles(compiler: exec.Command, file: Path) {
  run = exec.run(compiler, timeout: 5m)
  if run.code() != 0 {
    Console.print(run.error.utf8_lossy().first_bytes(3000))
    fail Rejected { file }
  }
}
