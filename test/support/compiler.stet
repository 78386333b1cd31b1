// Runs the real compilers for the scripts in test/.

import exec
import io
import ../../languages
import ../../target { Target }
import ../../typedecl { File }

// `unit` is the file that a compiler starts from.
pub table Language | unit: Str {
  c                | "unit.c"
  cpp              | "unit.cpp"
  go               | "unit.go"
  rust             | "unit.rs"
}

// A version of a language. GNU's latest have the most macros.
pub table Dialect | language: Language {
  c99             | :c
  c11             | :c
  gnu_c23         | :c
  cpp17           | :cpp
  gnu_cpp23       | :cpp
  go              | :go
  rust2021        | :rust
  rust2024        | :rust
}

fn Language.probe(self) -> exec.Command {
  match self {
    :c => "gcc --version"
    :cpp => "g++ --version"
    :go => "go version"
    :rust => "rustc --version"
  }
}

fn Dialect.check_command(self) -> exec.Command {
  match self {
    :c99 => "gcc -std=c99 -pedantic-errors -fsyntax-only -I . unit.c"
    :c11 => "gcc -std=c11 -pedantic-errors -fsyntax-only -I . unit.c"
    :gnu_c23 => "gcc -std=gnu2x -pedantic-errors -fsyntax-only -I . unit.c"
    :cpp17 => "g++ -std=c++17 -pedantic-errors -fsyntax-only -I . unit.cpp"
    :gnu_cpp23 => "g++ -std=gnu++2b -pedantic-errors -fsyntax-only -I . unit.cpp"
    :go => "go build ./..."
    :rust2021 => "rustc --edition=2021 --crate-type=lib --emit=metadata unit.rs"
    :rust2024 => "rustc --edition=2024 --crate-type=lib --emit=metadata unit.rs"
  }
}

fn Dialect.preprocess_command(self) -> exec.Command {
  match self {
    :gnu_c23 => "gcc -std=gnu2x -E -P -dD -I . unit.c"
    :gnu_cpp23 => "g++ -std=gnu++2b -E -P -dD -I . unit.cpp"
    else => panic("only the latest C and C++ are preprocessed")
  }
}

// A folder named vendor only does harm if there's a requirement.
const go_mod = """
  module example.com/shop
  go 1.24
  require example.com/other v1.0.0
  replace example.com/other => ./_other
  """

data Rejected { folder: Path }

// It works in a folder of its own, where the code that it last rejected can be read.
pub type Compiler { dialect: Dialect, folder: Path }

// Returns none if the compiler isn't installed, and then the script counts as skipped.
pub fn Compiler.find(dialect: Dialect, take folder: Path) -> Compiler? {
  _ = exec.output(dialect.language.probe()) catch problem {
    if Env.get("SKIP_FILE") is some(skip_file) {
      io.save("{skip_file}", "{dialect.name} wasn't compiled: {problem}")
    }

    return none
  }

  compiler = Compiler { dialect, folder }
  compiler.replace_files([])
  compiler
}

pub fn Compiler.language(self) -> Language { @dialect.language }

pub fn Compiler.target(self) -> Target {
  match @language() {
    :c => languages.c()
    :cpp => languages.cpp()
    :go => languages.go("shop", root: "example.com/shop")
    :rust => languages.rust()
  }
}

// A line that only compiles if the size of a type or a C expression passes a test, such as "> 0".
pub fn Compiler.size_assertion(self, sized: Str, test: Str) -> Text {
  match @language() {
    :c => "_Static_assert(sizeof({sized}) {test}, \"\");\n"
    :cpp => "static_assert(sizeof({sized}) {test});\n"
    :go => panic("Go has no static assertions")
    :rust => "const _: () = assert!(size_of::<{sized}>() {test});\n"
  }
}

// Leaves just these files for a unit to use. Rust's are in the module `generated`.
pub fn Compiler.replace_files(self, files: [File]) {
  io.remove_tree(@folder, durable: false)
  for file in files {
    @save(if @language() == :rust { "generated/{file.path}" } else { file.path }, file.text)
  }

  if @language() == :go {
    @save("go.mod", go_mod)
    @save("_other/go.mod", "module example.com/other\n")
  }
}

fn Compiler.save(self, path: Str, text: Str) {
  destination = io.Folder.open_or_create(@folder)
  if path.cut_last('/') is (parent, some(_)) { destination.make_folders(parent, durable: false) }
  destination.save(path, text, durable: false)
}

// Fails if the compiler rejects this unit, and prints why.
pub fn Compiler.check(self, unit: Str) {
  errors = @errors_in(unit) else return
  Console.print(errors.first_bytes(3000))
  fail Rejected { folder: @folder }
}

// Returns none if the compiler accepts this unit.
pub fn Compiler.errors_in(self, unit: Str) -> Text? {
  @save(@language().unit, unit)
  run = exec.run(@dialect.check_command(), exec.Start { folder: @folder }, timeout: 5m)
  if run.code() == 0 { none } else { run.error.utf8_lossy() }
}

// The unit with its includes written out, and a #define for each of their macros.
pub fn Compiler.preprocess(self, unit: Str) -> Text {
  @save(@language().unit, unit)
  exec.output(@dialect.preprocess_command(), exec.Start { folder: @folder })
}

// Each macro that the target's preamble defines, with what follows its name in the definition.
pub fn Compiler.included_macros(self) -> Map<Text, Text> {
  var macros = Map<Text, Text>()
  for line in @preprocess(@target().preamble).lines() {
    if line.strip_prefix("#undef ") is some(name) { _ = macros.swap_remove(name) }
    definition = line.strip_prefix("#define ") else continue
    end = definition.find_in(name_gaps) else definition.size
    macros[definition[..end]] = definition[end..]
  }

  macros
}

// Each ordinary word in the headers that the target's preamble includes.
pub fn Compiler.included_words(self) -> Set<Text> {
  var words = Set<Text>()
  for word in @preprocess(@target().preamble).split_in(name_gaps) {
    if is_ordinary(word) { words.add(word) }
  }

  words
}

const name_gaps = ascii_set_where(c => not c.is_letter() and not c.is_digit() and c != '_')

// The compiler's and the library's own words begin with an underscore.
pub fn is_ordinary(word: Str) -> Bool { word.get(0) is some(first) and first.is_letter() }
