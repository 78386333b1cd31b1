// Asks gcc and g++ which names the preambles bring in. If any isn't reserved, this fails, and
// prints the words to add to each list in languages/.

import ../passes/naming/names { builtin_names }
import ./support/compiler { Compiler, Dialect, is_ordinary }

data MissingWords { count: Int }

fn main() {
  var count = 0
  for dialect in [Dialect.gnu_c23, :gnu_cpp23] {
    found = Compiler.find(dialect, "tmp/reserved_words") else continue
    macros = harmful_macros(found)
    count += print_missing(macros, "macros", found)
    count += print_missing(globals(found, macros), "globals", found)
  }

  if count > 0 { fail MissingWords { count } }
}

// Returns how many of the words aren't reserved. A builtin's name needn't be.
fn print_missing(words: Set<Text>, list_name: Str, compiler: Compiler) -> Int {
  if words.is_empty() { panic("the compiler's output wasn't understood") }
  target = compiler.target()
  missing = words.difference(target.type_naming.reserved).difference(builtin_names(target.builtins))
  if not missing.is_empty() {
    Console.print("Add to `{list_name}` in languages/{compiler.language().name}_names.stet:")
    Console.print(missing.keys().sorted().join(" "))
  }

  missing.size
}

// Leaves out each macro that takes arguments, or stands for itself.
fn harmful_macros(compiler: Compiler) -> Set<Text> {
  Set.of(compiler.included_macros().filter_map((name, rest) => {
    is_harmless = rest.starts_with("(") or rest.trim() == name
    if is_ordinary(name) and not is_harmless { copy name } else { none }
  }))
}

// Declares each of the includes' other words on a line of its own, and returns those that clash.
fn globals(compiler: Compiler, macros: Set<Text>) -> Set<Text> {
  words = compiler.included_words().difference(macros).keys()
  lines = words.map(word => "typedef struct {word} \{ char _unused; } {word};\n").join("")
  errors = compiler.errors_in("{compiler.target().preamble}\n#line 1 \"words\"\n{lines}")
    else panic("at least size_t clashes")
  Set.of(errors.lines().filter(line => line.contains(": error: ")).filter_map(line => {
    number = try (try line.strip_prefix("words:")).cut(':').0.to_int()
    copy words[number - 1]
  }))
}
