// Renders models far larger than real ones, to catch a pass that recurses along a chain of types or
// takes quadratic time.

import ../languages
import ../model { Definition, Type, alias, field, int64, list, named, optional, parameter, record }
import ../target { Target }
import ../tests/samples/marked_models { calls }
import ../tests/samples/rings { double_ring }
import ../typedecl { Module, Refusal, render, render_files }

const count = 50_000

// This is some fifty times what a model takes, so that only a quadratic pass goes over it.
const time_limit = 20s

data TooSlow { what: Text }
data NotWrapped {}
data WrongFiles { what: Text }
data WrongCount { what: Text, pointers: Int }

fn main() {
  cell = record("Cell", [field("held", parameter("T"))], ["T"])
  ring = List.filled_by(count, n => record("R{n}", [field("next", optional(next(n)))]))
  generic_ring = List.filled_by(count, n => {
    record(
      "R{n}",
      [
        field("next", next(n, [parameter("T")])),
        field("own", if n == 0 { parameter("T") } else { copy int64 }),
      ],
      ["T"],
    )
  })

  alias_chain =
    List.filled_by(count, n => alias("R{n}", if n + 1 < count { next(n) } else { int64 }))

  // Each of these only turns out to ignore its argument once the next one does.
  ignoring_chain = List.filled_by(count, n => {
    own = named("R{n}", [parameter("T")])
    alias("R{n}", if n + 1 < count { next(n, [own]) } else { int64 }, ["T"])
  })

  wide = record("Wide", List.filled_by(count, n => field("f{n}", list(:record([])))))

  // The last record's pointer breaks the cycle, and only the 32 before it need none.
  check("a ring", ring, pointers: count - 32)
  check("a generic ring", generic_ring + [alias("Start", named("R0", [int64]))], count - 32)
  check_double_ring()
  check_shared_chain()
  check("a chain of aliases", alias_chain + [cell, alias("Start", named("Cell", [named("R0")]))])
  check("a chain of ignored arguments", ignoring_chain + [alias("Start", named("R0", [int64]))])
  check("a wide record", [wide])
  check_wrapping()
  check_files(modules: 1000)
  check_files(modules: count)
  check_marked_pairs()
  check_marked_rings()
}

// Only the last seven records are within the bound, and they have three pointers. In C, two of
// those are the one in OptionalOfR0.
fn check_double_ring() {
  ring = double_ring(count)
  check_in(languages.c(), "a double ring", ring, pointers: 2 * (count - 7) + 2)
  for language in [languages.cpp(), languages.rust()] {
    check_in(language, "a double ring", ring, pointers: 2 * (count - 7) + 3)
  }

  for language in [languages.go("large"), languages.typescript()] {
    check_in(language, "a double ring", ring, pointers: 0)
  }
}

// Each record holds itself through the same long chain of generic aliases.
fn check_shared_chain() {
  t = parameter("T")
  chain = List.filled_by(count, n => {
    alias("R{n}", if n + 1 < count { next(n, [copy t]) } else { optional(t) }, ["T"])
  })

  users = List.filled_by(count, n => record("U{n}", [field("own", named("R0", [named("U{n}")]))]))
  check_in(languages.rust(), "a shared chain", chain + users, pointers: count)
}

fn check_marked_pairs() {
  pairs = count / 2
  definitions = List.filled_by(pairs, n => n).flat_map(n => calls(suffix: "{n}"))
  for language in [languages.c(), languages.cpp(), languages.rust()] {
    check_in(language, "marked pairs", definitions, pointers: pairs)
  }

  for language in [languages.go("large"), languages.typescript()] {
    check_in(language, "marked pairs", definitions, pointers: 0)
  }
}

// Each record has a direct field for the next, and the last one's unmarked fields close the cycles.
// The marks force the types over the bound, so each `also` gets a pointer too.
fn check_marked_rings() {
  chain = List.filled_by(count - 1, n => {
    record("R{n}", [field("also", next(n)), field("next", next(n), is_direct: true)])
  })

  last = "R{count - 1}"
  ring = chain + [record(last, [field("first", named("R0"))])]
  check("a marked ring", ring.reversed(), pointers: chain.size + 1)
  hub = record(last, List.filled_by(chain.size, n => field("f{n}", named("R{n}"))))
  check("a marked ring with a hub", [hub] + chain, pointers: 2 * chain.size)
}

// Each record holds one from the module before, and the last module is defined first.
fn check_files(modules: Int) {
  each_has = count / modules
  definitions = List
    .filled_by(count, n => {
      fields = [field("before", if n < each_has { copy int64 } else { named("R{n - each_has}") })]
      Definition { ..record("R{n}", fields), module: "m{n / each_has}" }
    })
    .reversed()

  go = languages.go("large", root: "example.com/large")
  for language in [languages.c(), languages.cpp(), go, languages.rust(), languages.typescript()] {
    what = "{modules} modules, as {language.modules?.path else panic("it has modules")}"
    rendering = timed(what, () => render_files(definitions, language))
    in_order = List.filled_by(modules, n => Module.named("m{n}"))
    if rendering.files.filter_map(file => file.module) != in_order { fail WrongFiles { what } }
  }
}

// Only the last of these puts its parameter in an optional, and the wrapper goes before the first.
fn check_wrapping() {
  t = parameter("T")
  chain = List.filled_by(count, n => {
    record(
      "R{n}",
      [field("next", if n + 1 < count { next(n, [copy t]) } else { optional(t) })],
      ["T"],
    )
  })

  definitions = chain + [alias("Start", named("R0", [optional(int64)]))]
  rendering = timed("a chain with a wrapper", () => render(definitions, languages.typescript()))
  if not rendering.text.contains(`Start = R0<{ value: bigint | null }>;`) { fail NotWrapped {} }
}

fn next(n: Int, arguments: [Type] = []) -> Type { named("R{(n + 1) % count}", arguments) }

fn marked_pointer(pointee: Str) -> Text { "@{pointee}" }

fn check(what: Str, definitions: [Definition], pointers: Int = 0) {
  // A target that declares only one kind forward takes another way to place its pointers.
  var forwards_records = languages.c()
  forwards_records.variants.forward = none
  for language in [languages.c(), languages.cpp(), languages.rust(), forwards_records] {
    check_in(language, what, definitions, pointers)
  }
}

fn check_in(take language: Target, what: Str, definitions: [Definition], pointers: Int) {
  if language.pointer is not none { language.pointer = marked_pointer }
  rendering = timed(what, () => render(definitions, language))
  added = rendering.text.count("@")
  if added != pointers { fail WrongCount { what, pointers: added } }
}

// Prints how long a rendering takes, and fails if that's over the limit.
fn timed<T: Owned>(what: Str, make_rendering: fn() -> T fails Refusal) -> T {
  started = Clock.monotonic()
  rendering = make_rendering()
  elapsed = Clock.monotonic() - started
  Console.print("{what}: {elapsed}")
  if elapsed > time_limit { fail TooSlow { what } }
  rendering
}
