// Has gcc and g++ judge the declarations in every casing, with code that uses the table's names.

import ../model { Case, Definition, alias, case, field, int32, named, parameter, record, variant }
import ../target { Casing, Target, word_set }
import ../tests/generators/random_model { Vocabulary, random_model }
import ../tests/samples/clashing_models {
  addresses, awkward_names, inline_literals, literals, orders, sizes,
}
import ../typedecl { Rendering, render }
import ./support/compiler { Compiler, Dialect, Language, is_ordinary }

const model_count = 100

// Types, members and parameters share these, so they often meet each other, and C's tags.
const few_names: List<Text> = [
  "a", "A", "b", "B", "a2", "a_b", "a_b2", "A_B", "b_a", "a_b_a", "kind", "value",
]

// These are from the languages' standards.
const keywords = """
  alignas alignof and and_eq asm auto bitand bitor bool break case catch char char8_t char16_t
  char32_t class co_await co_return co_yield compl concept const const_cast consteval constexpr
  constinit continue decltype default delete do double dynamic_cast else enum explicit export extern
  false final float for friend goto if import inline int long module mutable namespace new noexcept
  not not_eq nullptr operator or or_eq override private protected public register reinterpret_cast
  requires restrict return short signed sizeof static static_assert static_cast struct switch
  template this thread_local throw true try typedef typeid typename typeof typeof_unqual union
  unsigned using virtual void volatile wchar_t while xor xor_eq
  _Alignas _Alignof _Atomic _BitInt _Bool _Complex _Decimal128 _Decimal32 _Decimal64 _Generic
  _Imaginary _Noreturn _Pragma _Static_assert _Thread_local
  """

fn main() {
  for dialect in [Dialect.gnu_c23, :gnu_cpp23] {
    if Compiler.find(dialect, "tmp/casings") is some(found) { check_casings(found) }
  }
}

fn check_casings(compiler: Compiler) {
  language = compiler.language()
  examples = [literals(), inline_literals(), orders(), sizes(), addresses(), awkward_names()]
  vocabulary = Vocabulary { types: few_names, members: few_names, parameters: few_names }
  random = List.filled_by(model_count, seed => random_model(seed, vocabulary: vocabulary))
  models = examples[..] + random
  borrowed = borrowed_names(compiler)
  for types in Casing.all {
    for members in Casing.all {
      var target = in_casings(compiler.target(), types, members)
      var text = replace(edit target.preamble, "") + "\n"
      for at, definitions in models {
        rendering = render(definitions, target) catch refusal {
          if refusal.reason is :grows_endlessly | :alias_of_itself { continue }
          fail refusal
        }

        // Each model has a scope of its own, so that one run of the compiler does for all.
        scope = if language == :c { "void model{at}(void)" } else { "namespace model{at}" }
        text += "{scope} \{\n{program(rendering, compiler)}}\n"
      }

      // This one shares the includes' scope, and comes last so that the others can't see it.
      compiler.check(text + program(render(borrowed, target), compiler))
    }
  }
}

// Uses each keyword, and each word in the text's includes, as the name of a type, a field, a case
// and a C tag.
fn borrowed_names(compiler: Compiler) -> List<Definition> {
  words = word_set(keywords).union(compiler.included_words())
  var definitions = words.map(word => record(word, []))
  var tags = Map<Text, List<Case>>()
  for word in words {
    if word.cut_last('_') is (start, some(end)) and is_ordinary(start) and is_ordinary(end) {
      tags.get_or_insert(start, []).push(case(end))
    }
  }

  definitions.retain(each => not tags.has(each.name))
  definitions += tags.map((name, cases) => variant(name, cases))
  for at, some_words in words.keys().chunks(500).list() {
    definitions += [
      record("Fields{at}", some_words.map(word => field(word, named(word)))),
      variant("Cases{at}", some_words.map(word => case(word, parameter("T"))), ["T"]),
      // An alias makes C declare the variant, and doesn't make g++ instantiate it, which is slow.
      alias("Used{at}", named("Cases{at}", [copy int32])),
    ]
  }

  definitions
}

fn in_casings(take target: Target, types: Casing, members: Casing) -> Target {
  target.type_naming.casing = types
  target.records.member_naming.casing = members
  target.variants.member_naming.casing = members
  target
}

fn program(rendering: Rendering, compiler: Compiler) -> Text {
  uses = mentions(rendering, compiler.language()).map(each => compiler.size_assertion(each, "> 0"))
  rendering.text + uses.join("")
}

// An expression for each member in the table, apart from those of templates.
fn mentions(rendering: Rendering, language: Language) -> List<Text> {
  structs = rendering.text.split_text("\n\n").filter(block => block.has('{'))
  has_enum = Map.of(
    structs,
    block => (copy block.trim_prefix("typedef ").cut('{').0, block.contains(" enum ")),
  )
  rendering.table.flat_map(row => {
    is_variant = has_enum.get("struct {row.name} ") else return List<Text>()
    row.members.values().map(member => match language {
      :c if is_variant => "{row.name}_{member}"
      :cpp if is_variant => "{row.name}::kind::{member}"
      else => "(({row.name}*)0)->{member}"
    })
  })
}
