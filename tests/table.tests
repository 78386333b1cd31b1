// Checks the table for random models and targets: each row's declaration has to be its source's
// body, once every name in it is looked up in the table.

import ../links { Source }
import ../model { Definition, Type, builtin, int64, named }
import ../target { Target }
import ../typedecl { Link, Rendering, render }
import ./generators/random_generic_aliases { random_generic_aliases }
import ./generators/random_model { random_model }
import ./generators/random_target { markers, random_target }
import ./slow_models/meanings { Side, model_side, source_tree, text_side }
import ./support/reader { Tree, is_recursive_alias, read_type, tree_of, unfold }

test "each row's declaration holds what its source does" {
  set_time_limit(120s)
  var specializations = 0, second_shapes = 0, builtins = 0, renamed_members = 0
  for seed in 0..13_000 {
    definitions = if seed < 10_000 { random_model(seed) } else { random_generic_aliases(seed) }
    target = random_target(seed)
    rendering = render(definitions, target) catch _ { continue }  // refusals.tests judges these.
    text = text_side(rendering)
    model = model_side(definitions, target, rendering.table, text)
    for link in rendering.table {
      check_row(link, model, text)
      if not link.source.arguments.is_empty() and type_of(link.source) is some(written) {
        expect rendering.spelling_of(written) == link.name
      }
    }

    for definition in definitions { check_definition(definition, target, rendering, model, text) }

    specializations += rendering.table.count(link => not link.source.arguments.is_empty())
    second_shapes += rendering.table.count(link => link.source.origin is :inline(_, _, 2))
    builtins += rendering.table.count(link => link.source.origin is :builtin(_))
    renamed_members += rendering.table.count(
      link => link.members.any((old_name, name) => name != old_name)
    )
  }

  expect [specializations, second_shapes, builtins, renamed_members].all(n => n > 50)
}

fn check_row(link: Link, model: Side, text: Side) {
  line = text.lines.first_where(each => each.name == link.name) else panic("it isn't in the text")
  arguments = markers[..line.parameters.size].map(tree_of)
  got = unfold(Tree { label: link.name, parts: arguments }, text.lines) else panic("it's defined")

  // If a source's arguments had another spelling, one specialization could have two rows.
  source = source_tree(link.source)
  expect source.parts.map(part => model.meaning(part)) == source.parts

  var wanted = unfold(Tree { label: source.label, parts: source.parts + arguments }, model.lines)
    else panic("it isn't in the model")
  if link.members.has("value") {
    expect is_recursive_alias(source.label, model.lines)
    wanted = Tree { label: "(", parts: [Tree { label: "value:", parts: [wanted] }] }
  }

  expect text.meaning(got) == model.meaning(wanted)
  if got.is_shape() {
    expect link.members.keys() == model.outermost(wanted).member_names()
    expect link.members.values() == got.member_names()
  } else {
    expect link.members.is_empty()
  }
}

// A definition has a row unless NOTES.md says otherwise, and its spelling leads to the same type.
fn check_definition(
  definition: Definition,
  target: Target,
  rendering: Rendering,
  model: Side,
  text: Side,
) {
  has_row =
    rendering.table.any(link => link.source == Source { origin: :definition(definition.name) })
  if target.generics is none and not definition.parameters.is_empty() {
    expect not has_row
    for argument in [int64, markers[0]] {
      written = named(definition.name, definition.parameters.map(_ => copy argument))
      check_specialized_spelling(written, rendering, model, text)
    }

    return
  }

  arguments = markers[..definition.parameters.size]
  written = named(definition.name, arguments)
  meaning = model.meaning(tree_of(written))
  spelling = rendering.spelling_of(written) else panic("it has no spelling")
  expect text.meaning(read_type(spelling)) == meaning

  is_projection =
    arguments.map(tree_of).any(marker => meaning == marker or not meaning.subtrees().has(marker))
  expect has_row
    == (model.sources.has(definition.name) or (target.aliases is not none and not is_projection))
}

// However a type is written, it has a spelling exactly when the declarations can express it.
fn check_specialized_spelling(written: Type, rendering: Rendering, model: Side, text: Side) {
  meaning = model.meaning(tree_of(written))
  if rendering.spelling_of(written) is some(spelling) {
    expect text.meaning(read_type(spelling)) == meaning
  } else {
    expect not can_express(meaning, model, text)
  }
}

fn can_express(meaning: Tree, model: Side, text: Side) -> Bool {
  is_native = meaning.label.starts_with("@") and not model.sources.has(meaning.label)
  if is_native {
    return meaning.parts.all(part => can_express(part, model, text))
  }

  text.sources.any((_, source) => source == meaning)
}

// Returns none if there's an inline shape in it, since that can't be written by name.
fn type_of(source: Source) -> Type? {
  var arguments = List<Type>()
  for argument in source.arguments { arguments.push(try type_of(argument)) }
  match source.origin {
    :definition(name) => named(name, arguments)
    :builtin(name) => builtin(name, arguments)
    :inline(_, _, _) => none
  }
}
