// Checks where optionals are wrapped, for random models and random targets that ask for it.

import ../model { Definition, named, optional }
import ../target { Target }
import ../typedecl { Rendering, render }
import ./generators/random_optionals { model_with_optionals }
import ./generators/random_target { markers, random_target, wrapping_target }
import ./slow_models/layout { bare }
import ./slow_models/wrapping { is_optional, unfolded, with_wrappers }
import ./support/reader { Line, Tree, read_text, read_type }

test "no optional directly holds another, however far a type is unfolded" {
  set_time_limit(120s)
  var wrapped = 0
  for seed in 0..3000 {
    model = model_with_optionals(seed)

    // See refusals.tests.
    rendering = render(model, wrapping_target(seed)) catch _ { continue }
    lines = bare(read_text(rendering.text))
    for tree in unfolded(lines.filter_map(line => line.body) + spellings(model, rendering), lines) {
      expect not (tree.label == "@optional" and is_optional(tree.parts[0], lines))
    }

    if rendering.text.contains("@wrapper") { wrapped += 1 }
  }

  expect wrapped > 500
}

test "asking for wrappers adds those that are called for, and changes nothing else" {
  set_time_limit(120s)
  for seed in 0..3000 {
    model = model_with_optionals(seed)

    // A bypassed alias has its arguments wrapped too, but the text doesn't show where it was.
    target = Target { ..random_target.wrapping_target(seed), recurses_through_aliases: true }
    before = render(model, Target { ..target, optional_wrapper: none }) catch _ { continue }
    after = render(model, target)
    lines = read_text(before.text)
    expect after.table == before.table
    expect read_text(after.text)
      == lines.map(line => Line { ..line, body: line.body.map(body => with_wrappers(body, lines)) })

    expect spellings(model, after)
      == spellings(model, before).map(tree => with_wrappers(tree, lines))
  }
}

// How each definition is spelled with optionals for its arguments, if it can be.
fn spellings(model: [Definition], rendering: Rendering) -> List<Tree> {
  var trees = List<Tree>()
  for definition in model {
    written = named(definition.name, markers[..definition.parameters.size].map(optional))
    if rendering.spelling_of(written) is some(spelling) { trees.push(read_type(spelling)) }
  }

  trees
}
