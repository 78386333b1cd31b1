// Works out whether a model had to be refused, for an alias of itself or for a cycle.

import ../../model { Definition }
import ../../target { Target }
import ../../typedecl { Origin, Refusal, render }
import ../generators/random_marks { with_harmless_marks }
import ../generators/random_target { with_cycles_allowed }
import ../support/reader { Line, Tree }
import ./layout { bare, can_forward, contains, held_by, holds_parts }
import ./marks { is_direct, with_builtins_marked }

// The shape, builtin or parameter that a type comes to, or none if that goes round in a circle.
pub fn meaning(tree: Tree, lines: [Line], entered: [Text] = []) -> Tree? {
  line = lines.first_where(each => each.name == tree.label) else return tree
  if entered.has(line.name) { return none }
  inner = try meaning(try line.body, lines, entered + [line.name])
  at = line.parameters.find(inner.label) else return inner
  meaning(tree.parts[at], lines, entered)
}

pub fn check_cycle_had_to_be_refused(refusal: Refusal, model: [Definition], target: Target) {
  // This shows which declarations the model needs.
  rendering = render(with_harmless_marks(model), with_cycles_allowed(target))
  lines = bare(with_builtins_marked(model, rendering))

  // A pointer never makes a type harder to define, so no choice does better than all of them.
  loosest = lines.map(line => {
    Line { ..line, body: line.body.map(body => with_every_pointer(body, line, lines, target)) }
  })

  culprits = if refusal.reason == :needs_pointer {
    expect target.pointer is none
    lines.filter(line => contains(line, line, lines, target))
  } else if refusal.reason == :direct_cycle {
    loosest.filter(line => {
      contains(line, line, loosest, target)
        and line.body is some(body)
        and body.parts.any(is_direct)
    })
  } else {
    expect refusal.reason == :needs_forward_declaration and target.visibility != :everywhere
    stuck = never_definable(loosest, target)
    loosest.filter(line => for_size_of(line, loosest, target).any(needed => stuck.has(needed)))
  }

  expect rendering.table.any(link => {
    owner(link.source.origin) == refusal.definition and culprits.any(line => line.name == link.name)
  })
}

// Points to each definition that a part of `holder` holds by value, and that contains `holder`, if
// it's in an unmarked member.
fn with_every_pointer(
  tree: Tree,
  holder: Line,
  lines: [Line],
  target: Target,
  in_unmarked: Bool = false,
) -> Tree {
  is_unmarked = if tree.label.ends_with(":") { not is_direct(tree) } else { in_unmarked }
  if is_unmarked
      and lines.any(line => line.name == tree.label and contains(line, holder, lines, target)) {
    return Tree { label: "*", parts: [tree] }
  }

  var parts = copy tree.parts
  for at in held_positions(tree, lines, target) {
    parts[at] = with_every_pointer(tree.parts[at], holder, lines, target, is_unmarked)
  }

  Tree { label: tree.label, parts }
}

fn owner(origin: Origin) -> Text {
  match origin {
    :definition(name) | :builtin(name) => name
    :inline(outer, _, _) => owner(outer)
  }
}

// Defines whatever can be defined next, for as long as there's any, and returns what's left.
fn never_definable(lines: [Line], target: Target) -> List<Line> {
  var waiting = lines.map(line => (line, prerequisites(line, lines, target)))
  while waiting.find_where(((_, needed)) => not waiting.any(((line, _)) => needed.has(line)))
      is some(at) {
    _ = waiting.remove(at)
  }

  waiting.map(((line, _)) => line)
}

// What has to be defined before a line, even with every forward declaration that the target has.
fn prerequisites(line: Line, lines: [Line], target: Target) -> List<Line> {
  body = line.body else panic("it's defined")
  var needed = lines.filter(other => {
    is_own_name = other == line and target.visibility == :from_its_start
    body.subtrees().any(tree => tree.label == other.name)
      and not is_own_name
      and not can_forward(other, target)
  })

  if body.is_shape() {
    for held in named_and_held(body, lines, target) { needed += for_size_of(held, lines, target) }
  }

  needed
}

// An alias can be defined before what it holds, but it has no size until then.
fn for_size_of(line: Line, lines: [Line], target: Target) -> List<Line> {
  body = line.body else panic("it's defined")
  if body.is_shape() { return [line] }
  named_and_held(body, lines, target).flat_map(held => for_size_of(held, lines, target)) + [line]
}

// The definitions that a tree names where it holds them by value.
fn named_and_held(tree: Tree, lines: [Line], target: Target) -> List<Line> {
  lines.filter(line => line.name == tree.label) + held_positions(tree, lines, target)
    .flat_map(at => named_and_held(tree.parts[at], lines, target))
}

// The positions of the parts that a tree holds by value.
fn held_positions(tree: Tree, lines: [Line], target: Target) -> List<Int> {
  positions = List.filled_by(tree.parts.size, at => at)
  line = lines.first_where(each => each.name == tree.label) else {
    return if holds_parts(tree, target) { positions } else { [] }
  }

  held = held_by(line.body else panic("it's defined"), lines, target)
  positions.filter(at => held.has(Tree { label: line.parameters[at] }))
}
