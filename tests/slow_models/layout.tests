// Works out how a target would lay out the types in some text. It uses none of the package's
// passes.

import ../../target { Target }
import ../support/reader { Line, Tree, unfold }

// Every type whose bytes are in a value of this one, found by unfolding each name that it meets.
pub fn held_by(tree: Tree, lines: [Line], target: Target) -> Set<Tree> {
  var held = Set<Tree>()
  add_held(edit held, tree, lines, target)
  held
}

fn add_held(edit held: Set<Tree>, tree: Tree, lines: [Line], target: Target) {
  if not held.add(tree) { return }
  if unfold(tree, lines) is some(body) { return add_held(edit held, body, lines, target) }
  if holds_parts(tree, target) {
    for part in tree.parts { add_held(edit held, part, lines, target) }
  }
}

// This is for a tree that doesn't name a definition.
pub fn holds_parts(tree: Tree, target: Target) -> Bool {
  match tree.label {
    "*" | "@list" | "@map" | "@array" => false
    "(" => target.records.storage == :by_value
    "[" => target.variants.storage == :by_value
    else => true
  }
}

// Whether a value of one definition has in it a value of another.
pub fn contains(line: Line, other: Line, lines: [Line], target: Target) -> Bool {
  line.body is some(body) and held_by(body, lines, target).any(held => held.label == other.name)
}

// The definitions as they would be with no pointers.
pub fn bare(lines: [Line]) -> List<Line> {
  lines.filter_map(line => line.body.map(body => Line { ..line, body: without_pointers(body) }))
}

pub fn without_pointers(tree: Tree) -> Tree {
  if tree.label == "*" { return without_pointers(tree.parts[0]) }
  Tree { label: tree.label, parts: tree.parts.map(without_pointers) }
}

pub fn can_forward(line: Line, target: Target) -> Bool {
  match line.body?.label {
    some("(") => target.records.forward is not none
    some("[") => target.variants.forward is not none
    else => false
  }
}
