// Finds the optionals that need wrappers, by unfolding types. It uses none of the package's passes.

import graph
import ../../model { optional }
import ../generators/random_target { markers }
import ../support/reader { Line, Tree, tree_of, unfold }

pub fn with_wrappers(tree: Tree, lines: [Line]) -> Tree {
  var parts = tree.parts.map(part => with_wrappers(part, lines))
  for at, part in tree.parts {
    if is_optional(part, lines) and puts_in_optional(tree, at, lines) {
      parts[at] = Tree { label: "@wrapper", parts: [parts[at]] }
    }
  }

  Tree { label: tree.label, parts }
}

pub fn is_optional(tree: Tree, lines: [Line]) -> Bool {
  if tree.label == "*" { return is_optional(tree.parts[0], lines) }
  tree.label == "@optional" or (unfold(tree, lines) is some(body) and is_optional(body, lines))
}

// Puts a marker in place of one of a tree's parts, and sees whether it ends up in an optional.
fn puts_in_optional(tree: Tree, at: Int, lines: [Line]) -> Bool {
  var parts = List.filled(tree.parts.size, tree_of(markers[1]))
  parts[at] = tree_of(markers[0])
  unfolded([Tree { label: tree.label, parts }], lines).has(tree_of(optional(markers[0])))
}

// Every type that's found by going into parts and unfolding names.
pub fn unfolded(starts: [Tree], lines: [Line]) -> Set<Tree> {
  graph.reachable(starts, tree => {
    if unfold(tree, lines) is some(body) { tree.parts + [body] } else { copy tree.parts }
  })
}
