// Finds the direct members in some text, by the names that `with_random_marks` gives them. It uses
// none of the package's passes.

import graph
import ./reader { Line, Tree, stem }

pub fn is_direct(tree: Tree) -> Bool {
  tree.label.ends_with(":") and stem(tree.label).starts_with("direct")
}

// These are the members of a random target's builtins, apart from those that link a list together.
const holding_members: List<Text> = [
  "items:", "payload:", "present:", "head:", "keys:", "values:", "key:", "entry:",
]

pub fn is_model_member(tree: Tree) -> Bool {
  name = stem(tree.label)
  name.ends_with(":") and not holding_members.has(name) and name is not "more:" | "rest:"
}

// Renames the members of the builtins that direct members are written with, so they're direct too.
pub fn with_builtins_marked(lines: [Line]) -> List<Line> {
  members = lines.filter_map(line => line.body).flat_map(body => body.subtrees()).filter(is_direct)
  covered = graph.reachable(members.flat_map(member => spelled_with(member.parts[0])), name => {
    lines.last_where(line => line.name == name)?.body.map(spelled_with) else []
  })

  lines.map(line => Line {
    ..line,
    body: line.body.map(body => marked(body, covered.has(line.name))),
  })
}

// The labels in a tree, outside the model's members.
fn spelled_with(tree: Tree) -> List<Text> {
  if is_model_member(tree) { [] } else { tree.parts.flat_map(spelled_with) + [tree.label] }
}

fn marked(tree: Tree, in_direct: Bool) -> Tree {
  is_covered = if is_model_member(tree) { is_direct(tree) } else { in_direct }
  is_renamed = is_covered and holding_members.has(stem(tree.label))
  Tree {
    label: if is_renamed { "direct_{tree.label}" } else { tree.label },
    parts: tree.parts.map(part => marked(part, is_covered)),
  }
}

pub fn direct_members_with_pointers(lines: [Line]) -> List<Tree> {
  bodies = with_builtins_marked(lines).filter_map(line => line.body)
  bodies.flat_map(body => body.subtrees()).filter(tree => is_direct(tree) and has_pointer(tree))
}

// Whether there's a pointer in a tree, outside any shape.
pub fn has_pointer(tree: Tree) -> Bool {
  tree.label == "*" or (not tree.is_shape() and tree.parts.any(has_pointer))
}
