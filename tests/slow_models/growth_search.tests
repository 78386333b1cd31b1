// Finds types that grow without end, by a plain search. It uses none of the package's passes.

import ../support/reader { Line, Tree, is_recursive_alias, unfold }

pub fn with_aliases_written_out(lines: [Line]) -> List<Line> {
  lines.map(line => Line { ..line, body: line.body.map(body => written_out(body, lines)) })
}

// Leaves an alias that may need a declaration, which is one that has a shape or is recursive.
fn written_out(tree: Tree, lines: [Line]) -> Tree {
  if lines.first_where(line => line.name == tree.label)?.body is some(body)
      and not body.subtrees().any(part => part.is_shape())
      and not is_recursive_alias(tree.label, lines) {
    return written_out(unfold(tree, lines) else panic("it's defined"), lines)
  }

  Tree { label: tree.label, parts: tree.parts.map(part => written_out(part, lines)) }
}

// Follows every type that's mentioned, until there are no more or one is implausibly large.
pub fn keeps_growing(lines: [Line]) -> Bool {
  var waiting = lines.filter_map(line => line.body), seen = Set<Tree>()
  while waiting.pop() is some(body) {
    mentioned = body.subtrees()
    if mentioned.size > 150 { return true }
    for tree in mentioned {
      if seen.add(tree) and unfold(tree, lines) is some(next) { waiting.push(next) }
    }
  }

  false
}
