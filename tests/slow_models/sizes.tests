// Counts how many values of its own group each type in some text holds, by unfolding it. It uses
// none of the package's passes.

import ../../target { Target }
import ../../typedecl { Link, Origin }
import ../support/reader { Line, Tree, read_text, unfold }
import ./layout { bare, held_by, holds_parts, without_pointers }
import ./marks { is_direct, is_model_member }

pub data Holding {
  name: Text,
  is_alias: Bool,
  count: Int,
  // What the count would be with a pointer on every unmarked link of the group.
  least: Int,
  // The most that's held by a use of a generic type that it points to.
  in_uses: Int,
}

// Leaves out the target's builtins.
pub fn holdings(text: Str, table: [Link], target: Target) -> List<Holding> {
  lines = read_text(text).filter(line => line.body is not none)
  of_model = lines.filter(line => {
    table.any(row => row.name == line.name and is_of_model(row.source.origin))
  })

  counted = Set.of(of_model.filter(line => body_of(line).is_shape()).map(line => line.name))
  var counter = Counter { target, bare_lines: bare(lines), counted }
  of_model.map(line => {
    loosened = lines.map(other => {
      Line { ..other, body: counter.loosened(body_of(other), other.name, line.name) }
    })

    Holding {
      name: line.name,
      is_alias: not body_of(line).is_shape(),
      count: counter.count_in(line, lines),
      least: counter.count_in(line, loosened),
      in_uses: counter.count_in_uses(line, lines),
    }
  })
}

fn body_of(line: Line) -> Tree { line.body else panic("it's a definition") }

fn is_of_model(origin: Origin) -> Bool {
  if origin is :inline(owner, _, _) { is_of_model(owner) } else { origin is :definition(_) }
}

type Counter {
  target: read Target,
  bare_lines: List<Line>,
  counted: Set<Text>,
  // These two only save working an answer out again.
  names_held: Map<Tree, Set<Text>> = Map(),
  counts: Map<Tree, Int> = Map(),
}

// Whether a type would contain the one that has this name, if there were no pointers.
fn Counter.would_contain(edit self, tree: Tree, name: Str) -> Bool {
  if not @names_held.has(tree) {
    held = held_by(without_pointers(tree), @bare_lines, @target)
    @names_held[tree] = Set.of(held.map(each => each.label))
  }

  @names_held[tree].has(name)
}

fn Counter.count_in(edit self, line: Line, lines: [Line]) -> Int {
  @counts.clear()
  own = Tree { label: line.name, parts: line.parameters.map(label => Tree { label }) }
  @count(unfold(own, lines) else panic("it's a definition"), line.name, lines)
}

fn Counter.count_in_uses(edit self, line: Line, lines: [Line]) -> Int {
  @counts.clear()
  pointees = body_of(line).subtrees().filter(tree => tree.label == "*").map(tree => tree.parts[0])
  uses = pointees.filter(tree => not tree.parts.is_empty())
  uses.map(tree => @count(tree, line.name, lines) - 1).max() else 0
}

fn Counter.count(edit self, tree: Tree, owner: Str, lines: [Line]) -> Int {
  if @counts.get(tree) is some(known) { return known }
  var total = 0
  if unfold(tree, lines) is some(body) {
    total = @count(body, owner, lines)
    if @counted.has(tree.label) and @would_contain(tree, owner) { total += 1 }
  } else if holds_parts(tree, @target) {
    counts = tree.parts.map(part => @count(part, owner, lines))
    total = if tree.label == "[" { counts.max() else 0 } else { counts.sum() }
  }

  @counts[tree] = total
  total
}

// Puts a pointer on each unmarked link in `holder`'s body that leads back both to it and to
// `owner`.
fn Counter.loosened(edit self, tree: Tree, holder: Str, owner: Str, is_free: Bool = false) -> Tree {
  is_name = @bare_lines.any(line => line.name == tree.label)
  if is_free and is_name and @would_contain(tree, holder) and @would_contain(tree, owner) {
    return Tree { label: "*", parts: [tree] }
  }

  are_free = if is_model_member(tree) { not is_direct(tree) } else { is_free }
  Tree { ..tree, parts: tree.parts.map(part => @loosened(part, holder, owner, are_free)) }
}
