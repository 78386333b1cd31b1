// Finds the direct members in some text, by the names that `with_random_marks` gives them. It uses
// none of the package's passes.

import graph
import ../../model { Definition }
import ../../typedecl { Link, Rendering, Source }
import ../support/reader { Line, Tree, read_text, stem }

pub fn is_direct(tree: Tree) -> Bool {
  tree.label.ends_with(":") and stem(tree.label).starts_with("direct")
}

// These are the members of a random target's builtins, apart from those that link a list together.
const holding_members: List<Text> = [
  "items:", "payload:", "present:", "head:", "keys:", "values:", "key:", "entry:",
]

pub fn is_model_member(tree: Tree) -> Bool {
  name = stem(tree.label)
  name.ends_with(":") and not holding_members.has(name) and name is not "more:" | "rest:"
}

// Renames the members of the builtins that direct members are written with, so they're direct too.
pub fn with_builtins_marked(model: [Definition], rendering: Rendering) -> List<Line> {
  lines = read_text(rendering.text)
  members = lines.filter_map(line => line.body).flat_map(body => body.subtrees()).filter(is_direct)
  covered = graph.reachable(members.flat_map(member => spelled_with(member.parts[0])), name => {
    body = lines.last_where(line => line.name == name)?.body else return []
    spelled_with(body) + written_arguments(name, model, rendering.table, lines)
  })

  lines.map(line => Line {
    ..line,
    body: line.body.map(body => marked(body, covered.has(line.name))),
  })
}

// The labels in a tree, outside the model's members.
fn spelled_with(tree: Tree) -> List<Text> {
  if is_model_member(tree) { [] } else { tree.parts.flat_map(spelled_with) + [tree.label] }
}

// The names of the declarations that a specialization is given as arguments, and doesn't ignore. An
// inline shape is only given any by way of an alias.
fn written_arguments(name: Str, model: [Definition], table: [Link], lines: [Line]) -> List<Text> {
  source = table.first_where(row => row.name == name)?.source else panic("it's defined")
  are_written = match source.origin {
    :definition(_) => true
    :inline(:definition(owner), _, _) => model.any(each => {
      each.name == owner and each.body is :builtin(_, _) | :named(_, _)
    })
    else => false
  }

  given = table.filter(row => are_written and is_given(row.source, source, table))
  given.filter(argument => leads_to(name, argument, table, lines)).map(row => row.name)
}

// Whether a type is one of a source's arguments, even inside native types.
fn is_given(wanted: Source, source: Source, table: [Link]) -> Bool {
  source.arguments.any(argument => {
    argument == wanted
      or (table.all(row => row.source != argument) and is_given(wanted, argument, table))
  })
}

// Whether the text leads from a name to an argument, through the specializations that have it.
fn leads_to(name: Str, argument: Link, table: [Link], lines: [Line]) -> Bool {
  starts: List<Text> = [name]
  reached = graph.reachable(starts, each => {
    if not table.any(row => row.name == each and mentions(row.source, argument.source)) {
      return []
    }

    body = lines.last_where(line => line.name == each)?.body else return []
    body.subtrees().map(tree => tree.label)
  })

  reached.has(argument.name)
}

fn mentions(source: Source, wanted: Source) -> Bool {
  source.arguments.any(argument => argument == wanted or mentions(argument, wanted))
}

fn marked(tree: Tree, in_direct: Bool) -> Tree {
  is_covered = if is_model_member(tree) { is_direct(tree) } else { in_direct }
  is_renamed = is_covered and holding_members.has(stem(tree.label))
  Tree {
    label: if is_renamed { "direct_{tree.label}" } else { tree.label },
    parts: tree.parts.map(part => marked(part, is_covered)),
  }
}

pub fn direct_members_with_pointers(model: [Definition], rendering: Rendering) -> List<Tree> {
  bodies = with_builtins_marked(model, rendering).filter_map(line => line.body)
  bodies.flat_map(body => body.subtrees()).filter(tree => is_direct(tree) and has_pointer(tree))
}

// Whether there's a pointer in a tree, outside any shape.
pub fn has_pointer(tree: Tree) -> Bool {
  tree.label == "*" or (not tree.is_shape() and tree.parts.any(has_pointer))
}
