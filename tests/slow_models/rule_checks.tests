// Checks the rules in NOTES.md on a rendering, by reading its text back.

import graph
import ../../model { Definition, named }
import ../../target { Naming, Target }
import ../../typedecl { Origin, Rendering, Source }
import ../generators/random_target { markers }
import ../support/reader {
  Line, Tree, read_builtins, read_model, read_text, read_type, stem, tree_of, unfold,
}
import ./layout { bare, can_forward, held_by, without_pointers }
import ./marks { has_pointer, is_direct }

pub fn check_rules(model: [Definition], target: Target, rendering: Rendering) {
  lines = read_text(rendering.text)
  check_sizes_are_finite(lines, target)
  check_pointers_are_on_cycles(lines, target)
  check_aliases_are_off_cycles(lines, target)
  check_order(lines, target)
  check_names(lines, target)
  check_table(rendering, lines)
  check_same_data(model, target, rendering, lines)
}

pub fn check_sizes_are_finite(lines: [Line], target: Target) {
  for line in lines {
    body = line.body else continue
    expect held_by(body, lines, target).all(held => held.label != line.name)
  }
}

// Without any of the pointers, each one's owner would hold what it points to, and be held by it.
pub fn check_pointers_are_on_cycles(lines: [Line], target: Target) {
  bare_lines = bare(lines)
  has_marks = lines.any(line => line.body is some(body) and body.subtrees().any(is_direct))
  for line in lines {
    body = line.body else continue
    for pointer in body.subtrees().filter(tree => tree.label == "*") {
      pointee = without_pointers(pointer)
      expect body.is_shape() or (has_marks and not has_pointer(body))
      expect held_by(without_pointers(body), bare_lines, target).has(pointee)
      expect held_by(pointee, bare_lines, target).any(held => held.label == line.name)
    }
  }
}

// An alias may only lead back to itself through a declared shape, and only if the target allows it.
fn check_aliases_are_off_cycles(lines: [Line], target: Target) {
  aliases = lines.filter(line => line.body is some(body) and not body.is_shape())
  followed = if target.recurses_through_aliases { aliases[..] } else { lines }
  for line in aliases {
    reached = graph.reachable(labels_in(line.name, followed), name => labels_in(name, followed))
    expect not reached.has(line.name)
  }
}

fn labels_in(name: Str, lines: [Line]) -> List<Text> {
  body = lines.last_where(line => line.name == name)?.body else return []
  body.subtrees().map(tree => tree.label)
}

pub fn check_order(lines: [Line], target: Target) {
  for at, line in lines {
    body = line.body else {
      expect target.visibility != :everywhere and lines[..at].all(other => other.name != line.name)
      expect lines[at..].any(other => other.name == line.name and can_forward(other, target))
      continue
    }

    visible = match target.visibility {
      :everywhere => lines
      :from_its_start => lines[..at + 1]
      :after_its_end => lines[..at]
    }

    known = visible.map(other => other.name) + line.parameters + ["nothing"]
    for tree in body.subtrees() {
      is_name =
        (tree.label[0].is_letter() or tree.label[0] == '_') and not tree.label.ends_with(":")
      if is_name { expect known.has(tree.label) }
    }

    if target.visibility == :everywhere { continue }

    // A shape is laid out where it's written, even behind a pointer. An alias isn't laid out.
    for shape in body.subtrees().filter(tree => tree.is_shape()) {
      for held in held_by(shape, lines, target) {
        expect unfold(held, lines[..at]) == unfold(held, lines)
      }
    }
  }
}

fn check_names(lines: [Line], target: Target) {
  types = lines.filter(line => line.body is not none).map(line => line.name)
  for line in lines {
    body = line.body else continue
    check_scope(types + line.parameters, target.type_naming)
    for shape in body.subtrees().filter(tree => tree.is_shape()) {
      naming = if shape.label == "(" {
        target.records.member_naming
      } else {
        target.variants.member_naming
      }

      check_scope(shape.member_names(), naming)
    }
  }
}

fn check_scope(names: [Text], naming: Naming) {
  expect Set.of(names).size == names.size
  expect names.filter(name => naming.reserved.has(name)) == []
}

fn check_table(rendering: Rendering, lines: [Line]) {
  names = lines.filter(line => line.body is not none).map(line => line.name)
  expect rendering.table.map(link => link.name) == names
  expect Set.of(names).size == names.size
  expect Set.of(rendering.table.map(link => link.source)).size == names.size

  // Distinct sources are distinct types only if no alias is among their arguments.
  definitions = lines.filter_map(line => line.body)
  for at, link in rendering.table {
    if definitions[at].is_shape() { continue }
    expect not rendering.table.any(other => has_argument(other.source, link.source.origin))
  }
}

fn has_argument(source: Source, origin: Origin) -> Bool {
  source.arguments.any(argument => argument.origin == origin or has_argument(argument, origin))
}

fn check_same_data(definitions: [Definition], target: Target, rendering: Rendering, lines: [Line]) {
  model_lines = read_model(definitions) + read_builtins(target)
  var pairs = List<(Tree, Tree)>(), seen = Set<(Tree, Tree)>()
  for definition in definitions {
    // Without generics, a generic type is only compared where it's used.
    if target.generics is none and not definition.parameters.is_empty() { continue }
    start = named(definition.name, markers[..definition.parameters.size])
    spelling = rendering.spelling_of(start) else panic("it has no spelling")
    pairs.push((tree_of(start), read_type(spelling)))
  }

  // An alias such as Same<T> = T gives one type endlessly many spellings, so the depth is limited.
  for _ in 0..16 {
    var deeper = List<(Tree, Tree)>()
    for pair in pairs {
      if not seen.add(pair) { continue }
      (wanted, got) = (outermost_data(pair.0, model_lines), outermost_data(pair.1, lines))
      is_member = wanted.label.ends_with(":")
      expect if is_member {
        stem(wanted.label) == stem(got.label)
      } else {
        wanted.label == got.label
      }

      expect wanted.parts.size == got.parts.size
      for at, part in wanted.parts { deeper.push((part, got.parts[at])) }
    }

    pairs = deeper
  }
}

// Looks through names, pointers, and the records that recursive aliases become.
fn outermost_data(start: Tree, lines: [Line]) -> Tree {
  var tree = copy start
  for _ in 0..200 {
    is_wrapper = tree.label is "*" | "value:" | "Value:"
      or (tree.parts is [only] and only.label is "value:" | "Value:")
    tree = if is_wrapper { tree.parts[0] } else { unfold(tree, lines) else return tree }
  }

  Tree { label: "no data" }
}
