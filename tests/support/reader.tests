// Reads the plain target's text back, and models too, into one form that tests can compare. It uses
// none of the package's passes.

import scan
import ../../model { Definition, Type }
import ../../target { Target }

// A record's label is "(" and a variant's is "[". Their parts are members, labeled as in "name:".
// A builtin's label begins with "@". In a model, a parameter's begins with "$".
pub data Tree { label: Text, parts: List<Tree> = [] }

// A forward declaration has no body.
pub data Line { name: Text, parameters: List<Text> = [], body: Tree? = none }

const word_bytes = ascii_set_where(c => c.is_letter() or c.is_digit() or c is '_' | '@')

pub fn read_text(text: Str) -> List<Line> {
  var input = scan.new(text.trim()), lines = List<Line>()
  while input.remaining() > 0 {
    heading = read_tree(edit input)
    lines.push(
      if input.eat_token("=") {
        parameters = heading.parts.map(part => part.label)
        Line { name: heading.label, parameters, body: read_tree(edit input) }
      } else {
        Line { name: read_tree(edit input).label }
      }
    )
  }

  lines
}

pub fn read_type(text: Str) -> Tree {
  var input = scan.new(text)
  read_tree(edit input)
}

fn read_tree(edit input: scan.Scanner) -> Tree {
  if input.eat_token("*") { return Tree { label: "*", parts: [read_tree(edit input)] } }
  if input.eat_token("(") {
    return Tree { label: "(", parts: read_parts(edit input, ")") }
  }

  if input.eat_token("[") {
    return Tree { label: "[", parts: read_parts(edit input, "]") }
  }

  label: Text = input.eat_word(word_bytes)
  if label.is_empty() { fail input.error("expected a type") }
  if input.eat_token(":") {
    return Tree { label: "{label}:", parts: [read_tree(edit input)] }
  }

  Tree { label, parts: if input.eat_token("<") { read_parts(edit input, ">") } else { [] } }
}

fn read_parts(edit input: scan.Scanner, closer: Str) -> List<Tree> {
  var parts = List<Tree>()
  while not input.eat_token(closer) {
    parts.push(read_tree(edit input))
    _ = input.eat_token(",")
  }

  parts
}

pub fn read_model(definitions: [Definition]) -> List<Line> {
  definitions.map(each => Line {
    name: each.name,
    parameters: each.parameters.map(name => "${name}"),
    body: tree_of(each.body),
  })
}

// The builtins that a target defines, in the same form as a model's definitions.
pub fn read_builtins(target: Target) -> List<Line> {
  read_model(target.builtins.filter_map((name, builtin) => {
    :defined(definition) = builtin else return none
    Definition { ..definition, name: "@{name}" }
  }))
}

pub fn tree_of(written: Type) -> Tree {
  match written {
    :builtin(name, arguments) => Tree { label: "@{name}", parts: arguments.map(tree_of) }
    :named(label, arguments) => Tree { label, parts: arguments.map(tree_of) }
    :parameter(name) => Tree { label: "${name}" }
    :record(fields) => Tree {
      label: "(",
      parts: fields.map(field => member(field.name, field.holds)),
    }
    :variant(cases) => Tree { label: "[", parts: cases.map(case => member(case.name, case.holds)) }
  }
}

fn member(name: Str, holds: Type?) -> Tree {
  Tree { label: "{name}:", parts: [holds.map(tree_of) else Tree { label: "nothing" }] }
}

pub fn Tree.is_shape(self) -> Bool { @label == "(" or @label == "[" }

pub fn Tree.member_names(self) -> List<Text> {
  @parts.map(part => copy part.label.trim_suffix(":"))
}

// What's left of a label whatever its case, its number, and the underscores that it's given.
pub fn stem(label: Str) -> Text {
  label.lower_ascii().split_in(ascii_set("_0123456789")).list().join("")
}

// The tree itself, and every tree inside it.
pub fn Tree.subtrees(self) -> List<Tree> { @parts.flat_map(part => part.subtrees()) + [self] }

// The body of the definition that a tree names, with its arguments filled in.
pub fn unfold(tree: Tree, lines: [Line]) -> Tree? {
  line = try lines.first_where(each => each.name == tree.label and each.body is not none)
  if line.parameters.size != tree.parts.size { panic("a type has the wrong number of arguments") }
  substitute(try line.body, line.parameters, tree.parts)
}

fn substitute(tree: Tree, parameters: [Text], arguments: [Tree]) -> Tree {
  if parameters.find(tree.label) is some(at) { return arguments[at] }
  Tree { label: tree.label, parts: tree.parts.map(part => substitute(part, parameters, arguments)) }
}

// Whether a definition leads back to itself through no record or variant.
pub fn is_recursive_alias(name: Str, lines: [Line]) -> Bool {
  var waiting: List<Tree> = [Tree { label: name }], entered = Set<Text>()
  while waiting.pop() is some(tree) {
    if tree.is_shape() { continue }
    if tree.label == name and entered.has(name) { return true }
    waiting.extend(tree.parts)
    if entered.add(tree.label)
        and lines.first_where(line => line.name == tree.label)?.body is some(body) {
      waiting.push(body)
    }
  }

  false
}
