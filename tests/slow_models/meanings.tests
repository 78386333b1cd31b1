// Puts the types of a model and of its text in the same terms, so that they can be compared.

import ../../links { Origin, Source }
import ../../model { Definition }
import ../../target { Target }
import ../../typedecl { Link, Rendering, render }
import ../support/plain { plain }
import ../support/reader { Line, Tree, read_builtins, read_model, read_text, stem, unfold }

// The model or the text. `sources` has the model type for each name that isn't an alias.
pub data Side { lines: List<Line>, sources: Map<Text, Tree> }

// Looks through aliases and pointers at the top of a type.
pub fn Side.outermost(self, tree: Tree) -> Tree {
  if tree.label == "*" { return @outermost(tree.parts[0]) }
  if @sources.has(tree.label) { return tree }
  @outermost(unfold(tree, @lines) else return tree)
}

// A type in the model's terms, with no aliases or pointers. Records and variants that have names
// aren't unfolded, so two that look alike are still told apart.
pub fn Side.meaning(self, written: Tree) -> Tree {
  tree = @outermost(written)
  parts = tree.parts.map(part => @meaning(part))
  if @sources.get(tree.label) is some(source) {
    return Tree { label: source.label, parts: source.parts + parts }
  }

  Tree { label: if tree.label.ends_with(":") { stem(tree.label) } else { tree.label }, parts }
}

pub fn text_side(rendering: Rendering) -> Side {
  lines = read_text(rendering.text).filter(line => line.body is not none)
  var sources = Map<Text, Tree>()
  for at, link in rendering.table {
    if is_shape(lines[at]) { sources[link.name] = source_tree(link.source) }
  }

  Side { lines, sources }
}

// Only a rendering says which inline shapes were named, and which aliases became records. One for
// a target with every ability has those that every target needs, even if this one doesn't use them.
pub fn model_side(definitions: [Definition], target: Target, table: [Link], text: Side) -> Side {
  everywhere = render(definitions, Target { ..plain(), builtins: target.builtins }).table
  wrapped =
    everywhere.filter(link => link.members.has("value")).map(link => label_of(link.source.origin))
  lines = read_model(definitions) + read_builtins(target)

  // When a recursive alias's shape loses a parameter, so may the alias, and then another shape.
  var first = Namer { labels: labels_in(everywhere), aliases: [] }
  loop {
    for line in lines { first.add(line) }
    aliases = first.lines.filter(line => not is_shape(line) and not wrapped.has(line.name))
    if aliases == first.aliases { break }
    first = Namer { labels: first.labels, aliases }
  }

  var namer = Namer { labels: labels_in(table), aliases: first.aliases }
  for line in first.lines { namer.add(line) }

  var sources = Map<Text, Tree>()
  for line in namer.lines {
    is_declared_as_shape = text.sources.any((_, source) => source.label == line.name)
    if is_shape(line) or is_declared_as_shape or wrapped.has(line.name) {
      sources[line.name] = Tree { label: line.name }
    }
  }

  Side { lines: namer.lines, sources }
}

fn labels_in(table: [Link]) -> Set<Text> {
  Set.of(table.flat_map(link => source_tree(link.source).subtrees()).map(tree => tree.label))
}

// Gives a line of its own to each inline shape whose place is among `labels`. It takes the
// parameters that are left in it once `aliases` are written out.
type Namer { labels: Set<Text>, aliases: List<Line>, lines: List<Line> = [] }

fn Namer.add(edit self, line: Line) {
  body = line.body else panic("it's defined")
  var seen = 0
  inner = if body.is_shape() {
    @in_members(body, line.name, line.parameters)
  } else {
    @in_type(body, "{line.name}.item", edit seen, line.parameters)
  }

  @lines.push(Line { ..line, body: inner })
}

fn Namer.in_members(edit self, shape: Tree, owner: Str, parameters: [Text]) -> Tree {
  var members = copy shape.parts
  for at, name in shape.member_names() {
    var seen = 0
    members[at].parts[0] =
      @in_type(shape.parts[at].parts[0], "{owner}.{name}", edit seen, parameters)
  }

  Tree { label: shape.label, parts: members }
}

fn Namer.in_type(edit self, tree: Tree, place: Str, edit seen: Int, parameters: [Text]) -> Tree {
  if not tree.is_shape() {
    return Tree {
      label: tree.label,
      parts: tree.parts.map(part => @in_type(part, place, edit seen, parameters)),
    }
  }

  seen += 1
  name = "{place}#{seen}"
  body = @in_members(tree, name, parameters)
  if not @labels.has(name) { return body }
  mentioned = parameters.filter(label => @is_left_in(body, label))
  @lines.push(Line { name, parameters: mentioned, body })
  Tree { label: name, parts: mentioned.map(label => Tree { label }) }
}

// An alias may be met again inside itself, until it's known that this is in an ignored argument.
fn Namer.is_left_in(self, tree: Tree, parameter: Str, entered: [Text] = []) -> Bool {
  line = @aliases.first_where(each => each.name == tree.label and not entered.has(each.name))
    else return tree.label == parameter
      or tree.parts.any(part => @is_left_in(part, parameter, entered))

  body = line.body else panic("it's defined")
  for at, part in tree.parts {
    if @is_left_in(part, parameter, entered)
        and @is_left_in(body, line.parameters[at], entered + [line.name]) {
      return true
    }
  }

  false
}

fn is_shape(line: Line) -> Bool { line.body is some(body) and body.is_shape() }

pub fn source_tree(source: Source) -> Tree {
  Tree { label: label_of(source.origin), parts: source.arguments.map(source_tree) }
}

fn label_of(origin: Origin) -> Text {
  match origin {
    :definition(name) => name
    :builtin(name) => "@{name}"
    :inline(owner, member, number) => "{label_of(owner)}.{member}#{number}"
  }
}
