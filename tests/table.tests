// Checks the table for random models and targets: each row's declaration has to be its source's
// body, once every name in it is looked up in the table.

import ../links { Origin, Source }
import ../model { Definition, Type, builtin, int64, named }
import ../target { Target }
import ../typedecl { Link, Rendering, render }
import ./generators/random_generic_aliases { random_generic_aliases }
import ./generators/random_model { random_model }
import ./generators/random_target { markers, random_target }
import ./support/plain { plain }
import ./support/reader {
  Line, Tree, is_recursive_alias, read_builtins, read_model, read_text, read_type, stem, tree_of,
  unfold,
}

// The model or the text. `sources` has the model type for each name that isn't an alias.
data Side { lines: List<Line>, sources: Map<Text, Tree> }

test "each row's declaration holds what its source does" {
  set_time_limit(120s)
  var specializations = 0, second_shapes = 0, builtins = 0, renamed_members = 0
  for seed in 0..13_000 {
    definitions = if seed < 10_000 { random_model(seed) } else { random_generic_aliases(seed) }
    target = random_target(seed)
    rendering = render(definitions, target) catch _ { continue }  // refusals.tests judges these.
    text = text_side(rendering)
    model = model_side(definitions, target, rendering.table, text)
    for link in rendering.table {
      check_row(link, model, text)
      if not link.source.arguments.is_empty() and type_of(link.source) is some(written) {
        expect rendering.spelling_of(written) == link.name
      }
    }

    for definition in definitions { check_definition(definition, target, rendering, model, text) }

    specializations += rendering.table.count(link => not link.source.arguments.is_empty())
    second_shapes += rendering.table.count(link => link.source.origin is :inline(_, _, 2))
    builtins += rendering.table.count(link => link.source.origin is :builtin(_))
    renamed_members += rendering.table.count(
      link => link.members.any((old_name, name) => name != old_name)
    )
  }

  expect [specializations, second_shapes, builtins, renamed_members].all(n => n > 50)
}

fn check_row(link: Link, model: Side, text: Side) {
  line = text.lines.first_where(each => each.name == link.name) else panic("it isn't in the text")
  arguments = markers[..line.parameters.size].map(tree_of)
  got = unfold(Tree { label: link.name, parts: arguments }, text.lines) else panic("it's defined")

  // If a source's arguments had another spelling, one specialization could have two rows.
  source = source_tree(link.source)
  expect source.parts.map(part => model.meaning(part)) == source.parts

  var wanted = unfold(Tree { label: source.label, parts: source.parts + arguments }, model.lines)
    else panic("it isn't in the model")
  if link.members.has("value") {
    expect is_recursive_alias(source.label, model.lines)
    wanted = Tree { label: "(", parts: [Tree { label: "value:", parts: [wanted] }] }
  }

  expect text.meaning(got) == model.meaning(wanted)
  if got.is_shape() {
    expect link.members.keys() == model.outermost(wanted).member_names()
    expect link.members.values() == got.member_names()
  } else {
    expect link.members.is_empty()
  }
}

// A definition has a row unless NOTES.md says otherwise, and its spelling leads to the same type.
fn check_definition(
  definition: Definition,
  target: Target,
  rendering: Rendering,
  model: Side,
  text: Side,
) {
  has_row =
    rendering.table.any(link => link.source == Source { origin: :definition(definition.name) })
  if target.generics is none and not definition.parameters.is_empty() {
    expect not has_row
    for argument in [int64, markers[0]] {
      written = named(definition.name, definition.parameters.map(_ => copy argument))
      check_specialized_spelling(written, rendering, model, text)
    }

    return
  }

  arguments = markers[..definition.parameters.size]
  written = named(definition.name, arguments)
  meaning = model.meaning(tree_of(written))
  spelling = rendering.spelling_of(written) else panic("it has no spelling")
  expect text.meaning(read_type(spelling)) == meaning

  is_projection =
    arguments.map(tree_of).any(marker => meaning == marker or not meaning.subtrees().has(marker))
  expect has_row
    == (model.sources.has(definition.name) or (target.aliases is not none and not is_projection))
}

// However a type is written, it has a spelling exactly when the declarations can express it.
fn check_specialized_spelling(written: Type, rendering: Rendering, model: Side, text: Side) {
  meaning = model.meaning(tree_of(written))
  if rendering.spelling_of(written) is some(spelling) {
    expect text.meaning(read_type(spelling)) == meaning
  } else {
    expect not can_express(meaning, model, text)
  }
}

fn can_express(meaning: Tree, model: Side, text: Side) -> Bool {
  is_native = meaning.label.starts_with("@") and not model.sources.has(meaning.label)
  if is_native {
    return meaning.parts.all(part => can_express(part, model, text))
  }

  text.sources.any((_, source) => source == meaning)
}

// Looks through aliases and pointers at the top of a type.
fn Side.outermost(self, tree: Tree) -> Tree {
  if tree.label == "*" { return @outermost(tree.parts[0]) }
  if @sources.has(tree.label) { return tree }
  @outermost(unfold(tree, @lines) else return tree)
}

// A type in the model's terms, with no aliases or pointers. Records and variants that have names
// aren't unfolded, so two that look alike are still told apart.
fn Side.meaning(self, written: Tree) -> Tree {
  tree = @outermost(written)
  parts = tree.parts.map(part => @meaning(part))
  if @sources.get(tree.label) is some(source) {
    return Tree { label: source.label, parts: source.parts + parts }
  }

  Tree { label: if tree.label.ends_with(":") { stem(tree.label) } else { tree.label }, parts }
}

fn text_side(rendering: Rendering) -> Side {
  lines = read_text(rendering.text).filter(line => line.body is not none)
  var sources = Map<Text, Tree>()
  for at, link in rendering.table {
    if is_shape(lines[at]) { sources[link.name] = source_tree(link.source) }
  }

  Side { lines, sources }
}

// Only a rendering says which inline shapes were named, and which aliases became records. One for
// a target with every ability has those that every target needs, even if this one doesn't use them.
fn model_side(definitions: [Definition], target: Target, table: [Link], text: Side) -> Side {
  everywhere = render(definitions, Target { ..plain(), builtins: target.builtins }).table
  wrapped =
    everywhere.filter(link => link.members.has("value")).map(link => label_of(link.source.origin))
  lines = read_model(definitions) + read_builtins(target)

  // When a recursive alias's shape loses a parameter, so may the alias, and then another shape.
  var first = Namer { labels: labels_in(everywhere), aliases: [] }
  loop {
    for line in lines { first.add(line) }
    aliases = first.lines.filter(line => not is_shape(line) and not wrapped.has(line.name))
    if aliases == first.aliases { break }
    first = Namer { labels: first.labels, aliases }
  }

  var namer = Namer { labels: labels_in(table), aliases: first.aliases }
  for line in first.lines { namer.add(line) }

  var sources = Map<Text, Tree>()
  for line in namer.lines {
    is_declared_as_shape = text.sources.any((_, source) => source.label == line.name)
    if is_shape(line) or is_declared_as_shape or wrapped.has(line.name) {
      sources[line.name] = Tree { label: line.name }
    }
  }

  Side { lines: namer.lines, sources }
}

fn labels_in(table: [Link]) -> Set<Text> {
  Set.of(table.flat_map(link => source_tree(link.source).subtrees()).map(tree => tree.label))
}

// Gives a line of its own to each inline shape whose place is among `labels`. It takes the
// parameters that are left in it once `aliases` are written out.
type Namer { labels: Set<Text>, aliases: List<Line>, lines: List<Line> = [] }

fn Namer.add(edit self, line: Line) {
  body = line.body else panic("it's defined")
  var seen = 0
  inner = if body.is_shape() {
    @in_members(body, line.name, line.parameters)
  } else {
    @in_type(body, "{line.name}.item", edit seen, line.parameters)
  }

  @lines.push(Line { ..line, body: inner })
}

fn Namer.in_members(edit self, shape: Tree, owner: Str, parameters: [Text]) -> Tree {
  var members = copy shape.parts
  for at, name in shape.member_names() {
    var seen = 0
    members[at].parts[0] =
      @in_type(shape.parts[at].parts[0], "{owner}.{name}", edit seen, parameters)
  }

  Tree { label: shape.label, parts: members }
}

fn Namer.in_type(edit self, tree: Tree, place: Str, edit seen: Int, parameters: [Text]) -> Tree {
  if not tree.is_shape() {
    return Tree {
      label: tree.label,
      parts: tree.parts.map(part => @in_type(part, place, edit seen, parameters)),
    }
  }

  seen += 1
  name = "{place}#{seen}"
  body = @in_members(tree, name, parameters)
  if not @labels.has(name) { return body }
  mentioned = parameters.filter(label => @is_left_in(body, label))
  @lines.push(Line { name, parameters: mentioned, body })
  Tree { label: name, parts: mentioned.map(label => Tree { label }) }
}

// An alias may be met again inside itself, until it's known that this is in an ignored argument.
fn Namer.is_left_in(self, tree: Tree, parameter: Str, entered: [Text] = []) -> Bool {
  line = @aliases.first_where(each => each.name == tree.label and not entered.has(each.name))
    else return tree.label == parameter
      or tree.parts.any(part => @is_left_in(part, parameter, entered))

  body = line.body else panic("it's defined")
  for at, part in tree.parts {
    if @is_left_in(part, parameter, entered)
        and @is_left_in(body, line.parameters[at], entered + [line.name]) {
      return true
    }
  }

  false
}

fn is_shape(line: Line) -> Bool { line.body is some(body) and body.is_shape() }

fn source_tree(source: Source) -> Tree {
  Tree { label: label_of(source.origin), parts: source.arguments.map(source_tree) }
}

fn label_of(origin: Origin) -> Text {
  match origin {
    :definition(name) => name
    :builtin(name) => "@{name}"
    :inline(owner, member, number) => "{label_of(owner)}.{member}#{number}"
  }
}

// Returns none if there's an inline shape in it, since that can't be written by name.
fn type_of(source: Source) -> Type? {
  var arguments = List<Type>()
  for argument in source.arguments { arguments.push(try type_of(argument)) }
  match source.origin {
    :definition(name) => named(name, arguments)
    :builtin(name) => builtin(name, arguments)
    :inline(_, _, _) => none
  }
}
