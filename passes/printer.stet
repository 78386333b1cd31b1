// Chooses each declaration's name, and writes it in the target's syntax.

import ../links { Link, Origin, Source }
import ../target { Heading, Target, WrittenCase, WrittenField }
import ./identifiers
import ./ordering { Step }
import ./parameters { Parameter, used_parameters }
import ./pattern
import ./terms { Declaration, Shape, Term }

// A name's position in `names` is its declaration's id.
pub type Printer { target: Target, names: Set<Text>, used: Set<Parameter> }

pub fn Printer.new(declarations: [Declaration], take target: Target) -> Printer {
  wanted = declarations.map(declaration => wanted_name(declaration.origin, declaration.arguments))
  names = Set.of(identifiers.assign(wanted, target.type_naming))
  Printer { target, names, used: used_parameters(declarations) }
}

fn wanted_name(origin: Origin, arguments: [Source]) -> Text {
  if arguments.is_empty() { return base_name(origin) }
  names = arguments.map(argument => wanted_name(argument.origin, argument.arguments))
  "{base_name(origin)}_of_{names.join("_and_")}"
}

fn base_name(origin: Origin) -> Text {
  match origin {
    :definition(name) | :builtin(name) => name
    :inline(owner, member, _) => "{base_name(owner)}_{member}"
  }
}

pub fn Printer.text(self, steps: [Step], declarations: [Declaration]) -> Text {
  var blocks = List<Text>(), forward_declared = Set<Int>()
  if not @target.preamble.is_empty() { blocks.push(@target.preamble) }
  for step in steps {
    if step.is_forward {
      blocks.push(@forward_declaration(step.id, declarations[step.id]))
      forward_declared.add(step.id)
    } else {
      blocks.push(@definition(step.id, declarations[step.id], forward_declared.has(step.id)))
    }
  }

  blocks.map(block => "{block}\n").join("\n")
}

fn Printer.forward_declaration(self, id: Int, declaration: Declaration) -> Text {
  write = declaration.forward_syntax(@target) else panic("otherwise its definition comes first")
  write(@heading(id, declaration))
}

fn Printer.definition(self, id: Int, declaration: Declaration, was_forward_declared: Bool) -> Text {
  heading = Heading { ..@heading(id, declaration), was_forward_declared }
  body = declaration.body
  :shape(shape) = body.head else {
    declare = @target.aliases else panic("without aliases, each one was written out")
    return declare(heading, @spell(body, heading.parameters))
  }

  match shape.kind {
    :record => @target.records.declare(heading, @fields(shape, body.parts, heading.parameters))
    :variant => @target.variants.declare(heading, @cases(shape, body.parts, heading.parameters))
  }
}

pub fn Printer.link(self, id: Int, declaration: Declaration) -> Link {
  var members = Map<Text, Text>()
  if declaration.body.head is :shape(shape) {
    for at, name in @member_names(shape) { members[shape.members[at]] = name }
  }

  source = Source { origin: declaration.origin, arguments: declaration.arguments }
  Link { source, name: @names.key_at(id), members }
}

fn Printer.heading(self, id: Int, declaration: Declaration) -> Heading {
  parameters = identifiers.assign(declaration.parameters, @target.type_naming, outer: @names)
  var unused_parameters = List<Text>()
  for position, name in parameters {
    if not @used.has(Parameter { declaration: id, position }) { unused_parameters.push(name) }
  }

  Heading { name: @names.key_at(id), parameters, unused_parameters }
}

pub fn Printer.spell(self, term: Term, parameters: [Text]) -> Text {
  match term.head {
    :declared(id) if term.parts.is_empty() => @names.key_at(id)
    :declared(id) => {
      apply = @target.generics else panic("without generics, each type was specialized")
      apply(@names.key_at(id), @spell_parts(term, parameters))
    }
    :native(native) => pattern.fill(native.pattern, @spell_parts(term, parameters))
    :shape(shape) => @nested(shape, term.parts, parameters)
    :pointer => {
      pointer = @target.pointer else panic("without pointers, a cycle was refused")
      pointer(@spell(term.parts[0], parameters))
    }
    :parameter(at) => parameters[at]
    :nothing => panic("only a case holds nothing")
  }
}

fn Printer.spell_parts(self, term: Term, parameters: [Text]) -> List<Text> {
  term.parts.map(part => @spell(part, parameters))
}

fn Printer.nested(self, shape: Shape, parts: [Term], parameters: [Text]) -> Text {
  match shape.kind {
    :record if @target.records.nest is some(nest) => nest(@fields(shape, parts, parameters))
    :variant if @target.variants.nest is some(nest) => nest(@cases(shape, parts, parameters))
    else => panic("a shape that can't be nested was given a declaration")
  }
}

fn Printer.fields(self, shape: Shape, parts: [Term], parameters: [Text]) -> List<WrittenField> {
  names = @member_names(shape)
  List.filled_by(parts.size, at => WrittenField {
    name: names[at],
    holds: @spell(parts[at], parameters),
  })
}

fn Printer.cases(self, shape: Shape, parts: [Term], parameters: [Text]) -> List<WrittenCase> {
  names = @member_names(shape)
  List.filled_by(parts.size, at => WrittenCase {
    name: names[at],
    holds: if parts[at].head is :nothing { none } else { @spell(parts[at], parameters) },
  })
}

fn Printer.member_names(self, shape: Shape) -> List<Text> {
  match shape.kind {
    :record => identifiers.assign(shape.members, @target.records.member_naming)
    :variant => identifiers.assign(shape.members, @target.variants.member_naming)
  }
}
