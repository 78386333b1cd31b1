// Writes declarations in the target's syntax, with the names that were chosen for them.

import ../links { Link, Origin, Source }
import ../target { Heading, Target, WrittenCase, WrittenField }
import ./naming/names { Names }
import ./ordering { Step }
import ./parameters { Parameter, used_parameters }
import ./pattern
import ./rules { can_be_written, defines_each_once, is_defined }
import ./terms { Declaration, Shape, Term }

pub type Printer { pub readonly target: Target, pub readonly names: Names, used: Set<Parameter> }
  claim every name in @names.types { not @target.type_naming.reserved.has(name) }

// Where a type is written. `qualified` has the names that need their module's before them, by id.
pub data Site { parameters: [Text], qualified: read Map<Int, Text> }

pub fn Printer.new(declarations: [Declaration], take target: Target) -> Printer {
  claim identical(result.target, target) and result.names.types.size == declarations.size

  names = Names.choose(declarations, target)
  Printer { target, names, used: used_parameters(declarations) }
}

pub fn Printer.text(self, steps: [Step], declarations: [Declaration]) -> Text {
  // This is here so that the rules hold of what's written, whatever passes come before.
  proved require can_be_written(steps, declarations, @target)

  @headed_text([@target.preamble], steps, declarations, qualified: Map())
}

// Writes the steps below the headers, of which empty ones are left out.
pub fn Printer.headed_text(
  self,
  headers: [Text],
  steps: [Step],
  declarations: [Declaration],
  qualified: Map<Int, Text>,
) -> Text {
  var blocks = headers.filter(header => not header.is_empty()), forward_declared = Set<Int>()
  for step in steps {
    if step.is_forward {
      blocks.push(@forward_declaration(step.id, declarations[step.id]))
      forward_declared.add(step.id)
    } else {
      was_forward_declared = forward_declared.has(step.id)
      blocks.push(@definition(step.id, declarations[step.id], was_forward_declared, qualified))
    }
  }

  blocks.map(block => "{block}\n").join("\n")
}

fn Printer.forward_declaration(self, id: Int, declaration: Declaration) -> Text {
  write = declaration.forward_syntax(@target) else panic("otherwise its definition comes first")
  write(@heading(id, declaration))
}

fn Printer.definition(
  self,
  id: Int,
  declaration: Declaration,
  was_forward_declared: Bool,
  qualified: Map<Int, Text>,
) -> Text {
  heading = Heading { ..@heading(id, declaration), was_forward_declared }
  site = Site { parameters: heading.parameters, qualified }
  body = declaration.body
  :shape(shape) = body.head else {
    declare = @target.aliases else panic("without aliases, each one was written out")
    return declare(heading, @spell(body, site))
  }

  names = @names.members(shape, declaration.origin, @target)
  match shape.kind {
    :record => @target.records.declare(heading, @fields(names, body.parts, site))
    :variant => @target.variants.declare(heading, @cases(names, body.parts, site))
  }
}

pub fn Printer.table(self, steps: [Step], declarations: [Declaration]) -> List<Link> {
  proved require defines_each_once(steps, declarations.size)
  claim every at, row in result {
    not @target.type_naming.reserved.has(row.name)
      and every earlier in result[..at] { earlier.name != row.name }
  }

  // Each declaration has a row, with the name that it's spelled by.
  claim every id, declaration in declarations {
    any row in result { @is_row_for(row, id, declaration) }
  }

  var rows = List<Link>()
  for at, step in steps {
    invariant every row in rows {
      any id in 0..@names.types.size {
        is_defined(id, steps, at) and row.name == @names.types.key_at(id)
      }
    }

    invariant every id, declaration in declarations {
      if is_defined(id, steps, at) {
        any row in rows { @is_row_for(row, id, declaration) }
      }
    }

    if not step.is_forward { rows.push(@link(step.id, declarations[step.id])) }
  }

  rows
}

spec fn Printer.is_row_for(self, row: Link, id: Int, declaration: Declaration) -> Bool {
  0 <= id < @names.types.size
    and row.name == @names.types.key_at(id)
    and row.source.origin == declaration.origin
    and row.source.arguments == declaration.arguments
}

fn Printer.link(self, id: Int, declaration: Declaration) -> Link {
  claim @is_row_for(result, id, declaration)

  members = if declaration.body.head is :shape(shape) {
    @members(shape, declaration.origin)
  } else {
    Map<Text, Text>()
  }

  source = Source { origin: declaration.origin, arguments: declaration.arguments }
  Link { source, name: @names.types.key_at(id), members }
}

// The emitted name of each field or case, by its name in the model.
pub fn Printer.members(self, shape: Shape, place: Origin) -> Map<Text, Text> {
  var members = Map<Text, Text>()
  for at, name in @names.members(shape, place, @target) { members[shape.members[at]] = name }
  members
}

fn Printer.heading(self, id: Int, declaration: Declaration) -> Heading {
  parameters = @names.parameters(declaration, @target)
  var unused_parameters = List<Text>()
  for position, name in parameters {
    if not @used.has(Parameter { declaration: id, position }) { unused_parameters.push(name) }
  }

  Heading { name: @names.types.key_at(id), parameters, unused_parameters }
}

pub fn Printer.spell(self, term: Term, site: Site) -> Text {
  match term.head {
    :declared(id) if term.parts.is_empty() => @name_at(site, id)
    :declared(id) => {
      apply = @target.generics else panic("without generics, each type was specialized")
      apply(@name_at(site, id), @spell_parts(term, site))
    }
    :native(native) => pattern.fill(native.pattern, @spell_parts(term, site))
    :shape(shape) => @nested(shape, term.parts, site)
    :pointer => {
      pointer = @target.pointer else panic("without pointers, a cycle was refused")
      pointer(@spell(term.parts[0], site))
    }
    :parameter(at) => site.parameters[at]
    :nothing => panic("only a case holds nothing")
  }
}

fn Printer.name_at(self, site: Site, id: Int) -> Text {
  site.qualified.get(id) else @names.types.key_at(id)
}

fn Printer.spell_parts(self, term: Term, site: Site) -> List<Text> {
  term.parts.map(part => @spell(part, site))
}

fn Printer.nested(self, shape: Shape, parts: [Term], site: Site) -> Text {
  place = shape.place else panic("only an inline shape is nested")
  names = @names.members(shape, place.value, @target)
  match shape.kind {
    :record if @target.records.nest is some(nest) => nest(@fields(names, parts, site))
    :variant if @target.variants.nest is some(nest) => nest(@cases(names, parts, site))
    else => panic("a shape that can't be nested was given a declaration")
  }
}

fn Printer.fields(self, names: [Text], parts: [Term], site: Site) -> List<WrittenField> {
  List.filled_by(parts.size, at => WrittenField { name: names[at], holds: @spell(parts[at], site) })
}

fn Printer.cases(self, names: [Text], parts: [Term], site: Site) -> List<WrittenCase> {
  List.filled_by(parts.size, at => WrittenCase {
    name: names[at],
    holds: if parts[at].head is :nothing { none } else { @spell(parts[at], site) },
  })
}
