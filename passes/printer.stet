// Chooses each declaration's name, and writes it in the target's syntax.

import ../links { Link, Origin, Source }
import ../target { Heading, Target, WrittenCase, WrittenField }
import ./naming/casing { joined }
import ./naming/identifiers
import ./ordering { Step }
import ./parameters { Parameter, used_parameters }
import ./pattern
import ./rules { can_be_written, defines_each_once, is_defined }
import ./naming/clashes { Avoided, avoided_by_members, hidden_by_variants, parameter_names }
import ./terms { Declaration, Shape, Term }

// A name's position in `names` is its declaration's id.
pub type Printer {
  pub readonly target: Target,
  pub readonly names: Set<Text>,
  // These are `names` and the builtins' names, none of which a parameter may hide.
  in_scope: Set<Text>,
  avoided: Map<Origin, Avoided>,
  used: Set<Parameter>,
}
  claim every name in @names { not @target.type_naming.reserved.has(name) }

// Where a type is written. `qualified` has the names that need their module's before them, by id.
pub data Site { parameters: [Text], qualified: read Map<Int, Text> }

pub fn Printer.new(declarations: [Declaration], take target: Target) -> Printer {
  claim identical(result.target, target) and result.names.size == declarations.size

  naming = target.type_naming
  wanted = declarations.map(each => joined(name_parts(each.origin, each.arguments), naming.casing))
  outer = builtin_names(target)
  var chosen = identifiers.make_distinct(wanted, naming, outer)
  hidden = hidden_by_variants(declarations, chosen, target)
  if not hidden.is_empty() {
    chosen = identifiers.make_distinct(wanted, naming, outer, hidden)
  }

  names = Set.of(chosen)
  in_scope = names.union(outer)
  avoided = avoided_by_members(declarations, names, in_scope, target)
  Printer { target, names, in_scope, avoided, used: used_parameters(declarations) }
}

fn builtin_names(target: Target) -> Set<Text> {
  var names = Set<Text>()
  for _, builtin in target.builtins {
    if builtin is :native(spelling, _) { names.extend(pattern.names(spelling)) }
  }

  if target.optional_wrapper is some(wrapper) { names.extend(pattern.names(wrapper)) }
  names
}

// The names that a type's name is made of, such as Page, of and User.
fn name_parts(origin: Origin, arguments: [Source] = []) -> List<Str> {
  var parts: List<Str> = match origin {
    :definition(name) | :builtin(name) => [name]
    :inline(owner, member, _) => name_parts(owner) + [member]
  }

  for at, argument in arguments {
    parts.push(if at == 0 { "of" } else { "and" })
    parts.append(name_parts(argument.origin, argument.arguments))
  }

  parts
}

pub fn Printer.text(self, steps: [Step], declarations: [Declaration]) -> Text {
  // This is here so that the rules hold of what's written, whatever passes come before.
  proved require can_be_written(steps, declarations, @target)

  @headed_text([@target.preamble], steps, declarations, qualified: Map())
}

// Writes the steps below the headers, of which empty ones are left out.
pub fn Printer.headed_text(
  self,
  headers: [Text],
  steps: [Step],
  declarations: [Declaration],
  qualified: Map<Int, Text>,
) -> Text {
  var blocks = headers.filter(header => not header.is_empty()), forward_declared = Set<Int>()
  for step in steps {
    if step.is_forward {
      blocks.push(@forward_declaration(step.id, declarations[step.id]))
      forward_declared.add(step.id)
    } else {
      was_forward_declared = forward_declared.has(step.id)
      blocks.push(@definition(step.id, declarations[step.id], was_forward_declared, qualified))
    }
  }

  blocks.map(block => "{block}\n").join("\n")
}

fn Printer.forward_declaration(self, id: Int, declaration: Declaration) -> Text {
  write = declaration.forward_syntax(@target) else panic("otherwise its definition comes first")
  write(@heading(id, declaration))
}

fn Printer.definition(
  self,
  id: Int,
  declaration: Declaration,
  was_forward_declared: Bool,
  qualified: Map<Int, Text>,
) -> Text {
  heading = Heading { ..@heading(id, declaration), was_forward_declared }
  site = Site { parameters: heading.parameters, qualified }
  body = declaration.body
  :shape(shape) = body.head else {
    declare = @target.aliases else panic("without aliases, each one was written out")
    return declare(heading, @spell(body, site))
  }

  names = @member_names(shape, declaration.origin)
  match shape.kind {
    :record => @target.records.declare(heading, @fields(names, body.parts, site))
    :variant => @target.variants.declare(heading, @cases(names, body.parts, site))
  }
}

pub fn Printer.table(self, steps: [Step], declarations: [Declaration]) -> List<Link> {
  proved require defines_each_once(steps, declarations.size)
  claim every at, row in result {
    not @target.type_naming.reserved.has(row.name)
      and every earlier in result[..at] { earlier.name != row.name }
  }

  // Each declaration has a row, with the name that it's spelled by.
  claim every id, declaration in declarations {
    any row in result { @is_row_for(row, id, declaration) }
  }

  var rows = List<Link>()
  for at, step in steps {
    invariant every row in rows {
      any id in 0..@names.size { is_defined(id, steps, at) and row.name == @names.key_at(id) }
    }

    invariant every id, declaration in declarations {
      if is_defined(id, steps, at) {
        any row in rows { @is_row_for(row, id, declaration) }
      }
    }

    if not step.is_forward { rows.push(@link(step.id, declarations[step.id])) }
  }

  rows
}

spec fn Printer.is_row_for(self, row: Link, id: Int, declaration: Declaration) -> Bool {
  0 <= id < @names.size
    and row.name == @names.key_at(id)
    and row.source.origin == declaration.origin
    and row.source.arguments == declaration.arguments
}

fn Printer.link(self, id: Int, declaration: Declaration) -> Link {
  claim @is_row_for(result, id, declaration)

  members = if declaration.body.head is :shape(shape) {
    @members(shape, declaration.origin)
  } else {
    Map<Text, Text>()
  }

  source = Source { origin: declaration.origin, arguments: declaration.arguments }
  Link { source, name: @names.key_at(id), members }
}

// The emitted name of each field or case, by its name in the model.
pub fn Printer.members(self, shape: Shape, place: Origin) -> Map<Text, Text> {
  var members = Map<Text, Text>()
  for at, name in @member_names(shape, place) { members[shape.members[at]] = name }
  members
}

fn Printer.heading(self, id: Int, declaration: Declaration) -> Heading {
  parameters = parameter_names(declaration, @in_scope, @target)
  var unused_parameters = List<Text>()
  for position, name in parameters {
    if not @used.has(Parameter { declaration: id, position }) { unused_parameters.push(name) }
  }

  Heading { name: @names.key_at(id), parameters, unused_parameters }
}

// The name of every type, parameter and builtin.
pub fn Printer.names_in_types(self, declarations: [Declaration]) -> Set<Text> {
  var names = copy @in_scope
  for declaration in declarations {
    names.extend(parameter_names(declaration, @in_scope, @target))
  }

  names
}

pub fn Printer.spell(self, term: Term, site: Site) -> Text {
  match term.head {
    :declared(id) if term.parts.is_empty() => @name_at(site, id)
    :declared(id) => {
      apply = @target.generics else panic("without generics, each type was specialized")
      apply(@name_at(site, id), @spell_parts(term, site))
    }
    :native(native) => pattern.fill(native.pattern, @spell_parts(term, site))
    :shape(shape) => @nested(shape, term.parts, site)
    :pointer => {
      pointer = @target.pointer else panic("without pointers, a cycle was refused")
      pointer(@spell(term.parts[0], site))
    }
    :parameter(at) => site.parameters[at]
    :nothing => panic("only a case holds nothing")
  }
}

fn Printer.name_at(self, site: Site, id: Int) -> Text {
  site.qualified.get(id) else @names.key_at(id)
}

fn Printer.spell_parts(self, term: Term, site: Site) -> List<Text> {
  term.parts.map(part => @spell(part, site))
}

fn Printer.nested(self, shape: Shape, parts: [Term], site: Site) -> Text {
  place = shape.place else panic("only an inline shape is nested")
  names = @member_names(shape, place.value)
  match shape.kind {
    :record if @target.records.nest is some(nest) => nest(@fields(names, parts, site))
    :variant if @target.variants.nest is some(nest) => nest(@cases(names, parts, site))
    else => panic("a shape that can't be nested was given a declaration")
  }
}

fn Printer.fields(self, names: [Text], parts: [Term], site: Site) -> List<WrittenField> {
  List.filled_by(parts.size, at => WrittenField { name: names[at], holds: @spell(parts[at], site) })
}

fn Printer.cases(self, names: [Text], parts: [Term], site: Site) -> List<WrittenCase> {
  List.filled_by(parts.size, at => WrittenCase {
    name: names[at],
    holds: if parts[at].head is :nothing { none } else { @spell(parts[at], site) },
  })
}

fn Printer.member_names(self, shape: Shape, place: Origin) -> List<Text> {
  spec naming = if shape.kind == :record {
    @target.records.member_naming
  } else {
    @target.variants.member_naming
  }

  claim result.size == shape.members.size
  claim every at, name in result { not naming.reserved.has(name) and not result[..at].has(name) }

  if @avoided.get(place) is some(avoided) { return avoided.member_names(shape, @target) }
  Avoided {}.member_names(shape, @target)
}
