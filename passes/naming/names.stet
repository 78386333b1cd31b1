// Chooses the names of the emitted types, and of their parameters, members and modules.

import ../../links { Origin, Source }
import ../../target { Builtin, Casing, Modules, Target }
import ../pattern
import ../terms { Declaration, Shape }
import ./casing { joined }
import ./clashes { Avoided, avoided_by_members, hidden_by_variants, parameter_names }
import ./identifiers

pub type Names {
  // A name's position here is its declaration's id.
  pub readonly types: Set<Text>,
  // The names of the types and the builtins, none of which another name may hide.
  taken: Set<Text>,
  avoided: Map<Origin, Avoided>,
}

pub fn Names.choose(declarations: [Declaration], target: Target) -> Names {
  claim result.types.size == declarations.size
  claim every name in result.types { not target.type_naming.reserved.has(name) }

  var builtins = builtin_names(target.builtins)
  if target.optional_wrapper is some(wrapper) { builtins.extend(pattern.names(wrapper)) }
  types = Set.of(type_names(declarations, target, taken: builtins))
  taken = types.union(builtins)
  avoided = avoided_by_members(declarations, types, taken, target)
  Names { types, taken, avoided }
}

// The names that native builtins are spelled with, and that a declaration could hide.
pub fn builtin_names(builtins: Map<Text, Builtin>) -> Set<Text> {
  var names = Set<Text>()
  for _, builtin in builtins {
    if builtin is :native(spelling, _) { names.extend(pattern.names(spelling)) }
  }

  names
}

fn type_names(declarations: [Declaration], target: Target, taken: Set<Text>) -> List<Text> {
  claim result.size == declarations.size
  claim every at, name in result {
    not target.type_naming.reserved.has(name) and not result[..at].has(name)
  }

  naming = target.type_naming
  wanted = declarations.map(each => wanted_name(each, naming.casing))
  names = identifiers.make_distinct(wanted, naming, taken)
  hidden = hidden_by_variants(declarations, names, target)
  if hidden.is_empty() { return names }
  identifiers.make_distinct(wanted, naming, taken, also_reserved: hidden)
}

fn wanted_name(declaration: Declaration, casing: Casing) -> Text {
  var parts = List<Text>()
  add_name_parts(edit parts, declaration.origin, declaration.arguments)
  joined(parts, casing)
}

// Adds the names that a type's name is made of, such as Page, of and User.
fn add_name_parts(edit parts: List<Text>, origin: Origin, arguments: [Source]) {
  add_path(edit parts, origin)
  for at, argument in arguments {
    parts.push(if at == 0 { "of" } else { "and" })
    add_name_parts(edit parts, argument.origin, argument.arguments)
  }
}

fn add_path(edit parts: List<Text>, origin: Origin) {
  match origin {
    :definition(name) | :builtin(name) => parts.push(name)
    :inline(owner, member, _) => {
      add_path(edit parts, owner)
      parts.push(member)
    }
  }
}

pub fn Names.parameters(self, declaration: Declaration, target: Target) -> List<Text> {
  parameter_names(declaration, @taken, target)
}

pub fn Names.members(self, shape: Shape, place: Origin, target: Target) -> List<Text> {
  spec naming = if shape.kind == :record {
    target.records.member_naming
  } else {
    target.variants.member_naming
  }

  claim result.size == shape.members.size
  claim every at, name in result { not naming.reserved.has(name) and not result[..at].has(name) }

  if @avoided.get(place) is some(avoided) { return avoided.member_names(shape, target) }
  Avoided {}.member_names(shape, target)
}

// The name of every type, parameter and builtin.
pub fn Names.in_types(self, declarations: [Declaration], target: Target) -> Set<Text> {
  var names = copy @taken
  for declaration in declarations { names.extend(@parameters(declaration, target)) }
  names
}

pub fn module_names(wanted: [Text], syntax: Modules, taken: Set<Text>) -> List<Text> {
  claim result.size == wanted.size
  claim every at, name in result {
    not syntax.naming.reserved.has(name) and not taken.has(name) and not result[..at].has(name)
  }

  names = identifiers.assign(wanted, syntax.naming, taken)

  // At most one name has the index's path, so one more try is enough.
  as_index = names.filter(name => syntax.index?.path == pattern.fill(syntax.path, [name]))
  if as_index.is_empty() { return names }
  identifiers.assign(wanted, syntax.naming, taken, also_reserved: Set.of(as_index))
}
