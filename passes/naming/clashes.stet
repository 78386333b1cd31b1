// Keeps the names of types, parameters and members apart, in a target where they can meet.

import ../../links { Origin }
import ../../target { Naming, Tags, Target }
import ../pattern
import ../terms { Declaration, Shape, ShapeKind }
import ./identifiers

fn member_naming(kind: ShapeKind, target: Target) -> read Naming {
  match kind {
    :record => target.records.member_naming
    :variant => target.variants.member_naming
  }
}

// The names that a variant is written with, but that would mean something else inside it. `names`
// has each declaration's.
pub fn hidden_by_variants(declarations: [Declaration], names: [Text], target: Target) -> Set<Text> {
  var hidden = Set<Text>()
  own = own_names_of_variants(target)
  if own.is_empty() { return hidden }
  for id, declaration in declarations {
    if not is_variant(declaration) { continue }
    if target.scoping.variant_types.has(names[id]) { hidden.add(names[id]) }
    for other in declaration.body.mentions() {
      if own.has(names[other]) { hidden.add(names[other]) }
    }
  }

  hidden
}

// `taken` has the names of the types and the builtins.
pub fn parameter_names(declaration: Declaration, taken: Set<Text>, target: Target) -> List<Text> {
  hidden = if is_variant(declaration) { own_names_of_variants(target) } else { Set<Text>() }
  identifiers.assign(declaration.parameters, target.type_naming, taken, hidden)
}

fn own_names_of_variants(target: Target) -> Set<Text> {
  Set.of(target.scoping.variant_types + target.scoping.variant_fields)
}

fn is_variant(declaration: Declaration) -> Bool {
  declaration.body.head is :shape(Shape { kind: :variant, .. })
}

// The names that one shape's members can't have. They get a number for one that's taken, and an
// underscore for one that's reserved.
pub data Avoided { taken: Set<Text> = Set(), reserved: Set<Text> = Set() }

pub fn Avoided.member_names(self, shape: Shape, target: Target) -> List<Text> {
  identifiers.assign(shape.members, member_naming(shape.kind, target), @taken, @reserved)
}

// A generic type's specializations share an origin, so their members all get the same names.
pub fn avoided_by_members(
  declarations: [Declaration],
  types: Set<Text>,
  taken: Set<Text>,
  target: Target,
) -> Map<Origin, Avoided> {
  var avoided = Map<Origin, Avoided>()
  if target.scoping.members_hide_types {
    for declaration in declarations {
      if declaration.is_alias() { continue }
      var used = parameter_names(declaration, taken, target)
      if not is_variant(declaration) {
        used += declaration.body.mentions().map(id => types.key_at(id))
      }

      if not used.is_empty() {
        avoided.get_or_insert(declaration.origin, Avoided {}).taken.extend(used)
      }
    }
  }

  if target.scoping.tags is some(tags) {
    var registry = TagRegistry { declarations, types, taken, target, tags }
    registry.keep_tags_apart(edit avoided)
  }

  avoided
}

type TagRegistry {
  declarations: [Declaration],
  types: read Set<Text>,
  taken: read Set<Text>,
  target: read Target,
  tags: read Tags,
  // The id of the first variant to want each tag.
  owners: Map<Text, Int> = Map(),
}

fn TagRegistry.keep_tags_apart(edit self, edit avoided: Map<Origin, Avoided>) {
  // The usual tags are given out first, so that a numbered one doesn't take any of them.
  var variants = Map<Origin, List<Int>>()
  for id, declaration in @declarations {
    if declaration.body.head is :shape(shape) and shape.kind == :variant {
      variants.get_or_insert(declaration.origin, []).push(id)
      for name in identifiers.assign(shape.members, @target.variants.member_naming) {
        _ = @acquire(@tag(id, name), id)
      }
    }
  }

  for origin, ids in variants {
    edit of_cases = avoided.get_or_insert(origin, Avoided {})
    while @avoid_clashes(ids, edit of_cases) {}
  }
}

// Names the cases that these variants share, and avoids each name that won't do. Returns whether
// there were any.
fn TagRegistry.avoid_clashes(edit self, ids: [Int], edit avoided: Avoided) -> Bool {
  body = @declarations[ids[0]].body
  :shape(shape) = body.head else panic("it's a variant")
  var has_clash = false
  for at, name in avoided.member_names(shape, @target) {
    is_reserved_payload = body.parts[at].head is not :nothing and @tags.reserved_payloads.has(name)
    if is_reserved_payload or ids.any(id => @target.type_naming.reserved.has(@tag(id, name))) {
      avoided.reserved.add(name)
      has_clash = true
    } else if not ids.all(id => @acquire(@tag(id, name), id)) {
      avoided.taken.add(name)
      has_clash = true
    }
  }

  has_clash
}

fn TagRegistry.tag(self, id: Int, case: Str) -> Text {
  pattern.fill(@tags.pattern, [@types.key_at(id), case])
}

// Gives a tag to a variant, and returns false if something else has that name.
fn TagRegistry.acquire(edit self, tag: Str, id: Int) -> Bool {
  not @taken.has(tag) and @owners.get_or_insert(tag, id) == id
}
