// An inline shape is known by its place in the model. It carries that with it, since it may be
// named, or written out in another declaration.

import ../links { Origin }
import ./pattern
import ./terms { Declaration, Shape, Term }

pub fn assign_places(edit declarations: List<Declaration>) {
  for edit declaration in declarations {
    if declaration.body.head is :shape(shape) {
      place_members(edit declaration.body.parts, shape.members, declaration.origin)
    } else {
      var shapes_seen = 0
      place_shapes(edit declaration.body, declaration.origin, "item", edit shapes_seen)
    }
  }
}

fn place_members(edit parts: [Term], members: [Text], owner: Origin) {
  for at, edit part in parts {
    var shapes_seen = 0

    // allow(may-not-terminate): each call is on a part of the term.
    place_shapes(edit part, owner, members[at], edit shapes_seen)
  }
}

fn place_shapes(edit term: Term, owner: Origin, member: Str, edit shapes_seen: Int) {
  if edit term.head is :shape(shape) {
    shapes_seen += 1
    place = Origin.inline(copy owner, member, shapes_seen)
    place_members(edit term.parts, shape.members, place)
    shape.place = Frozen.of(place)
  } else {
    for edit part in term.parts { place_shapes(edit part, owner, member, edit shapes_seen) }
  }
}

// Each record and variant that's written for these declarations, whether it's named or nested.
pub fn shapes_by_place(declarations: [Declaration]) -> Map<Origin, Shape> {
  var shapes = Map<Origin, Shape>()
  for declaration in declarations {
    if declaration.body.head is :shape(shape) { shapes[declaration.origin] = shape }
    add_inline_shapes(edit shapes, declaration.body)
  }

  shapes
}

fn add_inline_shapes(edit shapes: Map<Origin, Shape>, term: Term) {
  if term.head is :shape(shape) and shape.place is some(place) { shapes[place.value] = shape }
  for at, part in term.parts {
    if term.head is :native(native) and not pattern.writes(native.pattern, at) { continue }
    add_inline_shapes(edit shapes, part)
  }
}
