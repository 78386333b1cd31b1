// The form of a model that the passes work on. A declaration's id is its position in their list.

import ../links { Origin, Source }
import ../refusal { Reason, Refusal }
import ../target { Heading, Storage, Target }

// `arguments` are those that it was specialized for.
pub data Declaration {
  origin: Origin,
  arguments: List<Source> = [],
  parameters: List<Text>,
  body: Term,
}

// Every type has the same form, so that a pass only has to mention the heads that it changes.
pub data Term { head: Head, parts: List<Term> = [] }

pub type Head =
  | declared(Int)   // The parts are the arguments of the declaration that has this id.
  | native(Native)  // The parts are its arguments.
  | shape(Shape)    // There's a part for each member.
  | pointer         // The one part is what it points to.
  | parameter(Int)
  | nothing  // This stands for a case's missing payload, or an argument that an alias ignores.

pub data Native { name: Text, pattern: Text, storage: Storage }

pub data Shape {
  kind: ShapeKind,
  members: List<Text>,
  // Whether each member is direct. It's empty if none is.
  marks: List<Bool> = [],
  // Only an inline shape has a place. That's as long as the shape is deep, so its copies share it.
  place: Frozen<Origin>? = none,
}

pub type ShapeKind = record | variant

pub fn Shape.mark(edit self, position: Int) {
  @marks.grow_to(@members.size, false)
  @marks[position] = true
}

pub fn Shape.is_direct(self, position: Int) -> Bool { @marks.get(position) is some(true) }

// Whether the part at this position is in a direct member, given whether the whole term is. Only
// the nearest member around it counts.
pub fn Head.is_part_direct(self, position: Int, is_direct: Bool) -> Bool {
  if self is :shape(shape) { shape.is_direct(position) } else { is_direct }
}

// Whether the part at this position can take a pointer, given whether the whole term can.
pub fn Head.part_allows_pointer(self, position: Int, allows_pointer: Bool) -> Bool {
  if self is :shape(shape) { not shape.is_direct(position) } else { allows_pointer }
}

pub fn Declaration.is_alias(self) -> Bool { @body.head is not :shape(_) }

// Whether this is a builtin that the target defines, or an inline shape from one.
pub fn Declaration.is_builtin(self) -> Bool { belongs_to_builtin(@origin) }

pub fn Shape.is_inline_in_model(self) -> Bool {
  @place is some(place) and not belongs_to_builtin(place.value)
}

fn belongs_to_builtin(origin: Origin) -> Bool {
  if origin is :inline(owner, _, _) { belongs_to_builtin(owner) } else { origin is :builtin(_) }
}

// How the target declares this ahead of its definition, if it can. No target can for an alias.
pub fn Declaration.forward_syntax(self, target: Target) -> (fn(Heading) -> Text)? {
  :shape(shape) = @body.head else return none
  match shape.kind {
    :record => target.records.forward
    :variant => target.variants.forward
  }
}

pub fn Declaration.refusal(self, take reason: Reason) -> Refusal {
  Refusal { definition: definition_of(@origin), reason }
}

fn definition_of(origin: Origin) -> Text {
  match origin {
    :definition(name) | :builtin(name) => name
    :inline(owner, _, _) => definition_of(owner)
  }
}

pub spec fn Term.refers_to(self, id: Int) -> Bool {
  (@head is :declared(own) and own == id) or any part in @parts { part.refers_to(id) }
}

// The ids of the declarations that a term mentions, with repeats.
pub fn Term.mentions(self) -> List<Int> {
  claim every id: Int { result.has(id) == @refers_to(id) }

  var ids = @parts.flat_map(part => part.mentions())
  if @head is :declared(id) { ids.push(id) }
  ids
}

// The positions of the parameters that a term mentions, with repeats.
pub fn Term.parameters(self) -> List<Int> {
  if @head is :parameter(at) { [at] } else { @parts.flat_map(part => part.parameters()) }
}

pub fn Term.has_shape(self) -> Bool { @head is :shape(_) or @parts.any(part => part.has_shape()) }

pub fn Term.has_marks(self) -> Bool {
  (@head is :shape(shape) and not shape.marks.is_empty()) or @parts.any(part => part.has_marks())
}

// Replaces each parameter with the argument at its position.
pub fn Term.applied_to(self, arguments: [Term]) -> Term {
  if @head is :parameter(at) { return arguments[at] }
  Term { head: @head, parts: @parts.map(part => part.applied_to(arguments)) }
}
