// Fits a model's marks to a target. A marked member is direct, and gets no added pointer.

import ../links { Origin }
import ../target { Target }
import ./containment { Containment }
import ./instances { Instances }
import ./terms { Declaration, Shape, Term }

pub fn drop_marks(edit term: Term) {
  if edit term.head is :shape(shape) { shape.marks.clear() }

  // allow(may-not-terminate): each call is on a part of the term.
  for edit part in term.parts { drop_marks(edit part) }
}

// C declares a record for each optional, and a pointer in that would be inside each member that has
// it. So this marks the members of the builtins that direct members are written with. It returns
// the ids of all that those mention, even by way of aliases and builtins.
pub fn mark_builtins(
  edit declarations: List<Declaration>,
  instances: Instances,
  target: Target,
) -> Set<Int> {
  if not declarations.any(each => each.body.has_marks()) { return Set() }
  containment = Containment.of(declarations, target)
  cycles = containment.graph(declarations)
    .filter_edges((id, _) => is_builtin(declarations[id].origin))
    .cycles()

  var marker = Marker { containment, cycles }
  for id, edit declaration in declarations {
    marker.mark(edit declaration.body, id, is_direct: false)
  }

  arguments = instances.written_arguments()
  var done = 0
  while done < marker.mentioned.size {
    id = marker.mentioned.key_at(done)
    done += 1
    marker.mentioned.extend(arguments[id])
    if declarations[id].is_alias() or is_builtin(declarations[id].origin) {
      marker.mark(edit declarations[id].body, id, is_direct: true)
    }
  }

  marker.mentioned
}

type Marker {
  containment: Containment,
  // The cycles of builtins alone, whose pointers are the target's own way of writing them.
  cycles: List<Int?>,
  // The ids of the declarations that direct members mention, even by way of aliases and builtins.
  mentioned: Set<Int> = Set(),
}

// The term is in the body of the declaration that has this id.
fn Marker.mark(edit self, edit term: Term, id: Int, is_direct: Bool) {
  if is_direct and term.head is :declared(other) { @mentioned.put(other) }
  for at, edit part in term.parts {
    // A nested shape may be the model's, or be from a builtin that was written out.
    if is_direct and edit term.head is :shape(shape) and not is_inline_in_model(shape) {
      if not @leads_back(part, id) { shape.mark(at) }

      // allow(may-not-terminate): each call is on a part of the term.
      @mark(edit part, id, is_direct: true)
    } else {
      @mark(edit part, id, term.head.is_part_direct(at, is_direct))
    }
  }
}

fn Marker.leads_back(self, term: Term, id: Int) -> Bool {
  @cycles[id] is not none and @containment.held_by(term).any(held => @cycles[held] == @cycles[id])
}

fn is_inline_in_model(shape: Shape) -> Bool {
  shape.place is some(place) and not is_builtin(place.value)
}

pub fn is_builtin(origin: Origin) -> Bool {
  if origin is :inline(owner, _, _) { is_builtin(owner) } else { origin is :builtin(_) }
}
