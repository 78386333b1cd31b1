// Fits a model's marks to a target. A marked member is direct, and gets no added pointer.

import ../target { Target }
import ./containment { Containment }
import ./instances { Instances }
import ./terms { Declaration, Head, Term }

pub fn drop_marks(edit term: Term) {
  if edit term.head is :shape(shape) { shape.marks.clear() }

  // allow(may-not-terminate): each call is on a part of the term.
  for edit part in term.parts { drop_marks(edit part) }
}

// The ids of the declarations that direct members are written with, even by way of aliases,
// builtins and a specialization's arguments. A pointer in such an alias or builtin would be in the
// member.
pub type Covered = Set<Int>

pub fn find_covered(declarations: [Declaration], instances: Instances) -> Covered {
  var covered = Set<Int>()
  for declaration in declarations {
    add_covered(edit covered, declaration.body, is_direct: false)
  }

  if covered.is_empty() { return covered }

  arguments = instances.written_arguments()
  var done = 0
  while done < covered.size {
    id = covered.key_at(done)
    done += 1
    covered.extend(arguments[id])
    if lets_marks_in(declarations[id]) {
      add_covered(edit covered, declarations[id].body, is_direct: true)
    }
  }

  covered
}

fn add_covered(edit covered: Covered, term: Term, is_direct: Bool) {
  if is_direct and term.head is :declared(id) { covered.put(id) }
  inherits_mark = is_direct and is_builtin_shape(term.head)
  for at, part in term.parts {
    add_covered(edit covered, part, inherits_mark or term.head.is_part_direct(at, is_direct))
  }
}

// Whether a mark that covers this reaches into its body. The model's shapes go by their own marks.
fn lets_marks_in(declaration: Declaration) -> Bool {
  declaration.is_alias() or declaration.is_builtin()
}

// A shape that a mark reaches is either inline in the model, or from a builtin.
fn is_builtin_shape(head: Head) -> Bool { head is :shape(shape) and not shape.is_inline_in_model() }

// C declares a record for each optional, and a pointer in that would be inside each member that has
// it. So this marks the members of the builtins that direct members are written with.
pub fn mark_builtins(edit declarations: List<Declaration>, covered: Covered, target: Target) {
  if covered.is_empty() { return }  // Then no direct member has a name in it to point to.
  containment = Containment.of(declarations, target)
  cycles =
    containment.graph(declarations).filter_edges((id, _) => declarations[id].is_builtin()).cycles()

  marker = Marker { containment, cycles }
  for id, edit declaration in declarations {
    is_direct = lets_marks_in(declaration) and covered.has(id)
    marker.mark(edit declaration.body, id, is_direct)
  }
}

type Marker {
  containment: Containment,
  // The cycles of builtins alone, whose pointers are the target's own way of writing them.
  cycles: List<Int?>,
}

// The term is in the body of the declaration that has this id.
fn Marker.mark(self, edit term: Term, id: Int, is_direct: Bool) {
  inherits_mark = is_direct and is_builtin_shape(term.head)
  for at, edit part in term.parts {
    if inherits_mark and edit term.head is :shape(shape) and not @leads_back(part, id) {
      shape.mark(at)
    }

    // allow(may-not-terminate): each call is on a part of the term.
    @mark(edit part, id, inherits_mark or term.head.is_part_direct(at, is_direct))
  }
}

fn Marker.leads_back(self, term: Term, id: Int) -> Bool {
  @cycles[id] is not none and @containment.held_by(term).any(held => @cycles[held] == @cycles[id])
}
