// Works out what each type holds by value, in a given target.

import ../target { Storage, Target }
import ./parameters { Parameter, Passage, reached_parameters }
import ./terms { Declaration, Head, Shape, Term }

// A generic type holds an argument by value if that parameter is in `held_parameters`.
pub type Containment { records: Storage, variants: Storage, held_parameters: Set<Parameter> }

pub fn Containment.of(declarations: [Declaration], target: Target) -> Containment {
  (records, variants) = (target.records.storage, target.variants.storage)
  held_parameters =
    reached_parameters(declarations, (_, head, at) => passage(head, at, records, variants))
  Containment { records, variants, held_parameters }
}

fn passage(head: Head, position: Int, records: Storage, variants: Storage) -> Passage {
  storage: Storage = match head {
    :declared(declaration) => return :through(Parameter { declaration, position })
    :native(native) => native.storage
    :shape(shape) => if shape.kind == :record { records } else { variants }
    :pointer | :parameter(_) | :nothing => :indirect
  }

  if storage == :by_value { :open } else { :closed }
}

// Whether a term with this head holds the part at this position by value.
pub fn Containment.holds_part(self, head: Head, position: Int) -> Bool {
  claim if head is :native(native) { result == (native.storage == :by_value) }
  claim if head is :shape(Shape { kind: :record, .. }) { result == (@records == :by_value) }
  claim if head is :shape(Shape { kind: :variant, .. }) { result == (@variants == :by_value) }

  passage(head, position, @records, @variants).is_open(@held_parameters)
}

// Whether a value of this term is, or has in it, a value of the declaration that has this id.
pub spec fn Containment.holds(self, term: Term, id: Int) -> Bool {
  (term.head is :declared(own) and own == id)
    or any at in 0..term.parts.size { @holds_part(term.head, at) and @holds(term.parts[at], id) }
}

// Whether each declaration on a path of ids holds the next by value.
pub spec fn Containment.is_chain(self, path: [Int], bodies: [Term]) -> Bool {
  every at in 1..path.size {
    0 <= path[at - 1] < bodies.size and @holds(bodies[path[at - 1]], path[at])
  }
}

// The ids of the declarations that a term holds by value, with repeats.
pub fn Containment.held_by(self, term: Term) -> List<Int> {
  var ids = List<Int>()
  if term.head is :declared(id) { ids.push(id) }
  for at, part in term.parts {
    if @holds_part(term.head, at) { ids.append(@held_by(part)) }
  }

  ids
}
