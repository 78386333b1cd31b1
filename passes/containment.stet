// Works out what each type holds by value, in a given target.

import ../target { Storage, Target }
import ./parameters { Parameter, Passage, reached_parameters }
import ./terms { Declaration, Head, Term }

// A generic type holds an argument by value if that parameter is in `held_parameters`.
pub type Containment { records: Storage, variants: Storage, held_parameters: Set<Parameter> }

pub fn Containment.of(declarations: [Declaration], target: Target) -> Containment {
  (records, variants) = (target.records.storage, target.variants.storage)
  held_parameters =
    reached_parameters(declarations, (_, head, at) => passage(head, at, records, variants))
  Containment { records, variants, held_parameters }
}

fn passage(head: Head, position: Int, records: Storage, variants: Storage) -> Passage {
  storage: Storage = match head {
    :declared(declaration) => return :through(Parameter { declaration, position })
    :native(native) => native.storage
    :shape(shape) => if shape.kind == :record { records } else { variants }
    :pointer | :parameter(_) | :nothing => :indirect
  }

  if storage == :by_value { :open } else { :closed }
}

// Whether a term with this head holds the part at this position by value.
pub fn Containment.holds_part(self, head: Head, position: Int) -> Bool {
  passage(head, position, @records, @variants).is_open(@held_parameters)
}

// The ids of the declarations that a term holds by value, with repeats.
pub fn Containment.held_by(self, term: Term) -> List<Int> {
  var ids = List<Int>()
  if term.head is :declared(id) { ids.push(id) }
  for at, part in term.parts {
    if @holds_part(term.head, at) { ids.append(@held_by(part)) }
  }

  ids
}
