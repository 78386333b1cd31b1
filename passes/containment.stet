// Works out what each type holds by value, in a given target.

part proofs/containment

import graph { Graph }
import ../target { Storage, Target }
import ./parameters { Parameter, Passage, reached_parameters }
import ./rules { contains, contains_parameter, contains_part, sizes_are_finite }
import ./terms { Declaration, Head, Shape, Term }

// A generic type holds an argument by value if that parameter is in `held_parameters`.
pub type Containment { records: Storage, variants: Storage, held_parameters: Set<Parameter> }

pub fn Containment.of(declarations: [Declaration], target: Target) -> Containment {
  claim result.covers(declarations, target)

  (records, variants) = (target.records.storage, target.variants.storage)
  held_parameters =
    reached_parameters(declarations, (_, head, at) => passage(head, at, records, variants))
  var containment = Containment { records, variants, held_parameters }

  // That search should miss nothing, but it rests on a fixed point that the graph library doesn't
  // prove. With this, the claim holds whatever the search returns.
  while containment.first_missed(declarations) is some(parameter) {
    containment.held_parameters.put(parameter)
  }

  containment
}

fn Containment.first_missed(self, declarations: [Declaration]) -> Parameter? {
  // So the loop above never comes back to the same one.
  claim if result is some(parameter) { not @held_parameters.has(parameter) }
  claim if result is none {
    every id, declaration in declarations { @lists_parameters_of(declaration.body, id) }
  }

  for id, declaration in declarations {
    if @missed_in(declaration.body, id) is some(parameter) { return parameter }
  }

  none
}

fn Containment.missed_in(self, term: Term, id: Int) -> Parameter? {
  claim (result is none) == @lists_parameters_of(term, id)
  claim if result is some(parameter) { not @held_parameters.has(parameter) }

  if term.head is :parameter(position) and not @holds_part(:declared(id), position) {
    return Parameter { declaration: id, position }
  }

  for at, part in term.parts {
    if @holds_part(term.head, at) and @missed_in(part, id) is some(parameter) { return parameter }
  }

  none
}

// Whether this is for the given target, and misses no parameter that a declaration holds by value.
pub spec fn Containment.covers(self, declarations: [Declaration], target: Target) -> Bool {
  @records == target.records.storage
    and @variants == target.variants.storage
    and every id, declaration in declarations { @lists_parameters_of(declaration.body, id) }
}

// The term is in the body of the declaration that has this id.
pub spec fn Containment.lists_parameters_of(self, term: Term, id: Int) -> Bool {
  (if term.head is :parameter(position) { @holds_part(:declared(id), position) } else { true })
    and every at in 0..term.parts.size {
      if @holds_part(term.head, at) { @lists_parameters_of(term.parts[at], id) }
    }
}

fn passage(head: Head, position: Int, records: Storage, variants: Storage) -> Passage {
  storage: Storage = match head {
    :declared(declaration) => return :through(Parameter { declaration, position })
    :native(native) => native.storage
    :shape(shape) => if shape.kind == :record { records } else { variants }
    :pointer | :parameter(_) | :nothing => :indirect
  }

  if storage == :by_value { :open } else { :closed }
}

// Whether a term with this head holds the part at this position by value.
pub fn Containment.holds_part(self, head: Head, position: Int) -> Bool {
  claim if head is :native(native) { result == (native.storage == :by_value) }
  claim if head is :shape(Shape { kind: :record, .. }) { result == (@records == :by_value) }
  claim if head is :shape(Shape { kind: :variant, .. }) { result == (@variants == :by_value) }

  passage(head, position, @records, @variants).is_open(@held_parameters)
}

// Whether this term names the declaration that has this id, at a place that it holds by value.
pub spec fn Containment.holds(self, term: Term, id: Int) -> Bool {
  (term.head is :declared(own) and own == id)
    or any at in 0..term.parts.size { @holds_part(term.head, at) and @holds(term.parts[at], id) }
}

// The ids of the declarations that a term holds by value, with repeats.
pub fn Containment.held_by(self, term: Term) -> List<Int> {
  claim every id: Int { result.has(id) == @holds(term, id) }
  claim every id in result { term.refers_to(id) }

  var ids = List<Int>()
  if term.head is :declared(id) { ids.push(id) }
  for at, part in term.parts {
    if @holds_part(term.head, at) { ids.append(@held_by(part)) }
  }

  ids
}

// The same, but only those that are held in a direct member.
fn Containment.held_directly_by(self, term: Term, is_direct: Bool = false) -> List<Int> {
  var ids = List<Int>()
  if is_direct and term.head is :declared(id) { ids.push(id) }
  for at, part in term.parts {
    if @holds_part(term.head, at) {
      ids.append(@held_directly_by(part, term.head.is_part_direct(at, is_direct)))
    }
  }

  ids
}

// The ids of each declaration and each one that it holds by value in a direct member.
pub fn Containment.direct_links(self, declarations: [Declaration]) -> Set<(Int, Int)> {
  var links = Set<(Int, Int)>()
  for id, declaration in declarations {
    for held in @held_directly_by(declaration.body) { links.put((id, held)) }
  }

  links
}

// Has an edge from each declaration to each one that it holds by value.
pub fn Containment.graph(self, declarations: [Declaration]) -> Graph {
  Graph.of(declarations, (edges, each) => edges.add_all(@held_by(each.body)))
}

// Whether each declaration only holds by value those of a lower rank.
pub spec fn ranks_fall(
  declarations: [Declaration],
  ranks: [Int],
  containment: Containment,
) -> Bool {
  ranks.size == declarations.size and every id, declaration in declarations {
    holds_only_below(declaration.body, ranks[id], ranks, containment)
  }
}

pub spec fn holds_only_below(
  term: Term,
  limit: Int,
  ranks: [Int],
  containment: Containment,
) -> Bool {
  (if term.head is :declared(id) { 0 <= id < ranks.size and ranks[id] < limit } else { true })
    and every at in 0..term.parts.size {
      if containment.holds_part(term.head, at) {
        holds_only_below(term.parts[at], limit, ranks, containment)
      }
    }
}
