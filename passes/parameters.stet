// Answers questions about a generic type's parameters that depend on the types it passes them to.

import ./graphs { mention_graph }
import ./terms { Declaration, Head, Term }

// A declaration's id, and the position of one of its parameters.
pub data Parameter { declaration: Int, position: Int }

// Whether a search goes into a part of a term. An argument may be entered only if the search also
// reaches the parameter that it's passed to.
pub type Passage = open | closed | through(Parameter)

pub fn Passage.is_open(self, reached: Set<Parameter>) -> Bool {
  match self {
    :open => true
    :closed => false
    :through(parameter) => reached.has(parameter)
  }
}

// Returns the parameters that a search reaches from the top of their own declaration's body.
// `passage` is given that declaration's id, a term's head, and the position of one of its parts.
pub fn reached_parameters(
  declarations: [Declaration],
  passage: fn(Int, Head, Int) -> Passage,
) -> Set<Parameter> {
  gather_parameters(declarations, (reached, id) => {
    search(edit reached, id, declarations[id].body, passage)
  })
}

// Calls `add` with each declaration's id, and again whenever one that it mentions gains a
// parameter.
pub fn gather_parameters(
  declarations: [Declaration],
  add: fn(edit Set<Parameter>, Int),
) -> Set<Parameter> {
  mentions = mention_graph(declarations)
  order = mentions.strongly_connected_components().order
  var found = Set<Parameter>()
  mentions.reversed().iterate_to_fixed_point(order, List.filled(order.size, true), id => {
    size_before = found.size
    add(edit found, id)
    found.size > size_before
  })

  found
}

fn search(
  edit reached: Set<Parameter>,
  id: Int,
  term: Term,
  passage: fn(Int, Head, Int) -> Passage,
) {
  if term.head is :parameter(position) { reached.put(Parameter { declaration: id, position }) }
  for at, part in term.parts {
    if passage(id, term.head, at).is_open(reached) { search(edit reached, id, part, passage) }
  }
}

// The parameters that are used for more than being passed around their own declaration's cycle.
pub fn used_parameters(declarations: [Declaration]) -> Set<Parameter> {
  cycles = mention_graph(declarations).strongly_connected_components()
  reached_parameters(declarations, (owner, head, position) => match head {
    :declared(declaration) if cycles.labels[declaration] == cycles.labels[owner] => {
      :through(Parameter { declaration, position })
    }
    else => :open
  })
}
