// An alias is only another spelling of its body, so languages don't let one lead back to itself.

import graph { Graph }
import ../refusal { Refusal }
import ../target { Target }
import ./graphs { alias_graph, finishing_order, mention_graph }
import ./parameters { Parameter, reached_parameters }
import ./terms { Declaration, Shape, Term }

// Turns the aliases that have these ids into records of one field.
pub fn wrap_recursive_aliases(edit declarations: List<Declaration>, ids: Set<Int>) fails Refusal {
  check_aliases_have_meaning(declarations)
  for id in ids {
    edit declaration = declarations[id]
    wrapper = Shape { kind: :record, members: ["value"] }
    declaration.body = Term { head: :shape(wrapper), parts: [declaration.body] }
  }
}

// Refuses aliases that are only names for each other, as in A = B and B = A. That includes
// A = Same<A>, where Same<T> = T.
fn check_aliases_have_meaning(declarations: [Declaration]) fails Refusal {
  stood_for = reached_parameters(declarations, (_, head, position) => match head {
    :declared(declaration) => :through(Parameter { declaration, position })
    else => :closed
  })

  synonyms = Graph.of(declarations, (edges, each) => add_synonyms(edit edges, each.body, stood_for))
  _ = synonyms.reverse_toposort() catch cycle {
    fail declarations[cycle.nodes[0]].refusal(:alias_of_itself)
  }
}

// `stood_for` has each parameter that its alias is only another name for.
fn add_synonyms(edit edges: Graph, term: Term, stood_for: Set<Parameter>) {
  :declared(declaration) = term.head else return
  edges.add(declaration)
  for position, part in term.parts {
    if stood_for.has(Parameter { declaration, position }) {
      add_synonyms(edit edges, part, stood_for)
    }
  }
}

// Writes out each alias that won't be declared, wherever it's used, and returns those aliases.
pub fn write_out_aliases(edit declarations: List<Declaration>, target: Target) -> Expansions {
  written_out = Expansions.of(declarations, (id, body) => {
    target.aliases is none or is_projection(body, declarations[id].parameters.size)
  })

  written_out.expand_all(edit declarations)
  written_out
}

// Takes each alias off the cycles that it's on, by writing it out wherever it's used.
pub fn bypass_aliases_on_cycles(edit declarations: List<Declaration>) {
  cycles = mention_graph(declarations).cycles()
  bypassed = Expansions.of(declarations, (id, _) => cycles[id] is not none)
  bypassed.expand_all(edit declarations)
}

// Whether an alias is just one of its parameters, which Go refuses, or ignores one, which Rust
// refuses. Either would also make an argument seem to grow when it doesn't.
fn is_projection(body: Term, parameter_count: Int) -> Bool {
  body.head is :parameter(_) or Set.of(body.parameters()).size < parameter_count
}

// The aliases that are to be written out wherever they're used, with their bodies by id.
pub type Expansions { bodies: Map<Int, Term> = Map() }

// Chooses among aliases that have no cycles left. `should_expand` is given each one's id, and its
// body with the aliases that were chosen before it written out.
pub fn Expansions.of(
  declarations: [Declaration],
  should_expand: fn(Int, Term) -> Bool,
) -> Expansions {
  var expansions = Expansions {}
  for id in finishing_order(alias_graph(declarations)) {
    if not declarations[id].is_alias() { continue }
    body = expansions.expand(declarations[id].body)
    if should_expand(id, body) { expansions.bodies[id] = body }
  }

  expansions
}

pub fn Expansions.has(self, id: Int) -> Bool { @bodies.has(id) }

pub fn Expansions.expand(self, term: Term) -> Term {
  parts = term.parts.map(part => @expand(part))
  if term.head is :declared(id) and @bodies.get(id) is some(body) { return body.applied_to(parts) }
  Term { head: copy term.head, parts }
}

fn Expansions.expand_all(self, edit declarations: List<Declaration>) {
  for edit declaration in declarations { declaration.body = @expand(declaration.body) }
}
