// Chooses the aliases that become records, because they lead back to themselves.
//
// An argument that an alias ignores leads nowhere, but an alias that becomes a record keeps its
// arguments, so each of those answers depends on the other. This starts as if no argument were
// ignored, and goes on until nothing changes. Dropping an argument can save an alias from becoming
// a record and never makes it one, so none is dropped too soon.

import graph { Graph }
import ./graphs { alias_graph, finishing_order, finishing_positions }
import ./parameters { Parameter }
import ./terms { Declaration, Term }

// Returns their ids, and drops the ignored arguments from each alias's body.
pub fn choose_records(edit declarations: List<Declaration>) -> Set<Int> {
  positions = search_positions(declarations)
  var ignored = Set<Parameter>()
  loop {
    mentions = Graph.of(declarations, (edges, each) => edges.add_all(outside_shapes(each.body)))
    cycles = mentions.cycles()
    records = cycle_entries(mentions, cycles, positions)
    size_before = ignored.size
    drop_ignored_arguments(edit declarations, edit ignored, records, cycles)
    if ignored.size == size_before { return records }
  }
}

// The order in which a search finishes with each alias. It doesn't go into a recursive alias's
// shapes, since those will be named.
fn search_positions(declarations: [Declaration]) -> List<Int> {
  cycles = alias_graph(declarations).cycles()
  finishing_positions(Graph.filled_by(declarations.size, (edges, id) => {
    if not declarations[id].is_alias() { return }
    body = declarations[id].body
    edges.add_all(if cycles[id] is none { body.mentions() } else { outside_shapes(body) })
  }))
}

// The ids of the declarations that a term mentions outside any record or variant.
fn outside_shapes(term: Term) -> List<Int> {
  if term.head is :shape(_) { return [] }
  var ids = term.parts.flat_map(outside_shapes)
  if term.head is :declared(id) { ids.push(id) }
  ids
}

// The aliases at which the search came back round a cycle. Every cycle has one.
fn cycle_entries(mentions: Graph, cycles: [Int?], positions: [Int]) -> Set<Int> {
  var entries = Set<Int>()
  for id, cycle in cycles {
    if cycle is none { continue }
    for other in mentions.successors(id) {
      if cycles[other] == cycle and positions[other] >= positions[id] { entries.add(other) }
    }
  }

  entries
}

// `cycles` numbers the cycle that each alias may be on, and `records` has those that may be chosen.
fn drop_ignored_arguments(
  edit declarations: List<Declaration>,
  edit ignored: Set<Parameter>,
  records: Set<Int>,
  take cycles: List<Int?>,
) {
  mentions = alias_graph(declarations)
  order = finishing_order(mentions).map(id => u32(id))
  is_alias = declarations.map(each => each.is_alias())

  // allow(slow-guard): it's one pass over the order, which the search visits anyway.
  mentions.reversed().iterate_to_fixed_point(order, is_alias, id => {
    before = (ignored.size, cycles[id])
    edit alias = declarations[id]
    drop_arguments(edit alias.body, ignored)

    // Otherwise a chain of aliases that only seem to be recursive would take a round for each.
    if outside_shapes(alias.body).all(other => cycles[other] != cycles[id]) { cycles[id] = none }

    // A builtin may be an alias in only some targets, and they have to agree on the records.
    if alias.origin is :definition(_) and (cycles[id] is none or not records.has(id)) {
      mentioned = Set.of(alias.body.parameters())
      for position in 0..alias.parameters.size {
        if not mentioned.has(position) { ignored.put(Parameter { declaration: id, position }) }
      }
    }

    (ignored.size, cycles[id]) != before
  })
}

fn drop_arguments(edit term: Term, ignored: Set<Parameter>) {
  for position, edit part in term.parts {
    if term.head is :declared(declaration) and ignored.has(Parameter { declaration, position }) {
      part = Term { head: :nothing }
    } else {
      // allow(may-not-terminate): each call is on a part of the term.
      drop_arguments(edit part, ignored)
    }
  }
}
