// Adds pointers where a type would otherwise contain itself.
//
// Each declaration is given a rank, and may only hold by value those of a lower rank. Any ranks at
// all would leave no cycle. The ones chosen here also add no pointer that isn't on one.

import graph { Graph }
import ../refusal { Refusal }
import ../target { Target }
import ./containment { Containment }
import ./graphs { alias_graph, finishing_order, finishing_positions }
import ./terms { Declaration, Term }

pub fn break_cycles(edit declarations: List<Declaration>, target: Target) fails Refusal {
  containment = Containment.of(declarations, target)
  ranks = choose_ranks(declarations, containment)
  for id, edit declaration in declarations {
    body = with_pointers(declaration.body, ranks[id], ranks, containment)
    if target.pointer is none and body != declaration.body {
      fail declaration.refusal(:needs_pointer)
    }

    declaration.body = body
  }
}

// An alias ranks just above all that it holds, so it never gets a pointer, which would change its
// meaning for every type that uses it. The other ranks are spaced out to leave room for that.
fn choose_ranks(declarations: [Declaration], containment: Containment) -> List<Int> {
  holds = Graph.of(declarations, (edges, each) => edges.add_all(containment.held_by(each.body)))
  var ranks = finishing_positions(holds).map(position => (position + 1) * declarations.size)
  for id in finishing_order(alias_graph(declarations)) {
    if declarations[id].is_alias() {
      ranks[id] = holds.successors(id).map(held => ranks[held] + 1).max() else 0
    }
  }

  ranks
}

fn with_pointers(term: Term, own_rank: Int, ranks: [Int], containment: Containment) -> Term {
  if term.head is :declared(id) and ranks[id] >= own_rank {
    return Term { head: :pointer, parts: [term] }
  }

  var parts = List<Term>()
  for at, part in term.parts {
    is_held = containment.holds_part(term.head, at)
    parts.push(if is_held { with_pointers(part, own_rank, ranks, containment) } else { part })
  }

  Term { head: term.head, parts }
}
