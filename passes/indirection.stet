// Adds pointers where a type would otherwise contain itself.
//
// Each declaration is given a rank, and may only hold by value those of a lower rank. Any ranks at
// all would leave no cycle. The ones chosen here also add no pointer that isn't on one.

part proofs/indirection

import graph { Graph }
import ../refusal { Refusal }
import ../target { Target }
import ./containment { Containment, contained_is_below, holds_only_below, ranks_fall }
import ./graphs { alias_graph, finishing_order, finishing_positions, positions_in }
import ./ordering { all_needs, arrange }
import ./rules { contains, sizes_are_finite }
import ./terms { Declaration, Term }

pub fn break_cycles(edit declarations: List<Declaration>, target: Target) fails Refusal {
  claim if succeeds { sizes_are_finite(declarations, target) }
  claim if target.pointer is not none { succeeds }

  // Nothing changes but that pointers are added, and only if the target has them.
  claim declarations.size == (old declarations).size
  claim every id, declaration in declarations {
    identical(declaration, Declaration { ..(old declarations)[id], body: declaration.body })
      and only_adds_pointers((old declarations)[id].body, declaration.body)
      and (target.pointer is not none or declaration.body == (old declarations)[id].body)
  }

  containment = Containment.of(declarations, target)
  ranks = choose_ranks(declarations, containment, target)
  for id in 0..declarations.size {
    // This is why ranks fall from each type to all that it contains.
    invariant every done in 0..id {
      holds_only_below(declarations[done].body, ranks[done], ranks, containment)
    }

    body = with_pointers(declarations[id].body, ranks[id], ranks, containment)
    if target.pointer is none and body != declarations[id].body {
      fail declarations[id].refusal(:needs_pointer)
    }

    declarations[id].body = body
  }

  proof ranks_rule_out_cycles(declarations, ranks, containment, target)
}

fn choose_ranks(
  declarations: [Declaration],
  containment: Containment,
  target: Target,
) -> List<Int> {
  claim result.size == declarations.size

  holds = Graph.of(declarations, (edges, each) => edges.add_all(containment.held_by(each.body)))
  ranks = ranks_from(finishing_positions(holds), declarations, holds)
  forwards_both_or_neither = (target.records.forward is none) == (target.variants.forward is none)
  if target.visibility == :everywhere or forwards_both_or_neither { return ranks }

  cycles = holds.strongly_connected_components().labels.map(label => Int(label))
  order = definable_order(ranks, declarations, containment, cycles, target)
  reordered = ranks_from(positions_in(order), declarations, holds)
  if can_arrange(declarations, reordered, containment, target) { return reordered }

  // A pointer also lets go of a generic type's arguments, which may be what's needed. Types of one
  // rank can't hold each other, so this adds every pointer that it could.
  ranks_from(cycles, declarations, holds)
}

fn can_arrange(
  declarations: [Declaration],
  ranks: [Int],
  containment: Containment,
  target: Target,
) -> Bool {
  broken = List.filled_by(declarations.size, id => Declaration {
    ..declarations[id],
    body: with_pointers(declarations[id].body, ranks[id], ranks, containment),
  })

  _ = arrange(broken, target) catch _ { return false }
  true
}

// An alias ranks just above all that it holds, so it never gets a pointer, which would change its
// meaning for every type that uses it. The other ranks are spaced out to leave room for that.
fn ranks_from(levels: [Int], declarations: [Declaration], holds: Graph) -> List<Int> {
  var ranks = List.filled_by(declarations.size, id => (levels[id] + 1) * declarations.size)
  for id in finishing_order(alias_graph(declarations)) {
    if declarations[id].is_alias() {
      ranks[id] = holds.successors(id).map(held => ranks[held] + 1).max() else 0
    }
  }

  ranks
}

// If only one kind can be declared forward, it matters which member of a cycle gets the pointer.
// This follows the ranks, except where that would leave no order to define the types in.
fn definable_order(
  ranks: [Int],
  declarations: [Declaration],
  containment: Containment,
  cycles: [Int],
  target: Target,
) -> List<Int> {
  count = declarations.size
  needs = Graph.of_lists(all_needs(declarations, containment, target))

  // These are the needs that no pointer can remove, and then those that the ranks would leave.
  firm = needs.filter_edges((from, edge) => {
    (id, other) = (from % count, edge.target % count)
    edge.target < count or declarations[id].is_alias() or cycles[id] != cycles[other]
  })

  ranked = needs.filter_edges((from, edge) => {
    (id, other) = (from % count, edge.target % count)
    edge.target < count or declarations[id].is_alias() or ranks[other] < ranks[id]
  })

  // allow(slow-guard): it's one pass over the starts, which the search visits anyway.
  var order =
    firm.postorder(finishing_order(ranked)).map(node => Int(node)).filter(node => node < count)
  order.sort_by(id => cycles[id])  // So a type that's held off a cycle always ranks lower.
  order
}

fn with_pointers(term: Term, own_rank: Int, ranks: [Int], containment: Containment) -> Term {
  claim holds_only_below(result, own_rank, ranks, containment)
  claim only_adds_pointers(term, result)
  claim every owner: Int {
    if containment.lists_parameters_of(term, owner) {
      containment.lists_parameters_of(result, owner)
    }
  }

  if term.head is :declared(id) and ranks[id] >= own_rank {
    return Term { head: :pointer, parts: [term] }
  }

  var parts = List<Term>()
  for at, part in term.parts {
    is_held = containment.holds_part(term.head, at)
    parts.push(if is_held { with_pointers(part, own_rank, ranks, containment) } else { part })
  }

  Term { head: term.head, parts }
}

spec fn only_adds_pointers(before: Term, after: Term) -> Bool {
  after == before
    or (after.head is :pointer and after.parts.size == 1 and after.parts[0] == before)
    or (after.head == before.head
      and after.parts.size == before.parts.size
      and every at in 0..before.parts.size {
        only_adds_pointers(before.parts[at], after.parts[at])
      })
}
