// Adds pointers where a type would otherwise contain itself.
//
// Each declaration is given a rank, and may only hold by value those of a lower rank. Any ranks at
// all would leave no cycle. The ones chosen here also add no pointer that isn't on one.
//
// A direct member is left alone whatever the ranks are. So they're chosen to suit the marks, and a
// model that has marks is checked for cycles afterward.

import graph { Graph }
import ../refusal { Refusal }
import ../target { Target }
import ./containment { Containment, holds_only_below, ranks_rule_out_cycles }
import ./direct_cycles { check_no_cycle_is_left }
import ./graphs { alias_graph, finishing_order, finishing_positions, positions_in }
import ./ordering { all_needs, arrange }
import ./pointers { with_pointers }
import ./rules { adds_unnested_pointers, has_direct_pointer, sizes_are_finite }
import ./search { order_with_fixed_edges }
import ./terms { Declaration }

pub fn break_cycles(edit declarations: List<Declaration>, target: Target) fails Refusal {
  claim if succeeds { sizes_are_finite(declarations, target) }
  claim if target.pointer is not none
      and (old declarations).all(each => not each.body.has_marks()) {
    succeeds
  }

  // Nothing changes but that pointers are added, and only if the target has them.
  claim declarations.size == (old declarations).size
  claim every id, declaration in declarations {
    identical(declaration, Declaration { ..(old declarations)[id], body: declaration.body })
      and adds_unnested_pointers((old declarations)[id].body, declaration.body)
      and (target.pointer is not none or declaration.body == (old declarations)[id].body)
  }

  // No direct member gains a pointer.
  claim every id, declaration in declarations {
    if has_direct_pointer(declaration.body, false) {
      has_direct_pointer((old declarations)[id].body, false)
    }
  }

  containment = Containment.of(declarations, target)
  has_marks = declarations.any(each => each.body.has_marks())
  ranks = choose_ranks(declarations, containment, target)
  for id in 0..declarations.size {
    // This is why ranks fall from each type to all that it contains.
    invariant has_marks or every done in 0..id {
      holds_only_below(declarations[done].body, ranks[done], ranks, containment)
    }

    // Ranks alone keep pointers out of aliases, unless marks stop one ranking above what it holds.
    allows_pointer = not (has_marks and declarations[id].is_alias())
    body = with_pointers(declarations[id].body, ranks[id], ranks, containment, allows_pointer)
    if target.pointer is none and body != declarations[id].body {
      fail declarations[id].refusal(:needs_pointer)
    }

    declarations[id].body = body
  }

  if has_marks { return check_no_cycle_is_left(declarations, target) }
  proof ranks_rule_out_cycles(declarations, ranks, containment, target)
}

fn choose_ranks(
  declarations: [Declaration],
  containment: Containment,
  target: Target,
) -> List<Int> {
  claim result.size == declarations.size

  holds = containment.graph(declarations)
  searched = ranks_from(finishing_positions(holds), declarations, holds)
  usual = declarable(searched, Set(), declarations, holds, containment, target)
  direct = containment.direct_links(declarations)
  if direct.all(((holder, held)) => usual[held] < usual[holder]) { return usual }

  // These are the links of cycles that a direct member or an alias makes.
  cycles = holds.strongly_connected_components().labels
  fixed = holds.filter_edges((id, edge) => {
    cycles[id] == cycles[edge.target]
      and (declarations[id].is_alias() or direct.has((id, edge.target)))
  })

  moved = suit_marks(searched, direct, cycles, holds, fixed)
  var ranks = declarable(moved, direct, declarations, holds, containment, target)
  level_fixed_cycles(edit ranks, declarations, holds, fixed)
  ranks
}

// Searches each cycle again if the ranks would give one of its direct members a pointer.
fn suit_marks(
  ranks: [Int],
  direct: Set<(Int, Int)>,
  cycles: [u32],
  holds: Graph,
  fixed: Graph,
) -> List<Int> {
  var unsuited = Set<u32>()
  for (holder, held) in direct {
    if ranks[held] >= ranks[holder] { unsuited.put(cycles[holder]) }
  }

  positions = positions_in(order_with_fixed_edges(holds, fixed))
  var order = List.filled_by(ranks.size, id => id)
  order.sort_by(
    id => (cycles[id], if unsuited.has(cycles[id]) { positions[id] } else { ranks[id] })
  )
  positions_in(order)
}

// No ranks suit a cycle of fixed links, but it may still go through an unmarked member: one that's
// nested in an alias, or one on a generic type's own cycle, whose pointer would let go of the
// type's arguments. Types of one rank can't hold each other, so this adds every pointer that could
// help.
fn level_fixed_cycles(edit ranks: [Int], declarations: [Declaration], holds: Graph, fixed: Graph) {
  fixed_cycles = fixed.cycles()
  starts = List.filled_by(ranks.size, id => id).filter(id => fixed_cycles[id] is not none)

  // allow(slow-guard): it's one pass over the starts, which the search visits anyway.
  is_involved =
    holds.reached_along(starts, (_, held) => not declarations[held].parameters.is_empty())
  for cycle in holds.strongly_connected_components().to_lists() {
    if not cycle.any(id => is_involved[id]) { continue }
    lowest = cycle.map(id => ranks[id]).min() else panic("it has a type that's involved")
    for id in cycle { ranks[id] = lowest }
  }
}

// Changes the ranks where the target couldn't otherwise declare the types.
fn declarable(
  ranks: [Int],
  direct: Set<(Int, Int)>,
  declarations: [Declaration],
  holds: Graph,
  containment: Containment,
  target: Target,
) -> List<Int> {
  forwards_both_or_neither = (target.records.forward is none) == (target.variants.forward is none)
  if target.visibility == :everywhere or forwards_both_or_neither { return ranks }

  cycles = holds.strongly_connected_components().labels.map(label => Int(label))
  order = definable_order(ranks, direct, declarations, containment, cycles, target)
  reordered = ranks_from(positions_in(order), declarations, holds)
  if can_arrange(declarations, reordered, containment, target) { return reordered }

  // A pointer also lets go of a generic type's arguments, which may be what's needed. Types of one
  // rank can't hold each other, so this adds every pointer that it could.
  ranks_from(cycles, declarations, holds)
}

fn can_arrange(
  declarations: [Declaration],
  ranks: [Int],
  containment: Containment,
  target: Target,
) -> Bool {
  broken = List.filled_by(declarations.size, id => Declaration {
    ..declarations[id],
    body: with_pointers(declarations[id].body, ranks[id], ranks, containment),
  })

  _ = arrange(broken, target) catch _ { return false }
  true
}

// An alias ranks just above all that it holds, so it never gets a pointer, which would change its
// meaning for every type that uses it. The other ranks are spaced out to leave room for that.
fn ranks_from(levels: [Int], declarations: [Declaration], holds: Graph) -> List<Int> {
  var ranks = List.filled_by(declarations.size, id => (levels[id] + 1) * declarations.size)
  for id in finishing_order(alias_graph(declarations)) {
    if declarations[id].is_alias() {
      ranks[id] = holds.successors(id).map(held => ranks[held] + 1).max() else 0
    }
  }

  ranks
}

// If only one kind can be declared forward, it matters which member of a cycle gets the pointer.
// This follows the ranks, except where that would leave no order to define the types in.
fn definable_order(
  ranks: [Int],
  direct: Set<(Int, Int)>,
  declarations: [Declaration],
  containment: Containment,
  cycles: [Int],
  target: Target,
) -> List<Int> {
  count = declarations.size
  needs = Graph.of_lists(all_needs(declarations, containment, target))

  // These are the needs that no pointer can remove, and then those that the ranks would leave.
  firm = needs.filter_edges((from, edge) => {
    (id, other) = (from % count, edge.target % count)
    edge.target < count
      or declarations[id].is_alias()
      or cycles[id] != cycles[other]
      or direct.has((id, other))
  })

  ranked = needs.filter_edges((from, edge) => {
    (id, other) = (from % count, edge.target % count)
    edge.target < count or declarations[id].is_alias() or ranks[other] < ranks[id]
  })

  // allow(slow-guard): it's one pass over the starts, which the search visits anyway.
  var order =
    firm.postorder(finishing_order(ranked)).map(node => Int(node)).filter(node => node < count)
  order.sort_by(id => cycles[id])  // So a type that's held off a cycle always ranks lower.
  order
}
