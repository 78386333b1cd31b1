// Chooses which links of each cycle get pointers, by ranking the declarations. One may only hold by
// value those of a lower rank, so types of one rank get a pointer on every link between them.
//
// The ranks start as the order of a depth-first search. They're then fitted to the target's forward
// declarations, and to the model's marks.

import graph { Components, Graph }
import ../target { Target }
import ./containment { Containment }
import ./graphs { alias_graph, finishing_order, finishing_positions, positions_in }
import ./ordering { all_needs, arrange }
import ./pointers { with_pointers }
import ./search { order_with_fixed_edges }
import ./terms { Declaration }

// Each link has the id of a declaration, and of one that it holds by value.
type Links = Set<(Int, Int)>

type Ranker {
  declarations: [Declaration],
  containment: read Containment,
  target: read Target,
  // Has an edge from each declaration to each one that it holds by value.
  holds: Graph,
  // Those of `holds`. A link is on a cycle if both of its ends are in one component.
  components: Components,
}

pub fn choose_ranks(
  declarations: [Declaration],
  containment: Containment,
  target: Target,
) -> List<Int> {
  claim result.size == declarations.size

  holds = containment.graph(declarations)
  components = holds.strongly_connected_components()
  ranker = Ranker { declarations, containment, target, holds, components }
  searched = ranker.ranks_from(finishing_positions(ranker.holds))
  usual = ranker.fit_target(searched, direct: Set())

  // Marks change nothing unless a direct member would have had a pointer.
  direct = containment.direct_links(declarations)
  if direct.all(((holder, held)) => usual[held] < usual[holder]) { return usual }
  ranker.fit_marks(searched, direct)
}

fn Ranker.component(self, id: Int) -> Int { @components.labels[id] }

// An alias ranks just above all that it holds, so it never gets a pointer, which would change its
// meaning for every type that uses it. The other ranks are spaced out to leave room for that.
fn Ranker.ranks_from(self, levels: [Int]) -> List<Int> {
  var ranks = List.filled_by(@declarations.size, id => (levels[id] + 1) * @declarations.size)
  for id in finishing_order(alias_graph(@declarations)) {
    if @declarations[id].is_alias() {
      ranks[id] = @holds.successors(id).map(held => ranks[held] + 1).max() else 0
    }
  }

  ranks
}

// A link is fixed if it's made by an alias or a direct member, neither of which takes a pointer.
fn Ranker.is_fixed(self, holder: Int, held: Int, direct: Links) -> Bool {
  @declarations[holder].is_alias() or direct.has((holder, held))
}

// Changes the ranks where the target couldn't otherwise declare the types. It only matters which
// link gets the pointer if just one of records and variants can be declared forward.
fn Ranker.fit_target(self, ranks: [Int], direct: Links) -> List<Int> {
  forwards_one_kind = (@target.records.forward is none) != (@target.variants.forward is none)
  if @target.visibility == :everywhere or not forwards_one_kind { return ranks }

  reordered = @ranks_from(positions_in(@definable_order(ranks, direct)))
  if @can_arrange(reordered) { return reordered }

  // A pointer also lets go of a generic type's arguments, which may be what's needed. So this adds
  // every one that it could.
  @ranks_from(@components.labels.map(label => Int(label)))
}

// Follows the ranks, except where that would leave no order to define the types in.
fn Ranker.definable_order(self, ranks: [Int], direct: Links) -> List<Int> {
  count = @declarations.size
  needs = Graph.of_lists(all_needs(@declarations, @containment, @target))

  // These are the needs that no pointer can remove, and then those that the ranks would leave.
  firm = needs.filter_edges((from, edge) => {
    (id, other) = (from % count, edge.target % count)
    edge.target < count or @component(id) != @component(other) or @is_fixed(id, other, direct)
  })

  ranked = needs.filter_edges((from, edge) => {
    (id, other) = (from % count, edge.target % count)
    edge.target < count or @declarations[id].is_alias() or ranks[other] < ranks[id]
  })

  // allow(slow-guard): it's one pass over the starts, which the search visits anyway.
  var order =
    firm.postorder(finishing_order(ranked)).map(node => Int(node)).filter(node => node < count)
  order.sort_by(id => @component(id))  // So a type that's held off a cycle always ranks lower.
  order
}

fn Ranker.can_arrange(self, ranks: [Int]) -> Bool {
  broken = List.filled_by(@declarations.size, id => Declaration {
    ..@declarations[id],
    body: with_pointers(@declarations[id].body, ranks[id], ranks, @containment),
  })

  _ = arrange(broken, @target) catch _ { return false }
  true
}

// Changes the ranks so that no direct member needs a pointer, as far as any ranks can.
fn Ranker.fit_marks(self, searched: [Int], direct: Links) -> List<Int> {
  fixed = @holds.filter_edges((id, edge) => {
    @component(id) == @component(edge.target) and @is_fixed(id, edge.target, direct)
  })

  var ranks = @fit_target(@search_again(searched, direct, fixed), direct)
  @level_fixed_cycles(edit ranks, fixed)
  ranks
}

// Reorders each component in which the ranks would give a direct member a pointer.
fn Ranker.search_again(self, ranks: [Int], direct: Links, fixed: Graph) -> List<Int> {
  var unsuited = List.filled(@components.count, false)
  for (holder, held) in direct {
    if ranks[held] >= ranks[holder] { unsuited[@component(holder)] = true }
  }

  positions = positions_in(order_with_fixed_edges(@holds, fixed))
  var order = List.filled_by(ranks.size, id => id)
  order.sort_by(id => {
    (@component(id), if unsuited[@component(id)] { positions[id] } else { ranks[id] })
  })

  positions_in(order)
}

// No ranks suit a cycle of fixed links, but it may still go through an unmarked member: one that's
// nested in an alias, or one on a generic type's own cycle, whose pointer would let go of the
// type's arguments. So each component that's involved gets one rank, and every pointer it can.
fn Ranker.level_fixed_cycles(self, edit ranks: [Int], fixed: Graph) {
  fixed_cycles = fixed.cycles()
  starts = List.filled_by(ranks.size, id => id).filter(id => fixed_cycles[id] is not none)

  // allow(slow-guard): it's one pass over the starts, which the search visits anyway.
  is_involved =
    @holds.reached_along(starts, (_, held) => not @declarations[held].parameters.is_empty())
  for component in @components.to_lists() {
    if not component.any(id => is_involved[id]) { continue }
    lowest = component.map(id => ranks[id]).min() else panic("it has a type that's involved")
    for id in component { ranks[id] = lowest }
  }
}
