// A depth-first search in which some edges are fixed, and mustn't be the ones to close a cycle.

import graph { Graph }

type Progress = unseen | entered | finished

type Search {
  fixed: read Graph,
  progress: List<Progress>,
  // For each node, one that its fixed edges were found to lead to, or else the node itself. This
  // saves following a long chain again for each edge into it.
  ends: List<Int>,
}

// A node on a search's path, and how many of its edges have been tried.
data Visit { node: Int, tried: Int = 0 }

// This is like `finishing_order`, but each node comes after its successors in `fixed`, unless those
// edges have a cycle of their own. Any other edge only leads to a later node if it would close a
// cycle with the edges that lead to earlier ones.
pub fn order_with_fixed_edges(edges: Graph, fixed: Graph) -> List<Int> {
  count = edges.node_count
  ends = List.filled_by(count, node => node)
  var search = Search { fixed, progress: List.filled(count, Progress.unseen), ends }
  var order = List<Int>(), path = List<Visit>()
  for root in 0..count {
    if search.progress[root] == :unseen { path.push(Visit { node: root }) }
    while path.pop() is some(Visit { node, tried }) {
      search.progress[node] = :entered
      first = fixed.successors(node)
      next = first.get(tried) else edges.successors(node).get(tried - first.size) else {
        search.progress[node] = :finished
        order.push(node)
        continue
      }

      path.push(Visit { node, tried: tried + 1 })
      if search.progress[next] == :unseen and (tried < first.size or not search.leads_back(next)) {
        path.push(Visit { node: next })
      }
    }
  }

  order
}

// Whether fixed edges lead from this node to one that's entered, and not yet finished.
fn Search.leads_back(edit self, start: Int) -> Bool {
  var path: List<Visit> = [Visit { node: start }], seen = Set<Int>()
  while path.pop() is some(Visit { node, tried }) {
    end = if @progress[node] == :entered { node } else { @ends[node] }
    if @progress[end] == :entered {
      for visit in path { @ends[visit.node] = end }
      return true
    }

    next = @fixed.successors(node).get(tried) else continue
    path.push(Visit { node, tried: tried + 1 })
    if @progress[next] != :finished and seen.add(next) { path.push(Visit { node: next }) }
  }

  false
}
