// Depth-first orders of a graph that may have cycles.

import graph { Graph }

// Every node, each after its successors unless a cycle prevents that.
pub fn finishing_order(edges: Graph) -> List<Int> {
  edges.postorder(List.filled_by(edges.node_count, node => node)).map(node => Int(node))
}

// Each node's position in `finishing_order`. An edge that doesn't lead to a lower position closes
// a cycle, and every cycle has such an edge.
pub fn finishing_positions(edges: Graph) -> List<Int> {
  var positions = List.filled(edges.node_count, 0)
  for position, node in finishing_order(edges) { positions[node] = position }
  positions
}

expect finishing_order(Graph.of_lists([[2], [], [0, 3], []])) == [3, 2, 0, 1]
expect finishing_positions(Graph.of_lists([[2], [], [0, 3], []])) == [2, 3, 1, 0]
