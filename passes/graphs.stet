// Graphs whose nodes are declarations, and depth-first orders that allow for their cycles.

import graph { Graph }
import ./terms { Declaration }

// Has an edge from each declaration to each one that it mentions.
pub fn mention_graph(declarations: [Declaration]) -> Graph {
  Graph.of(declarations, (edges, declaration) => edges.add_all(declaration.body.mentions()))
}

// Has an edge from each alias to each declaration that it mentions.
pub fn alias_graph(declarations: [Declaration]) -> Graph {
  Graph.of(declarations, (edges, declaration) => {
    if declaration.is_alias() { edges.add_all(declaration.body.mentions()) }
  })
}

// Every node, each after its successors unless a cycle prevents that.
pub fn finishing_order(edges: Graph) -> List<Int> {
  edges.postorder(List.filled_by(edges.node_count, node => node)).map(node => Int(node))
}

// Each node's position in `finishing_order`. An edge that doesn't lead to a lower position closes
// a cycle, and every cycle has such an edge.
pub fn finishing_positions(edges: Graph) -> List<Int> { positions_in(finishing_order(edges)) }

// Each node's position in an order that has all of them.
pub fn positions_in(order: [Int]) -> List<Int> {
  var positions = List.filled(order.size, 0)
  for position, node in order { positions[node] = position }
  positions
}

expect finishing_order(Graph.of_lists([[2], [], [0, 3], []])) == [3, 2, 0, 1]
expect finishing_positions(Graph.of_lists([[2], [], [0, 3], []])) == [2, 3, 1, 0]
