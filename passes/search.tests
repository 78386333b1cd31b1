import random
import ./graphs { positions_in }

test "every fixed edge is kept, and every other one that closes no cycle" {
  var cut = 0
  for seed in 0..5000 {
    var rng = random.new(seed)
    count = rng.between(1, 12)
    edges = Graph.of_lists(List.filled_by(count, _ => {
      List.filled_by(rng.below(4), _ => Int(rng.below(count)))
    }))

    // The fixed edges only go down, so they have no cycle.
    heights = List.filled_by(count, _ => rng.below(100))
    fixed = edges.filter_edges((from, edge) => {
      heights[edge.target] < heights[from] and rng.chance(0.7)
    })

    order = order_with_fixed_edges(edges, fixed)
    expect order.sorted() == List.filled_by(count, node => node)
    positions = positions_in(order)
    kept = edges.filter_edges((from, edge) => positions[edge.target] < positions[from])
    for from in 0..count {
      for to in edges.successors(from).filter(to => positions[to] >= positions[from]) {
        expect not fixed.successors(from).has(to) and kept.reached([to])[from]
        cut += 1
      }
    }
  }

  expect cut > 5000
}
