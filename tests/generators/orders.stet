import ../../model { Definition }

// The model with its definitions in each of their orders.
pub fn every_order(model: [Definition]) -> List<List<Definition>> {
  var orders: List<List<Definition>> = [[]]
  for next in model {
    orders = orders.flat_map(order => {
      List.filled_by(order.size + 1, at => order[..at] + [next] + order[at..])
    })
  }

  orders
}
