// Ranks fall along a chain of types that hold each other by value, so it can't return to its start.

part of indirection

proof fn held_is_below(term: Term, id: Int, limit: Int, ranks: [Int], containment: Containment) {
  require holds_only_below(term, limit, ranks, containment), containment.holds(term, id)
  claim 0 <= id < ranks.size and ranks[id] < limit

  prove every at in 0..term.parts.size {
    if containment.holds_part(term.head, at) and containment.holds(term.parts[at], id) {
      0 <= id < ranks.size and ranks[id] < limit
    }
  } by {
    held_is_below(term.parts[at], id, limit, ranks, containment)
  }
}

proof fn ranks_fall(path: [Int], end: Int, bodies: [Term], ranks: [Int], containment: Containment) {
  require 1 <= end < path.size, containment.is_chain(path, bodies), bodies.size <= ranks.size
  require every id, body in bodies { holds_only_below(body, ranks[id], ranks, containment) }
  decreases end
  claim 0 <= path[0] < ranks.size
    and 0 <= path[end] < ranks.size
    and ranks[path[end]] < ranks[path[0]]

  if end > 1 { ranks_fall(path, end - 1, bodies, ranks, containment) }
  held_is_below(bodies[path[end - 1]], path[end], ranks[path[end - 1]], ranks, containment)
}
