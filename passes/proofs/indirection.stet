// All that a type contains ranks lower than it does, so it can't contain itself.

part of indirection

spec fn ranks_fall(declarations: [Declaration], ranks: [Int], containment: Containment) -> Bool {
  ranks.size == declarations.size and every id, declaration in declarations {
    holds_only_below(declaration.body, ranks[id], ranks, containment)
  }
}

proof fn ranks_rule_out_cycles(
  declarations: [Declaration],
  ranks: [Int],
  containment: Containment,
  target: Target,
) {
  require containment.covers(declarations, target), ranks_fall(declarations, ranks, containment)
  claim sizes_are_finite(declarations, target)

  prove every id, declaration in declarations {
    every depth: Int {
      not contains(declaration.body, id, declarations, target, depth)
    }
  } by {
    contained_is_below(
      declaration.body,
      id,
      ranks[id],
      declarations,
      ranks,
      containment,
      target,
      depth,
    )
  }
}

proof fn contained_is_below(
  term: Term,
  id: Int,
  limit: Int,
  declarations: [Declaration],
  ranks: [Int],
  containment: Containment,
  target: Target,
  depth: Int,
) {
  require containment.covers(declarations, target), ranks_fall(declarations, ranks, containment)
  require holds_only_below(term, limit, ranks, containment), 0 <= id < ranks.size
  decreases depth
  claim if contains(term, id, declarations, target, depth) { ranks[id] < limit }

  if depth <= 0 { return }
  if term.head is :declared(own) {
    contained_is_below(
      declarations[own].body,
      id,
      ranks[own],
      declarations,
      ranks,
      containment,
      target,
      depth - 1,
    )
  }

  prove every at in 0..term.parts.size {
    if contains_part(term, at, declarations, target, depth - 1)
        and contains(term.parts[at], id, declarations, target, depth - 1) {
      ranks[id] < limit
    }
  } by {
    containment.knows_part(term, at, declarations, target, depth - 1)
    contained_is_below(
      term.parts[at],
      id,
      limit,
      declarations,
      ranks,
      containment,
      target,
      depth - 1,
    )
  }
}
