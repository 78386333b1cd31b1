// A Containment that covers the declarations knows of everything that a type holds by value.

part of containment

proof fn Containment.knows_part(
  self,
  term: Term,
  at: Int,
  declarations: [Declaration],
  target: Target,
  depth: Int,
) {
  require @covers(declarations, target)
  decreases depth
  claim if contains_part(term, at, declarations, target, depth) { @holds_part(term.head, at) }

  if depth > 0 and term.head is :declared(id) and 0 <= id < declarations.size {
    @knows_parameter(declarations[id].body, id, at, declarations, target, depth - 1)
  }
}

proof fn Containment.knows_parameter(
  self,
  term: Term,
  id: Int,
  position: Int,
  declarations: [Declaration],
  target: Target,
  depth: Int,
) {
  require @covers(declarations, target), @lists_parameters_of(term, id)
  decreases depth
  claim if contains_parameter(term, position, declarations, target, depth) {
    @holds_part(:declared(id), position)
  }

  if depth > 0 {
    prove every at in 0..term.parts.size {
      if contains_part(term, at, declarations, target, depth - 1)
          and contains_parameter(term.parts[at], position, declarations, target, depth - 1) {
        @holds_part(:declared(id), position)
      }
    } by {
      @knows_part(term, at, declarations, target, depth - 1)
      @knows_parameter(term.parts[at], id, position, declarations, target, depth - 1)
    }
  }
}

pub proof fn contained_is_below(
  term: Term,
  id: Int,
  limit: Int,
  declarations: [Declaration],
  ranks: [Int],
  containment: Containment,
  target: Target,
  depth: Int,
) {
  require containment.covers(declarations, target), ranks_fall(declarations, ranks, containment)
  require holds_only_below(term, limit, ranks, containment), 0 <= id < ranks.size
  decreases depth
  claim if contains(term, id, declarations, target, depth) { ranks[id] < limit }

  if depth <= 0 { return }
  if term.head is :declared(own) {
    contained_is_below(
      declarations[own].body,
      id,
      ranks[own],
      declarations,
      ranks,
      containment,
      target,
      depth - 1,
    )
  }

  prove every at in 0..term.parts.size {
    if contains_part(term, at, declarations, target, depth - 1)
        and contains(term.parts[at], id, declarations, target, depth - 1) {
      ranks[id] < limit
    }
  } by {
    containment.knows_part(term, at, declarations, target, depth - 1)
    contained_is_below(
      term.parts[at],
      id,
      limit,
      declarations,
      ranks,
      containment,
      target,
      depth - 1,
    )
  }
}

pub proof fn each_held_is_below(term: Term, limit: Int, ranks: [Int], containment: Containment) {
  require every id: Int {
    if containment.holds(term, id) { 0 <= id < ranks.size and ranks[id] < limit }
  }

  claim holds_only_below(term, limit, ranks, containment)

  prove every at in 0..term.parts.size {
    if containment.holds_part(term.head, at) {
      holds_only_below(term.parts[at], limit, ranks, containment)
    }
  } by {
    each_held_is_below(term.parts[at], limit, ranks, containment)
  }
}

// All that a type contains ranks lower than it does, so it can't contain itself.
pub proof fn ranks_rule_out_cycles(
  declarations: [Declaration],
  ranks: [Int],
  containment: Containment,
  target: Target,
) {
  require containment.covers(declarations, target), ranks_fall(declarations, ranks, containment)
  claim sizes_are_finite(declarations, target)

  prove every id, declaration in declarations {
    every depth: Int {
      not contains(declaration.body, id, declarations, target, depth)
    }
  } by {
    contained_is_below(
      declaration.body,
      id,
      ranks[id],
      declarations,
      ranks,
      containment,
      target,
      depth,
    )
  }
}
