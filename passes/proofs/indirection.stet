// All that a type contains ranks lower than it does, so it can't contain itself.

part of indirection

proof fn ranks_rule_out_cycles(
  declarations: [Declaration],
  ranks: [Int],
  containment: Containment,
  target: Target,
) {
  require containment.covers(declarations, target), ranks_fall(declarations, ranks, containment)
  claim sizes_are_finite(declarations, target)

  prove every id, declaration in declarations {
    every depth: Int {
      not contains(declaration.body, id, declarations, target, depth)
    }
  } by {
    contained_is_below(
      declaration.body,
      id,
      ranks[id],
      declarations,
      ranks,
      containment,
      target,
      depth,
    )
  }
}
