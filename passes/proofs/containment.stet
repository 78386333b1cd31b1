// A Containment that covers the declarations knows of everything that a type holds by value.

part of containment

pub proof fn Containment.knows_part(
  self,
  term: Term,
  at: Int,
  declarations: [Declaration],
  target: Target,
  depth: Int,
) {
  require @covers(declarations, target)
  decreases depth
  claim if contains_part(term, at, declarations, target, depth) { @holds_part(term.head, at) }

  if depth > 0 and term.head is :declared(id) and 0 <= id < declarations.size {
    @knows_parameter(declarations[id].body, id, at, declarations, target, depth - 1)
  }
}

proof fn Containment.knows_parameter(
  self,
  term: Term,
  id: Int,
  position: Int,
  declarations: [Declaration],
  target: Target,
  depth: Int,
) {
  require @covers(declarations, target), @lists_parameters_of(term, id)
  decreases depth
  claim if contains_parameter(term, position, declarations, target, depth) {
    @holds_part(:declared(id), position)
  }

  if depth > 0 {
    prove every at in 0..term.parts.size {
      if contains_part(term, at, declarations, target, depth - 1)
          and contains_parameter(term.parts[at], position, declarations, target, depth - 1) {
        @holds_part(:declared(id), position)
      }
    } by {
      @knows_part(term, at, declarations, target, depth - 1)
      @knows_parameter(term.parts[at], id, position, declarations, target, depth - 1)
    }
  }
}
