// A type with more pointers contains nothing that it didn't before, so its size is still finite.

part of sizes

proof fn pointers_add_up(first: Term, second: Term, third: Term) {
  require adds_nestable_pointers(first, second), adds_nestable_pointers(second, third)
  claim adds_nestable_pointers(first, third)

  if first == second or second == third { return }
  if third.head is :pointer
      and third.parts.size == 1
      and adds_nestable_pointers(second, third.parts[0]) {
    pointers_add_up(first, second, third.parts[0])
  } else if second.head is :pointer
      and second.parts.size == 1
      and adds_nestable_pointers(first, second.parts[0]) {
    pointers_add_up(first, second.parts[0], third.parts[0])
  } else {
    prove every at in 0..third.parts.size {
      adds_nestable_pointers(first.parts[at], third.parts[at])
    } by {
      pointers_add_up(first.parts[at], second.parts[at], third.parts[at])
    }
  }
}

proof fn sizes_stay_finite(before: [Declaration], after: [Declaration], target: Target) {
  require differ_by_pointers(before, after), sizes_are_finite(before, target)
  claim sizes_are_finite(after, target)

  prove every id, declaration in after {
    every depth: Int { not contains(declaration.body, id, after, target, depth) }
  } by {
    contains_no_more(before[id].body, declaration.body, id, before, after, target, depth)
  }
}

proof fn contains_no_more(
  term: Term,
  changed: Term,
  id: Int,
  before: [Declaration],
  after: [Declaration],
  target: Target,
  depth: Int,
) {
  require differ_by_pointers(before, after), adds_nestable_pointers(term, changed)
  decreases depth
  claim if contains(changed, id, after, target, depth) { contains(term, id, before, target, depth) }

  if depth <= 0 or changed.head is :pointer { return }
  if changed.head is :declared(own) and 0 <= own < after.size {
    contains_no_more(before[own].body, after[own].body, id, before, after, target, depth - 1)
  }

  prove every at in 0..changed.parts.size {
    if contains_part(changed, at, after, target, depth - 1)
        and contains(changed.parts[at], id, after, target, depth - 1) {
      contains_part(term, at, before, target, depth - 1)
        and contains(term.parts[at], id, before, target, depth - 1)
    }
  } by {
    no_more_parts(term, changed, at, before, after, target, depth - 1)
    contains_no_more(term.parts[at], changed.parts[at], id, before, after, target, depth - 1)
  }
}

proof fn no_more_parts(
  term: Term,
  changed: Term,
  at: Int,
  before: [Declaration],
  after: [Declaration],
  target: Target,
  depth: Int,
) {
  require differ_by_pointers(before, after), changed.head == term.head
  decreases depth
  claim if contains_part(changed, at, after, target, depth) {
    contains_part(term, at, before, target, depth)
  }

  if depth > 0 and changed.head is :declared(id) and 0 <= id < after.size {
    no_more_parameters(before[id].body, after[id].body, at, before, after, target, depth - 1)
  }
}

proof fn no_more_parameters(
  term: Term,
  changed: Term,
  position: Int,
  before: [Declaration],
  after: [Declaration],
  target: Target,
  depth: Int,
) {
  require differ_by_pointers(before, after), adds_nestable_pointers(term, changed)
  decreases depth
  claim if contains_parameter(changed, position, after, target, depth) {
    contains_parameter(term, position, before, target, depth)
  }

  if depth <= 0 or changed.head is :pointer { return }
  prove every at in 0..changed.parts.size {
    if contains_part(changed, at, after, target, depth - 1)
        and contains_parameter(changed.parts[at], position, after, target, depth - 1) {
      contains_part(term, at, before, target, depth - 1)
        and contains_parameter(term.parts[at], position, before, target, depth - 1)
    }
  } by {
    no_more_parts(term, changed, at, before, after, target, depth - 1)
    no_more_parameters(
      term.parts[at],
      changed.parts[at],
      position,
      before,
      after,
      target,
      depth - 1,
    )
  }
}
