// Adds more pointers where a type would hold too many values of its own group. With only those that
// break the cycles, sizes can double at each type along one.

part proofs/sizes

import ../target { Target }
import ./census { Census, Groups }
import ./marks { Covered }
import ./rules {
  adds_nestable_pointers, contains, contains_parameter, contains_part, differ_by_pointers,
  has_direct_pointer, keeps_direct, sizes_are_finite,
}
import ./terms { Declaration, Term }

pub const max_held = 32

// Where a pointer may go. Each adds to the one before, and is only for the types that are still
// over.
type Reach =
  | names         // To a declaration of the group, as in Pair<*Node>.
  | generic_uses  // To a type that's only in the group by its arguments, as in *Pair<Node>.
  | aliases       // Inside an alias.

pub fn bound_sizes(
  edit declarations: List<Declaration>,
  groups: Groups,
  covered: Covered,
  target: Target,
  limit: Size,
) {
  proved require sizes_are_finite(declarations, target)
  claim sizes_are_finite(declarations, target)
  claim differ_by_pointers(old declarations, declarations)

  if groups.labels.all(label => label is none) { return }
  for reach in Reach.all {
    invariant differ_by_pointers(old declarations, declarations)

    var census = Census.new(declarations, groups, target, limit)
    var crowded = Set<Int>()
    for id, declaration in declarations {
      if groups.labels[id] is none or declaration.is_builtin() { continue }
      if has_excess(declaration.body, id, edit census) { crowded.put(id) }
    }

    if crowded.is_empty() { return }
    bodies = relieve(declarations, crowded, covered, reach, edit census)
    spec before = declarations
    for id, body in bodies {
      proof pointers_add_up((old declarations)[id].body, before[id].body, body)
      declarations[id].body = body
    }

    proof sizes_stay_finite(old declarations, declarations, target)
  }
}

// Whether a term is over the limit, or one of the group that's written inside it is.
fn has_excess(term: Term, owner: Int, edit census: Census) -> Bool {
  for at, part in term.parts {
    if part.parts.is_empty() or not census.groups.would_hold(term, at) { continue }
    if has_excess(part, owner, edit census) { return true }
  }

  census.is_over(term, owner)
}

// Returns new bodies, by id, for the crowded types and for those of their groups that they still
// hold.
fn relieve(
  declarations: [Declaration],
  take crowded: Set<Int>,
  covered: Covered,
  reach: Reach,
  edit census: Census,
) -> Map<Int, Term> {
  claim every id, body in result {
    0 <= id < declarations.size
      and adds_nestable_pointers(declarations[id].body, body)
      and keeps_direct(declarations[id].body, body)
  }

  var bodies = Map<Int, Term>()
  while bodies.size < crowded.size {
    id = crowded.key_at(bodies.size)
    declaration = declarations[id]
    body = if declaration.is_builtin() or (declaration.is_alias() and reach != :aliases) {
      declaration.body
    } else {
      // A pointer around an alias's whole body would make no type smaller.
      is_direct = covered.has(id)
      is_crowded = is_direct or not declaration.is_alias()
      with_pointers(declaration.body, id, reach, edit census, is_direct, is_crowded)
    }

    crowded.extend(census.held_in_group(body, id))
    bodies[id] = body
  }

  bodies
}

// `is_crowded` is whether the term is in a value that has to get smaller.
fn with_pointers(
  term: Term,
  owner: Int,
  reach: Reach,
  edit census: Census,
  is_direct: Bool,
  is_crowded: Bool,
) -> Term {
  claim adds_nestable_pointers(term, result) and keeps_direct(term, result)
  claim if is_direct and has_direct_pointer(result, true) { has_direct_pointer(term, true) }

  gets_pointer = is_crowded
    and not is_direct
    and term.head is :declared(id)
    and (reach != :names or census.groups.labels[id] == census.groups.labels[owner])
    and census.count(term, owner) > 0
  is_pointed_to = gets_pointer or term.head is :pointer
  are_crowded = (is_crowded and not is_pointed_to) or census.is_over(term, owner)
  var parts = List<Term>()
  for at, part in term.parts {
    is_part_direct = term.head.is_part_direct(at, is_direct)
    parts.push(
      if census.groups.would_hold(term, at) {
        with_pointers(part, owner, reach, edit census, is_part_direct, are_crowded)
      } else {
        part
      }
    )
  }

  changed = Term { head: term.head, parts }
  if gets_pointer { Term { head: :pointer, parts: [changed] } } else { changed }
}
