// Adds more pointers where a type would hold too many values of its own group. With only those that
// break the cycles, sizes can double at each type along one.

part proofs/sizes

import ../target { Target }
import ./census { Census, Groups }
import ./marks { Covered }
import ./rules {
  adds_nestable_pointers, contains, contains_parameter, contains_part, differ_by_pointers,
  has_direct_pointer, keeps_direct, sizes_are_finite,
}
import ./terms { Declaration, Term }

pub const usual_max_held = 32

// Where a pointer may go. Each adds to the one before, and is only for the types that are still
// over.
type Reach =
  | names         // To a declaration of the group, as in Pair<*Node>.
  | generic_uses  // To a type that's only in the group by its arguments, as in *Pair<Node>.
  | aliases       // Inside an alias.

pub fn bound_sizes(
  edit declarations: List<Declaration>,
  groups: Groups,
  covered: Covered,
  target: Target,
  max_held: Size,
) {
  proved require sizes_are_finite(declarations, target)
  claim sizes_are_finite(declarations, target)
  claim differ_by_pointers(old declarations, declarations)

  if groups.labels.all(label => label is none) { return }
  for reach in Reach.all {
    invariant differ_by_pointers(old declarations, declarations)

    var census = Census.new(declarations, groups, target, max_held)
    oversized = find_oversized(declarations, edit census)
    if oversized.is_empty() { return }

    var shrinker = Shrinker { census, covered, reach }
    bodies = shrinker.shrink_all(declarations, oversized)
    spec before = declarations
    for id, body in bodies {
      proof pointers_add_up((old declarations)[id].body, before[id].body, body)
      declarations[id].body = body
    }

    proof sizes_stay_finite(old declarations, declarations, target)
  }
}

// The ids of the model's types that are over the bound.
fn find_oversized(declarations: [Declaration], edit census: Census) -> Set<Int> {
  var ids = Set<Int>()
  for id, declaration in declarations {
    if census.groups.labels[id] is none or declaration.is_builtin() { continue }
    if has_excess(declaration.body, id, edit census) { ids.put(id) }
  }

  ids
}

// Whether a term is over the bound, or one of the group that's written inside it is.
fn has_excess(term: Term, owner: Int, edit census: Census) -> Bool {
  for at, part in term.parts {
    if part.parts.is_empty() or not census.groups.would_hold(term, at) { continue }
    if has_excess(part, owner, edit census) { return true }
  }

  census.is_over(term, owner)
}

type Shrinker { census: Census, covered: read Covered, reach: Reach }

// Where a term is written, in the body of the declaration whose id is `owner`.
data Slot {
  owner: Int,
  // This is false in a direct member, and in an alias that one is written with.
  allows_pointer: Bool,
  // Whether the term is part of a value that has to get smaller.
  must_shrink: Bool,
}

// Returns new bodies, by id, for these types and for those of their groups that they still hold.
fn Shrinker.shrink_all(
  edit self,
  declarations: [Declaration],
  take ids: Set<Int>,
) -> Map<Int, Term> {
  claim every id, body in result {
    0 <= id < declarations.size
      and adds_nestable_pointers(declarations[id].body, body)
      and keeps_direct(declarations[id].body, body)
  }

  var bodies = Map<Int, Term>()
  while bodies.size < ids.size {
    id = ids.key_at(bodies.size)
    body = @shrink_body(declarations[id], id)
    ids.extend(@census.held_in_group(body, id))
    bodies[id] = body
  }

  bodies
}

fn Shrinker.shrink_body(edit self, declaration: Declaration, owner: Int) -> Term {
  claim adds_nestable_pointers(declaration.body, result) and keeps_direct(declaration.body, result)

  body = declaration.body
  if declaration.is_builtin() or (declaration.is_alias() and @reach != :aliases) { return body }
  slot = if not declaration.is_alias() {
    Slot { owner, allows_pointer: true, must_shrink: true }
  } else if @covered.has(owner) {
    // Only the members of its nested shapes can take pointers.
    Slot { owner, allows_pointer: false, must_shrink: true }
  } else {
    // A pointer around an alias's whole body would make no type smaller.
    Slot { owner, allows_pointer: true, must_shrink: false }
  }

  @shrink(body, slot)
}

fn Shrinker.shrink(edit self, term: Term, slot: Slot) -> Term {
  claim adds_nestable_pointers(term, result) and keeps_direct(term, result)
  claim if not slot.allows_pointer and has_direct_pointer(result, true) {
    has_direct_pointer(term, true)
  }

  gets_pointer = slot.must_shrink and slot.allows_pointer and @is_worth_a_pointer(term, slot.owner)

  // Behind a pointer, a term adds nothing to the value around it, so only its own size matters.
  is_behind_pointer = gets_pointer or term.head is :pointer
  must_shrink = (slot.must_shrink and not is_behind_pointer) or @census.is_over(term, slot.owner)
  var parts = List<Term>()
  for at, part in term.parts {
    allows_pointer = term.head.part_allows_pointer(at, slot.allows_pointer)
    inner = Slot { owner: slot.owner, allows_pointer, must_shrink }
    parts.push(if @census.groups.would_hold(term, at) { @shrink(part, inner) } else { part })
  }

  shrunk = Term { head: term.head, parts }
  if gets_pointer { Term { head: :pointer, parts: [shrunk] } } else { shrunk }
}

// Whether a term is a name that's within reach, and that holds or is one of the owner's group.
fn Shrinker.is_worth_a_pointer(edit self, term: Term, owner: Int) -> Bool {
  term.head is :declared(id)
    and (@reach != :names or @census.groups.labels[id] == @census.groups.labels[owner])
    and @census.count(term, owner) > 0
}
