// Counts how many values of its own group a type holds. A group is the types that would all contain
// each other by value if there were no pointers.

import ../target { Target }
import ./containment { Containment }
import ./terms { Declaration, Shape, Term }

// `labels` numbers each declaration's group, if it's in one.
pub type Groups { containment: Containment, pub readonly labels: List<Int?> }

// The declarations have no pointers yet.
pub fn Groups.of(declarations: [Declaration], target: Target) -> Groups {
  containment = Containment.of(declarations, target)
  labels = containment.graph(declarations).cycles()
  Groups { containment, labels }
}

// Whether a term would hold the part at this position by value, if there were no pointers.
pub fn Groups.would_hold(self, term: Term, position: Int) -> Bool {
  term.head is :pointer or @containment.holds_part(term.head, position)
}

// Whether a term in this use's body is one of the group that's being counted. If Node is, then so
// is Pair<Node>.
fn Groups.has(self, term: Term, use: Use) -> Bool {
  if term.head is :parameter(at) { return use.arguments[at] is not none }
  if term.head is :declared(id) and use.group is not none and @labels[id] == use.group {
    return true
  }

  for at, part in term.parts {
    if @would_hold(term, at) and @has(part, use) { return true }
  }

  false
}

// A declaration, with all that its count depends on.
data Use {
  id: Int,
  // This is none for a generic type that's only in the group by its arguments, so that all groups
  // share its counts.
  group: Int?,
  // Each argument's count, if it's one of the group.
  arguments: List<Int?>,
}

pub type Census {
  pub readonly groups: read Groups,
  declarations: [Declaration],
  containment: Containment,
  // The lowest count that's over the bound. Counts stop there, or they could double at each type.
  too_many: Int,
  counts: Map<Use, Int>,
}

// The declarations have no cycle left.
pub fn Census.new(
  declarations: [Declaration],
  groups: Groups,
  target: Target,
  max_held: Size,
) -> Census {
  containment = Containment.of(declarations, target)
  too_many = max_held + 2  // That's the value itself, and one more than it may hold.
  Census { groups, declarations, containment, too_many, counts: Map() }
}

// The ids of the declarations of the owner's group that a term holds by value.
pub fn Census.held_in_group(self, term: Term, owner: Int) -> List<Int> {
  @containment.held_by(term).filter(id => @groups.labels[id] == @groups.labels[owner])
}

// Whether a term in the owner's body holds too many.
pub fn Census.is_over(edit self, term: Term, owner: Int) -> Bool {
  // A value is counted where it's named, so a shape's count lacks its own.
  uncounted = if term.head is :shape(_) { 1 } else { 0 }
  @count(term, owner) + uncounted >= @too_many
}

// How many values of the owner's group are in one of this term. It's exact below `too_many`.
pub fn Census.count(edit self, term: Term, owner: Int) -> Int {
  arguments: List<Int?> = @declarations[owner].parameters.map(_ => none)
  use = Use { id: owner, group: @groups.labels[owner], arguments }
  loop {
    var missing = List<Use>()
    count = @tally(term, use, edit missing)
    if missing.is_empty() { return count }
    @count_uses(missing)
  }
}

// This keeps its own stack, since a chain of types may be as long as the model.
fn Census.count_uses(edit self, take waiting: List<Use>) {
  while waiting.pop() is some(use) {
    if @counts.has(use) { continue }
    var missing = List<Use>()
    count = @tally(@declarations[use.id].body, use, edit missing)
    if missing.is_empty() {
      @counts[use] = count
    } else {
      waiting.push(use)
      waiting.append(missing)
    }
  }
}

// Counts a term in this use's body. The result means nothing if that adds any uses to `missing`.
fn Census.tally(self, term: Term, use: Use, edit missing: List<Use>) -> Int {
  if term.head is :parameter(at) { return use.arguments[at] else 0 }
  missing_before = missing.size
  counts = List.filled_by(term.parts.size, at => {
    if @containment.holds_part(term.head, at) {
      @tally(term.parts[at], use, edit missing)
    } else {
      0
    }
  })

  if term.head is :shape(Shape { kind: :variant, .. }) { return counts.max() else 0 }
  :declared(id) = term.head else return counts.sum()
  if missing.size > missing_before or not @groups.has(term, use) { return 0 }
  inner = Use {
    id,
    group: if @groups.labels[id] == use.group { use.group } else { none },
    arguments: List.filled_by(counts.size, at => {
      if @groups.has(term.parts[at], use) { counts[at] } else { none }
    }),
  }

  held = @counts.get(inner) else {
    missing.push(inner)
    return 0
  }

  is_counted = not @declarations[id].is_alias() and not @declarations[id].is_builtin()
  min(if is_counted { held + 1 } else { held }, @too_many)
}
