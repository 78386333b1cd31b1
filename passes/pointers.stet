// Adds the pointers that a choice of ranks calls for.

import ./containment { Containment, holds_only_below }
import ./rules { adds_unnested_pointers, has_direct_pointer }
import ./terms { Term }

// Points to each declaration that a term holds by value, unless that ranks below `own_rank`.
// `allows_pointer` is for the term's own place. Inside a shape, each member's mark decides.
pub fn with_pointers(
  term: Term,
  own_rank: Int,
  ranks: [Int],
  containment: Containment,
  allows_pointer: Bool = true,
) -> Term {
  claim if allows_pointer and not term.has_marks() {
    holds_only_below(result, own_rank, ranks, containment)
  }

  claim adds_unnested_pointers(term, result)
  claim if has_direct_pointer(result, false) { has_direct_pointer(term, false) }
  claim if not allows_pointer and has_direct_pointer(result, true) {
    has_direct_pointer(term, true)
  }

  claim every owner: Int {
    if containment.lists_parameters_of(term, owner) {
      containment.lists_parameters_of(result, owner)
    }
  }

  if allows_pointer and term.head is :declared(id) and ranks[id] >= own_rank {
    return Term { head: :pointer, parts: [term] }
  }

  var parts = List<Term>()
  for at, part in term.parts {
    is_held = containment.holds_part(term.head, at)
    part_allows_pointer = term.head.part_allows_pointer(at, allows_pointer)
    parts.push(
      if is_held {
        with_pointers(part, own_rank, ranks, containment, part_allows_pointer)
      } else {
        part
      }
    )
  }

  Term { head: term.head, parts }
}
