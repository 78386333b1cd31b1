// Adds pointers where a type would otherwise contain itself.
//
// Each declaration is given a rank, and may only hold by value those of a lower rank. Any ranks at
// all would leave no cycle. Those from ranks.stet also add no pointer that isn't on one.
//
// A direct member is left alone whatever the ranks are. So they're chosen to suit the marks, and a
// model that has marks is checked for cycles afterward.

import ../refusal { Refusal }
import ../target { Target }
import ./containment { Containment, holds_only_below, ranks_rule_out_cycles }
import ./direct_cycles { check_no_cycle_is_left }
import ./pointers { with_pointers }
import ./ranks { choose_ranks }
import ./rules { adds_unnested_pointers, has_direct_pointer, sizes_are_finite }
import ./terms { Declaration }

pub fn break_cycles(edit declarations: List<Declaration>, target: Target) fails Refusal {
  claim if succeeds { sizes_are_finite(declarations, target) }
  claim if target.pointer is not none
      and (old declarations).all(each => not each.body.has_marks()) {
    succeeds
  }

  // Nothing changes but that pointers are added, and only if the target has them.
  claim declarations.size == (old declarations).size
  claim every id, declaration in declarations {
    identical(declaration, Declaration { ..(old declarations)[id], body: declaration.body })
      and adds_unnested_pointers((old declarations)[id].body, declaration.body)
      and (target.pointer is not none or declaration.body == (old declarations)[id].body)
  }

  // No direct member gains a pointer.
  claim every id, declaration in declarations {
    if has_direct_pointer(declaration.body, false) {
      has_direct_pointer((old declarations)[id].body, false)
    }
  }

  containment = Containment.of(declarations, target)
  has_marks = declarations.any(each => each.body.has_marks())
  ranks = choose_ranks(declarations, containment, target)
  for id in 0..declarations.size {
    // This is why ranks fall from each type to all that it contains.
    invariant has_marks or every done in 0..id {
      holds_only_below(declarations[done].body, ranks[done], ranks, containment)
    }

    // Ranks alone keep pointers out of aliases, unless marks stop one ranking above what it holds.
    allows_pointer = not (has_marks and declarations[id].is_alias())
    body = with_pointers(declarations[id].body, ranks[id], ranks, containment, allows_pointer)
    if target.pointer is none and body != declarations[id].body {
      fail declarations[id].refusal(:needs_pointer)
    }

    declarations[id].body = body
  }

  if has_marks { return check_no_cycle_is_left(declarations, target) }
  proof ranks_rule_out_cycles(declarations, ranks, containment, target)
}
