// States the rules that are claimed of the passes. It calls none of their code, so a slip there
// can't change what a rule means.

import ../target { Naming, Target }
import ./ordering { Step }
import ./terms { Declaration, Term }

// All that has to hold of the declarations that go to the printer, and of their order.
pub spec fn can_be_written(steps: [Step], declarations: [Declaration], target: Target) -> Bool {
  sizes_are_finite(declarations, target)
    and defines_each_once(steps, declarations.size)
    and forwards_are_allowed(steps, declarations, target)
    and (target.visibility == :everywhere
      or (declares_before_use(steps, declarations, target.visibility == :from_its_start)
        and defines_before_holding(steps, declarations, target)))
}

// No type contains itself by value, whether directly, through others or as an argument.
pub spec fn sizes_are_finite(declarations: [Declaration], target: Target) -> Bool {
  every id, declaration in declarations {
    every depth: Int {
      not contains(declaration.body, id, declarations, target, depth)
    }
  }
}

// Whether a value of this term is, or has in it, a value of the declaration that has this id. It
// only looks `depth` levels down, since a type that contains itself has no bottom.
pub spec fn contains(
  term: Term,
  id: Int,
  declarations: [Declaration],
  target: Target,
  depth: Int,
) -> Bool {
  decreases depth

  if depth <= 0 { return false }
  if term.head is :declared(own) {
    if own == id { return true }
    if 0 <= own < declarations.size
        and contains(declarations[own].body, id, declarations, target, depth - 1) {
      return true
    }
  }

  any at in 0..term.parts.size {
    contains_part(term, at, declarations, target, depth - 1)
      and contains(term.parts[at], id, declarations, target, depth - 1)
  }
}

// Whether a value of this term has in it a value of the part at this position.
pub spec fn contains_part(
  term: Term,
  at: Int,
  declarations: [Declaration],
  target: Target,
  depth: Int,
) -> Bool {
  decreases depth

  depth > 0 and match term.head {
    :declared(id) => 0 <= id < declarations.size
      and contains_parameter(declarations[id].body, at, declarations, target, depth - 1)
    :native(native) => native.storage == :by_value
    :shape(shape) => match shape.kind {
      :record => target.records.storage == :by_value
      :variant => target.variants.storage == :by_value
    }
    :pointer | :parameter(_) | :nothing => false
  }
}

pub spec fn contains_parameter(
  term: Term,
  position: Int,
  declarations: [Declaration],
  target: Target,
  depth: Int,
) -> Bool {
  decreases depth

  if depth <= 0 { return false }
  if term.head is :parameter(own) and own == position { return true }
  any at in 0..term.parts.size {
    contains_part(term, at, declarations, target, depth - 1)
      and contains_parameter(term.parts[at], position, declarations, target, depth - 1)
  }
}

// Whether a term has a pointer whose nearest member around it is direct. `in_direct` is whether
// that goes for the term's own place.
pub spec fn has_direct_pointer(term: Term, in_direct: Bool) -> Bool {
  (in_direct and term.head is :pointer) or any at in 0..term.parts.size {
    has_direct_pointer(
      term.parts[at],
      if term.head is :shape(shape) {
        at < shape.marks.size and shape.marks[at]
      } else {
        in_direct
      },
    )
  }
}

// No direct member gains a pointer.
pub spec fn keeps_direct(before: Term, after: Term) -> Bool {
  has_direct_pointer(before, false) or not has_direct_pointer(after, false)
}

// Nothing changes but that pointers are added, and none of those is inside another.
pub spec fn adds_unnested_pointers(before: Term, after: Term) -> Bool {
  after == before
    or (after.head is :pointer and after.parts.size == 1 and after.parts[0] == before)
    or (after.head == before.head
      and after.parts.size == before.parts.size
      and every at in 0..before.parts.size {
        adds_unnested_pointers(before.parts[at], after.parts[at])
      })
}

// The same, but an added pointer may have more inside what it points to.
pub spec fn adds_nestable_pointers(before: Term, after: Term) -> Bool {
  after == before
    or (after.head is :pointer
      and after.parts.size == 1
      and adds_nestable_pointers(before, after.parts[0]))
    or (after.head == before.head
      and after.parts.size == before.parts.size
      and every at in 0..after.parts.size {
        adds_nestable_pointers(before.parts[at], after.parts[at])
      })
}

// No declaration changes but that pointers are added, and none of them to a direct member.
pub spec fn differ_by_pointers(before: [Declaration], after: [Declaration]) -> Bool {
  after.size == before.size and every id, declaration in after {
    identical(declaration, Declaration { ..before[id], body: declaration.body })
      and adds_nestable_pointers(before[id].body, declaration.body)
      and keeps_direct(before[id].body, declaration.body)
  }
}

// Each declaration is defined exactly once, and no step is about anything else.
pub spec fn defines_each_once(steps: [Step], count: Int) -> Bool {
  (every id in 0..count { is_defined(id, steps, steps.size) })
    and every at, step in steps { 0 <= step.id < count and not is_defined(step.id, steps, at) }
}

// A forward declaration is the first step for its type, and only if the target needs and has them.
pub spec fn forwards_are_allowed(
  steps: [Step],
  declarations: [Declaration],
  target: Target,
) -> Bool {
  every at, step in steps {
    if step.is_forward {
      target.visibility != :everywhere
        and can_forward(step.id, declarations, target)
        and not is_declared(step.id, steps, at)
    }
  }
}

pub spec fn can_forward(id: Int, declarations: [Declaration], target: Target) -> Bool {
  0 <= id < declarations.size and declarations[id].body.head is :shape(shape) and match shape.kind {
    :record => target.records.forward is not none
    :variant => target.variants.forward is not none
  }
}

pub spec fn declares_before_use(
  steps: [Step],
  declarations: [Declaration],
  sees_own_name: Bool,
) -> Bool {
  every at, step in steps {
    step.is_forward
      or (0 <= step.id < declarations.size and every used: Int {
        if declarations[step.id].body.refers_to(used) {
          is_declared(used, steps, at) or (sees_own_name and used == step.id)
        }
      })
  }
}

// A record or a variant is defined after everything that it contains. An alias needn't be.
pub spec fn defines_before_holding(
  steps: [Step],
  declarations: [Declaration],
  target: Target,
) -> Bool {
  every at, step in steps {
    step.is_forward or every held in 0..declarations.size {
      if is_made_of(step.id, held, declarations, target) { is_defined(held, steps, at) }
    }
  }
}

pub spec fn is_made_of(id: Int, held: Int, declarations: [Declaration], target: Target) -> Bool {
  0 <= id < declarations.size and declarations[id].body.head is :shape(_) and any depth: Int {
    contains(declarations[id].body, held, declarations, target, depth)
  }
}

// Whether one of the steps before `end` defines this id, or declares it forward.
pub spec fn is_declared(id: Int, steps: [Step], end: Int) -> Bool {
  any at, step in steps { at < end and step.id == id }
}

pub spec fn is_defined(id: Int, steps: [Step], end: Int) -> Bool {
  any at, step in steps { at < end and step.id == id and not step.is_forward }
}

// No two of the names are the same, and none is reserved or taken.
pub spec fn names_are_free(
  names: [Text],
  naming: Naming,
  taken: Set<Text>,
  also_reserved: Set<Text>,
) -> Bool {
  (every i in 0..names.size {
    every j in 0..i { names[i] != names[j] }
  })
    and every name in names {
      not naming.reserved.has(name) and not also_reserved.has(name) and not taken.has(name)
    }
}
