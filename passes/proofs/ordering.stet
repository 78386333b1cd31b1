// What each stage of the sort hands to the next, and why that's enough for the rules.

part of ordering

spec fn has_each_once(ids: [Int], count: Int) -> Bool {
  (every id in 0..count { ids.has(id) })
    and every at, id in ids { 0 <= id < count and not ids[..at].has(id) }
}

// Whether a definition can use this name before it's defined.
spec fn can_use_early(used: Int, id: Int, declarations: [Declaration], target: Target) -> Bool {
  can_forward(used, declarations, target) or (used == id and target.visibility == :from_its_start)
}

spec fn lists_names(needed: [Int], id: Int, declarations: [Declaration], target: Target) -> Bool {
  0 <= id < declarations.size and every used: Int {
    if declarations[id].body.refers_to(used) {
      0 <= used < declarations.size
        and (needed.has(used) or can_use_early(used, id, declarations, target))
    }
  }
}

spec fn names_come_first(order: [Int], declarations: [Declaration], target: Target) -> Bool {
  every at, id in order { lists_names(order[..at], id, declarations, target) }
}

spec fn contents_come_first(order: [Int], declarations: [Declaration], target: Target) -> Bool {
  every at, id in order {
    every held in 0..declarations.size {
      if is_made_of(id, held, declarations, target) { order[..at].has(held) }
    }
  }
}

spec fn lists_held(
  needed: [Int],
  id: Int,
  declarations: [Declaration],
  containment: Containment,
) -> Bool {
  0 <= id < declarations.size and every held: Int {
    if containment.holds(declarations[id].body, held) {
      0 <= held < declarations.size and needed.has(declarations.size + held)
    }
  }
}

spec fn lists_sizes(
  needs: [List<Int>],
  declarations: [Declaration],
  containment: Containment,
) -> Bool {
  count = declarations.size
  needs.size == 2 * count and every id, declaration in declarations {
    needs[count + id].has(id)
      and lists_held(needs[count + id], id, declarations, containment)
      and (declaration.body.head is not :shape(_)
        or lists_held(needs[id], id, declarations, containment))
  }
}

// The positions at which sizes become known serve as ranks, which fall from a type to all it holds.
proof fn contents_have_lower_positions(
  declarations: [Declaration],
  needs: [List<Int>],
  positions: [Int],
  containment: Containment,
  target: Target,
) {
  require containment.covers(declarations, target), lists_sizes(needs, declarations, containment)
  require positions.size >= needs.size
  require every node, needed in needs {
    every other in needed {
      0 <= other < positions.size and positions[other] < positions[node]
    }
  }

  claim every id in 0..declarations.size {
    every held in 0..declarations.size {
      if is_made_of(id, held, declarations, target) { positions[held] < positions[id] }
    }
  }

  count = declarations.size
  ranks = positions[count..2 * count]
  prove every id, declaration in declarations {
    holds_only_below(declaration.body, ranks[id], ranks, containment)
  } by {
    each_held_is_below(declaration.body, ranks[id], ranks, containment)
  }

  prove every id, declaration in declarations {
    every held in 0..count {
      every depth: Int {
        if declaration.body.head is :shape(_)
            and contains(declaration.body, held, declarations, target, depth) {
          positions[held] < positions[id]
        }
      }
    }
  } by {
    contained_is_below(
      declaration.body,
      held,
      positions[id],
      declarations,
      ranks,
      containment,
      target,
      depth,
    )
  }
}

// The rules that hold of the steps so far.
spec fn is_sound(steps: [Step], declarations: [Declaration], target: Target) -> Bool {
  (every at, step in steps {
    0 <= step.id < declarations.size and not is_defined(step.id, steps, at)
  })
    and forwards_are_allowed(steps, declarations, target)
    and defines_before_holding(steps, declarations, target)
    and declares_before_use(steps, declarations, target.visibility == :from_its_start)
}

proof fn adding_a_step(steps: [Step], step: Step, declarations: [Declaration], target: Target) {
  require is_sound(steps, declarations, target), target.visibility != :everywhere
  require 0 <= step.id < declarations.size, not is_defined(step.id, steps, steps.size)
  require if step.is_forward {
    can_forward(step.id, declarations, target) and not is_declared(step.id, steps, steps.size)
  } else {
    every used: Int {
      if declarations[step.id].body.refers_to(used) {
        is_declared(used, steps, steps.size)
          or (used == step.id and target.visibility == :from_its_start)
      }
    }
  }

  require step.is_forward or every held in 0..declarations.size {
    if is_made_of(step.id, held, declarations, target) { is_defined(held, steps, steps.size) }
  }

  claim is_sound(steps + [step], declarations, target)
  claim every id: Int {
    is_declared(id, steps + [step], steps.size + 1)
      == (is_declared(id, steps, steps.size) or id == step.id)
  }

  claim every id: Int {
    is_defined(id, steps + [step], steps.size + 1)
      == (is_defined(id, steps, steps.size) or (id == step.id and not step.is_forward))
  }
}
