// Sorts declarations so that each comes after those it mentions, as far as cycles allow, and adds
// forward declarations for the rest.

part proofs/ordering

import graph { Graph }
import ../refusal { Refusal }
import ../target { Target }
import ./containment {
  Containment, contained_is_below, each_held_is_below, holds_only_below, ranks_fall,
}
import ./graphs { mention_graph, positions_in }
import ./rules {
  can_forward, contains, declares_before_use, defines_before_holding, defines_each_once,
  forwards_are_allowed, is_declared, is_defined, is_made_of,
}
import ./terms { Declaration }

// A definition, or a forward declaration, of the declaration that has this id.
pub data Step { id: Int, is_forward: Bool = false }

// A declaration that contains itself by value would be refused, if the target reads in order.
pub fn arrange(declarations: [Declaration], target: Target) -> List<Step> fails Refusal {
  claim if target.visibility == :everywhere { succeeds }
  claim if succeeds { defines_each_once(result, declarations.size) }
  claim if succeeds { forwards_are_allowed(result, declarations, target) }
  claim if succeeds and target.visibility != :everywhere {
    declares_before_use(result, declarations, target.visibility == :from_its_start)
      and defines_before_holding(result, declarations, target)
  }

  preferred = mention_graph(declarations).strongly_connected_components().order.map(id => Int(id))
  if target.visibility == :everywhere {
    return by_position(declarations.size, positions_in(preferred)).map(id => Step { id })
  }

  with_forward_declarations(declarations, definition_order(declarations, preferred, target), target)
}

// The ids from 0 to `count`, in the order of their positions.
fn by_position(count: Size, positions: [Int]) -> List<Int> {
  require count <= positions.size
  claim has_each_once(result, count)
  claim every later in 0..result.size {
    every at in 0..later { positions[result[at]] <= positions[result[later]] }
  }

  var ids = List.filled_by(count, id => id)
  ids.sort_by_int(id => positions[id])
  ids
}

// Departs from the preferred order where a forward declaration wouldn't do.
fn definition_order(declarations: [Declaration], preferred: [Int], target: Target) -> List<Int>
    fails Refusal {
  claim if succeeds { has_each_once(result, declarations.size) }
  claim if succeeds { names_come_first(result, declarations, target) }
  claim if succeeds { contents_come_first(result, declarations, target) }

  containment = Containment.of(declarations, target)
  needs = all_needs(declarations, containment, target)
  starts = preferred + List.filled_by(needs.size, node => node)

  // allow(slow-guard): it's one pass over the starts, which the search visits anyway.
  positions = positions_in(Graph.of_lists(needs).postorder(starts).map(node => Int(node)))
  for node, needed in needs {
    // Only a need that closes a cycle leads to a later position.
    if needed.first_where(other => positions[other] >= positions[node]) is some(other) {
      fail declarations[other % declarations.size].refusal(:needs_forward_declaration)
    }
  }

  proof contents_have_lower_positions(declarations, needs, positions, containment, target)
  by_position(declarations.size, positions)
}

// A graph with two nodes for each declaration. Node `id` is that it's defined, and node
// `count + id` is that its size is known. Those differ for an alias, which can be defined while its
// body is incomplete.
pub fn all_needs(
  declarations: [Declaration],
  containment: Containment,
  target: Target,
) -> List<List<Int>> {
  claim result.size == 2 * declarations.size
  claim every id in 0..declarations.size { lists_names(result[id], id, declarations, target) }
  claim lists_sizes(result, declarations, containment)

  count = declarations.size
  List.filled_by(count, id => needs_to_define(id, declarations, containment, target))
    + List.filled_by(count, id => sizes_held_by(id, declarations, containment) + [id])
}

fn needs_to_define(
  id: Int,
  declarations: [Declaration],
  containment: Containment,
  target: Target,
) -> List<Int> {
  require 0 <= id < declarations.size
  claim lists_names(result, id, declarations, target)
  claim declarations[id].body.head is not :shape(_)
    or lists_held(result, id, declarations, containment)

  names = declarations[id].body.mentions().filter(mentioned => {
    is_own_name = mentioned == id and target.visibility == :from_its_start
    declarations[mentioned].forward_syntax(target) is none and not is_own_name
  })

  if declarations[id].is_alias() {
    names
  } else {
    sizes_held_by(id, declarations, containment) + names
  }
}

fn sizes_held_by(id: Int, declarations: [Declaration], containment: Containment) -> List<Int> {
  containment.held_by(declarations[id].body).map(held => declarations.size + held)
}

fn with_forward_declarations(
  declarations: [Declaration],
  order: [Int],
  target: Target,
) -> List<Step> {
  proved require target.visibility != :everywhere
  proved require has_each_once(order, declarations.size),
    names_come_first(order, declarations, target)
  proved require contents_come_first(order, declarations, target)
  claim defines_before_holding(result, declarations, target)
  claim defines_each_once(result, declarations.size)
  claim forwards_are_allowed(result, declarations, target)
  claim declares_before_use(result, declarations, target.visibility == :from_its_start)

  sees_own_name = target.visibility == :from_its_start
  var steps = List<Step>(), declared = Set<Int>()
  for position, id in order {
    // What's defined so far is the start of the order, which has all that the next type needs.
    invariant every known: Int {
      order[..position].has(known) == is_defined(known, steps, steps.size)
    }

    invariant every known: Int { declared.has(known) == is_declared(known, steps, steps.size) }

    mentions = declarations[id].body.mentions()
    for at, mentioned in mentions {
      invariant is_sound(steps, declarations, target)
      invariant every known: Int { declared.has(known) == is_declared(known, steps, steps.size) }
      invariant every known: Int {
        order[..position].has(known) == is_defined(known, steps, steps.size)
      }

      invariant every done in mentions[..at] {
        declared.has(done) or (sees_own_name and done == id)
      }

      if sees_own_name and mentioned == id { continue }
      if declared.add(mentioned) {
        proof adding_a_step(steps, Step { id: mentioned, is_forward: true }, declarations, target)
        steps.push(Step { id: mentioned, is_forward: true })
      }
    }

    declared.add(id)
    proof adding_a_step(steps, Step { id }, declarations, target)
    steps.push(Step { id })
  }

  steps
}
