// Sorts declarations so that each comes after those it mentions, as far as cycles allow, and adds
// forward declarations for the rest.

import graph { Graph }
import ../refusal { Refusal }
import ../target { Target }
import ./containment { Containment }
import ./graphs { mention_graph }
import ./terms { Declaration }

// A definition, or a forward declaration, of the declaration that has this id.
pub data Step { id: Int, is_forward: Bool = false }

// No declaration may contain itself by value.
pub fn arrange(declarations: [Declaration], target: Target) -> List<Step> fails Refusal {
  claim if target.visibility == :everywhere { succeeds }
  claim if succeeds and target.visibility != :everywhere {
    declares_before_use(result, declarations, target.visibility == :from_its_start)
  }

  preferred = mention_graph(declarations).strongly_connected_components().order.map(id => Int(id))
  if target.visibility == :everywhere { return preferred.map(id => Step { id }) }
  order = definition_order(declarations, preferred, target)
  with_forward_declarations(declarations, order, target.visibility == :from_its_start)
}

// Departs from the preferred order where a forward declaration wouldn't do.
fn definition_order(declarations: [Declaration], preferred: [Int], target: Target) -> List<Int>
    fails Refusal {
  needs = needs_graph(declarations, target)
  _ = needs.reverse_toposort() catch cycle {
    fail declarations[Int(cycle.nodes[0]) % declarations.size].refusal(:needs_forward_declaration)
  }

  // allow(slow-guard): it's one pass over the starts, which the search visits anyway.
  needs.postorder(preferred).map(node => Int(node)).filter(node => node < declarations.size)
}

// Has two nodes for each declaration. Node `id` is that it's defined, and node `count + id` is that
// its size is known. Those differ for an alias, which can be defined while its body is incomplete.
pub fn needs_graph(declarations: [Declaration], target: Target) -> Graph {
  count = declarations.size
  containment = Containment.of(declarations, target)
  Graph.filled_by(2 * count, (edges, node) => {
    id = node % count
    declaration = declarations[id]
    if node >= count or not declaration.is_alias() {
      for held in containment.held_by(declaration.body) { edges.add(count + held) }
    }

    if node >= count { return edges.add(id) }
    for mentioned in declaration.body.mentions() {
      is_own_name = mentioned == id and target.visibility == :from_its_start
      can_forward = declarations[mentioned].forward_syntax(target) is not none
      if not is_own_name and not can_forward { edges.add(mentioned) }
    }
  })
}

fn with_forward_declarations(
  declarations: [Declaration],
  order: [Int],
  sees_own_name: Bool,
) -> List<Step> {
  claim declares_before_use(result, declarations, sees_own_name)

  var steps = List<Step>(), declared = Set<Int>()
  for id in order {
    invariant declares_before_use(steps, declarations, sees_own_name)
    invariant every known in declared { is_declared(known, steps, steps.size) }

    mentions = declarations[id].body.mentions()
    for at, mentioned in mentions {
      invariant declares_before_use(steps, declarations, sees_own_name)
      invariant every known in declared { is_declared(known, steps, steps.size) }
      invariant every done in mentions[..at] {
        declared.has(done) or (sees_own_name and done == id)
      }

      if sees_own_name and mentioned == id { continue }
      if declared.add(mentioned) { steps.push(Step { id: mentioned, is_forward: true }) }
    }

    declared.add(id)
    steps.push(Step { id })
  }

  steps
}

spec fn declares_before_use(
  steps: [Step],
  declarations: [Declaration],
  sees_own_name: Bool,
) -> Bool {
  every at, step in steps {
    step.is_forward
      or (0 <= step.id < declarations.size and every used: Int {
        if declarations[step.id].body.refers_to(used) {
          is_declared(used, steps, at) or (sees_own_name and used == step.id)
        }
      })
  }
}

// Whether one of the steps before `end` defines this id, or declares it forward.
spec fn is_declared(id: Int, steps: [Step], end: Int) -> Bool {
  any at, step in steps { at < end and step.id == id }
}
