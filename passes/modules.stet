// Sorts a model's modules, so that each comes after those that it depends on.

import graph { Graph }
import ../links { Module, Origin }
import ../model { Definition }
import ../refusal { Refusal }
import ./resolve { is_valid_name }
import ./terms { Declaration }

pub type ModuleOrder {
  // `builtins`, and then the model's by their earliest definitions. A module's id is its position.
  pub readonly modules: Set<Module>,
  // The modules' ids, in the order that their files come in.
  pub readonly order: List<Int>,
  // The id of the module of each definition, and of each defined builtin.
  owners: Map<Origin, Int>,
}

// `declarations` are what `prepare` returns for the model.
pub fn ModuleOrder.of(
  model: [Definition],
  declarations: [Declaration],
  allows_cycles: Bool,
) -> ModuleOrder fails Refusal {
  var modules = Set.of([Module.builtins]), owners = Map<Origin, Int>()
  for id, declaration in declarations {
    module: Module = match declaration.origin {
      :definition(_) if is_valid_name(model[id].module) => :named(model[id].module)
      :definition(_) => fail declaration.refusal(:invalid_name(model[id].module))
      :builtin(_) => :builtins
      :inline(_, _, _) => continue
    }

    modules.add(module)
    owners[declaration.origin] = modules.position(module) else panic("it was just added")
  }

  links = links_between(declarations, owners)
  needs = Graph.from_edges(modules.size, links.keys()) else panic("each link is between modules")
  if not allows_cycles {
    _ = needs.reverse_toposort() catch cycle {
      maker = links[(cycle.nodes[0], cycle.nodes[1])]
      names = cycle.nodes.map(id => modules.key_at(id).wanted_name())
      fail declarations[maker].refusal(:module_cycle(names))
    }
  }

  ModuleOrder { modules, order: earliest_first(needs), owners }
}

// The id of the module that a type belongs to. A native builtin has none.
pub fn ModuleOrder.owner(self, origin: Origin) -> Int? {
  if origin is :inline(owner, _, _) { @owner(owner) } else { @owners.get(origin) }
}

// For each module and another that it depends on, the id of the first definition that links them.
fn links_between(declarations: [Declaration], owners: Map<Origin, Int>) -> Map<(Int, Int), Int> {
  var links = Map<(Int, Int), Int>()
  for id, declaration in declarations {
    // A named shape counts by way of its owner, which may have dropped it as an ignored argument.
    from = owners.get(declaration.origin) else continue
    var waiting = declaration.body.mentions()
    while waiting.pop() is some(mentioned) {
      if owners.get(declarations[mentioned].origin) is some(to) {
        if to != from and not links.has((from, to)) { links[(from, to)] = id }
      } else {
        waiting.append(declarations[mentioned].body.mentions())
      }
    }
  }

  links
}

// Of the nodes whose successors have all come, the lowest comes next. A cycle's come together.
fn earliest_first(needs: Graph) -> List<Int> {
  components = needs.strongly_connected_components()
  (labels, groups) = (components.labels, components.to_lists().map(group => group.sorted()))
  var unmet = List.filled(groups.size, 0), ready = Heap<Int>(), order = List<Int>()
  for node, label in labels {
    unmet[label] += needs.successors(node).count(other => labels[other] != label)
  }

  // A group waits in the heap as its lowest node.
  for label, group in groups {
    if unmet[label] == 0 { ready.push(group[0], is_lower) }
  }

  needed_by = needs.reversed()
  while ready.pop(is_lower) is some(lowest) {
    for node in groups[labels[lowest]] {
      order.push(node)
      for other in needed_by.successors(node) {
        label = labels[other]
        if label == labels[node] { continue }
        unmet[label] -= 1
        if unmet[label] == 0 { ready.push(groups[label][0], is_lower) }
      }
    }
  }

  order
}

fn is_lower(a: Int, b: Int) -> Bool { a < b }
