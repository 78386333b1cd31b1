// Refuses a model whose direct members have kept a cycle from getting its pointer.

import ../refusal { Refusal }
import ../target { Target }
import ./containment { Containment, each_held_is_below, holds_only_below, ranks_rule_out_cycles }
import ./rules { sizes_are_finite }
import ./terms { Declaration }

pub fn check_no_cycle_is_left(declarations: [Declaration], target: Target) fails Refusal {
  claim if succeeds { sizes_are_finite(declarations, target) }

  // A component's number is above those of all the others that it leads to, so it serves as a rank.
  containment = Containment.of(declarations, target)
  components =
    containment.graph(declarations).strongly_connected_components().labels.map(label => Int(label))
  for id, declaration in declarations {
    invariant every done in 0..id {
      holds_only_below(declarations[done].body, components[done], components, containment)
    }

    if containment.held_by(declaration.body).any(held => components[held] >= components[id]) {
      fail direct_cycle(declarations, components, containment)
    }

    proof each_held_is_below(declaration.body, components[id], components, containment)
  }

  proof ranks_rule_out_cycles(declarations, components, containment, target)
}

// Names a definition that has a direct member on a cycle, and prefers the model's to a builtin.
fn direct_cycle(
  declarations: [Declaration],
  components: [Int],
  containment: Containment,
) -> Refusal {
  links = containment.direct_links(declarations).keys()
  on_cycles = links.filter(((holder, held)) => components[holder] == components[held])
  (id, _) = on_cycles.min_by(((holder, _)) => declarations[holder].is_builtin())
    else panic("any other cycle was broken")
  declarations[id].refusal(:direct_cycle)
}
