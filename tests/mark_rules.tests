// Checks the rules for direct members on random models and targets.

import ../model { Definition }
import ../target { Target }
import ../typedecl { Rendering, render }
import ./generators/random_large_group { random_large_group }
import ./generators/random_marks { with_random_marks, without_marks }
import ./generators/random_model { random_model }
import ./generators/random_target { one_sided_target, random_target, with_cycles_allowed }
import ./generators/random_value_cycles { random_ring, random_value_cycles }
import ./slow_models/forced_refusals { check_cycle_had_to_be_refused }
import ./slow_models/marks { direct_members_with_pointers, is_direct }
import ./slow_models/rule_checks { check_rules }
import ./support/outcomes { refusal_of }
import ./support/reader { Line, read_text }

type Outcome = unchanged | named_a_shape | moved_a_pointer | refused_for_marks | refused_anyway

test "the rules hold for random models with marks" {
  set_time_limit(120s)
  var outcomes = Map<Outcome, Int>()
  for seed in 0..10_000 {
    outcomes.increment(check(with_random_marks(random_model(seed), seed), random_target(seed)))
  }

  expect Outcome.all.all(outcome => outcomes[outcome] > 50)
}

test "the rules hold for models of value cycles with marks" {
  set_time_limit(120s)
  var outcomes = Map<Outcome, Int>()
  for seed in 0..10_000 {
    model = if seed % 5 == 0 { random_value_cycles(seed) } else { random_ring(seed) }
    target = if seed % 3 == 0 { one_sided_target(seed) } else { random_target(seed) }
    outcomes.increment(check(with_random_marks(model, seed), target))
  }

  expect outcomes[:moved_a_pointer] > 300 and outcomes[:refused_for_marks] > 300
}

test "the rules hold for larger models with marks, whose arguments are often builtins" {
  set_time_limit(120s)
  var outcomes = Map<Outcome, Int>()
  for seed in 0..600 {
    var target = with_cycles_allowed(random_target(seed))
    if seed % 4 > 0 { target.generics = none }
    outcomes.increment(check(with_random_marks(random_large_group(seed), seed), target))
  }

  expect outcomes[:moved_a_pointer] > 100
}

fn check(model: [Definition], target: Target) -> Outcome {
  unmarked = without_marks(model)
  rendering = render(model, target) catch refusal {
    is_same = refusal_of(unmarked, target) == refusal
    expect is_same or target.pointer is not none
    if refusal.reason is :grows_endlessly | :alias_of_itself {
      expect refusal_of(unmarked, target)?.reason == refusal.reason
      return :refused_anyway
    }

    check_cycle_had_to_be_refused(
      refusal,
      if target.pointer is none { unmarked } else { model },
      target,
    )
    return if is_same { :refused_anyway } else { :refused_for_marks }
  }

  lines = read_text(rendering.text)
  check_rules(model, target, rendering)
  expect direct_members_with_pointers(model, rendering) == []
  expect target.pointer is none or not nests_a_direct_member(lines)

  // Naming a shape may even get a model accepted, since it can then be declared forward.
  if target.pointer is not none
      and names_a_marked_shape(rendering, render(unmarked, with_cycles_allowed(target))) {
    return :named_a_shape
  }

  usual = render(unmarked, target)
  if direct_members_with_pointers(model, usual) != [] { return :moved_a_pointer }
  expect rendering.text == usual.text and rendering.table == usual.table
  :unchanged
}

fn nests_a_direct_member(lines: [Line]) -> Bool {
  members = lines.filter_map(line => line.body).flat_map(body => body.parts)
  members
    .flat_map(member => member.parts)
    .flat_map(held => held.subtrees())
    .any(tree => { is_direct(tree) and tree.parts[0].label != "nothing" })
}

fn names_a_marked_shape(rendering: Rendering, usual: Rendering) -> Bool {
  rendering.table.any(row => {
    row.source.origin is :inline(_, _, _)
      and row.members.any((name, _) => name.starts_with("direct"))
      and usual.table.all(other => other.source != row.source)
  })
}
