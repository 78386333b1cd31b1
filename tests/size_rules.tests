// Checks the bound on types that contain each other, on random models and targets.

import ../typedecl { render }
import ./marked_models { with_random_marks }
import ./random_target { random_target, with_cycles_allowed }
import ./random_web { random_web }
import ./reader { read_text }
import ./rules { check_rules }
import ./slow_marks { direct_members_with_pointers }
import ./slow_sizes { Holding, holdings }

// An alias's count includes the value that it stands for.
fn is_over(holding: Holding) -> Bool {
  holding.count > (if holding.is_alias { 33 } else { 32 })
}

test "no type holds more than 32 values of its group" {
  set_time_limit(120s)
  for seed in 0..400 {
    (model, target) = (random_web(seed), with_cycles_allowed(random_target(seed)))
    rendering = render(model, target)
    expect holdings(rendering.text, rendering.table, target).filter(is_over) == []
    check_rules(model, target, rendering)
  }
}

test "a record or a variant only holds more if its marks leave no way to hold fewer" {
  set_time_limit(120s)
  var accepted = 0, forced = 0
  for seed in 0..600 {
    model = with_random_marks(random_web(seed), seed)
    target = with_cycles_allowed(random_target(seed))
    rendering = render(model, target) catch refusal {
      expect refusal.reason == :direct_cycle  // mark_rules.tests judges these.
      continue
    }

    for holding in holdings(rendering.text, rendering.table, target).filter(is_over) {
      expect holding.is_alias or holding.count == holding.least
      forced += 1
    }

    expect direct_members_with_pointers(read_text(rendering.text)) == []
    check_rules(model, target, rendering)
    accepted += 1
  }

  expect accepted > 300 and forced > 0
}
