// Checks the bound on types that contain each other, on random models and targets.

import ../typedecl { render }
import ./generators/random_large_group { random_large_group }
import ./generators/random_marks { with_random_marks }
import ./generators/random_target { random_target, with_cycles_allowed }
import ./slow_models/marks { direct_members_with_pointers }
import ./slow_models/rule_checks { check_rules }
import ./slow_models/sizes { Holding, holdings }
import ./support/outcomes { with_no_bound }

// An alias's count includes the value that it stands for.
fn is_over(holding: Holding) -> Bool {
  holding.count > (if holding.is_alias { 33 } else { 32 }) or holding.in_uses > 32
}

test "no type holds more than 32 values of its group" {
  set_time_limit(120s)
  for seed in 0..400 {
    (model, target) = (random_large_group(seed), with_cycles_allowed(random_target(seed)))
    rendering = render(model, target)
    expect holdings(rendering.text, rendering.table, target).filter(is_over) == []
    check_rules(model, target, rendering)
  }
}

test "a record or a variant only holds more if its marks leave no way to hold fewer" {
  set_time_limit(120s)
  var accepted = 0, forced = 0
  for seed in 0..600 {
    model = with_random_marks(random_large_group(seed), seed)
    target = with_cycles_allowed(random_target(seed))
    rendering = render(model, target) catch refusal {
      expect refusal.reason == :direct_cycle  // mark_rules.tests judges these.
      continue
    }

    for holding in holdings(rendering.text, rendering.table, target).filter(is_over) {
      expect holding.is_alias or holding.count <= max(32, holding.least)
      forced += 1
    }

    expect direct_members_with_pointers(model, rendering) == []
    check_rules(model, target, rendering)
    accepted += 1
  }

  expect accepted > 300 and forced > 0
}

test "a model within the bound only has the pointers that break its cycles" {
  set_time_limit(120s)
  var within = 0, over = 0
  for seed in 0..600 {
    model = if seed % 2 == 0 {
      random_large_group(seed)
    } else {
      with_random_marks(random_large_group(seed), seed)
    }

    target = random_target(seed)
    (text, table) = with_no_bound(model, target) catch _ { continue }
    bounded = render(model, target)  // So the bound causes no refusal.
    if holdings(text, table, target).any(is_over) {
      over += 1
    } else {
      expect bounded.text == text
      within += 1
    }
  }

  expect within > 100 and over > 100
}
