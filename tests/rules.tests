// Checks the rules in NOTES.md on the text that's emitted for random models and random targets.

import ../typedecl { render }
import ./generators/random_model { random_model }
import ./generators/random_target { one_sided_target, random_target }
import ./generators/random_value_cycles { random_value_cycles }
import ./slow_models/rule_checks {
  check_order, check_pointers_are_on_cycles, check_rules, check_sizes_are_finite,
}
import ./support/reader { read_text }

test "the rules hold for random models and targets" {
  set_time_limit(120s)
  var accepted = 0
  var with_pointers = 0
  var with_forwards = 0
  var with_specializations = 0
  var with_defined_builtins = 0
  for seed in 0..10_000 {
    (model, target) = (random_model(seed), random_target(seed))
    rendering = render(model, target) catch refusal {
      // refusals.tests checks that it had to be refused.
      expect match refusal.reason {
        :needs_pointer => target.pointer is none
        :needs_forward_declaration =>
          target.records.forward is none or target.variants.forward is none
        :grows_endlessly | :alias_of_itself => true
        else => false
      }

      continue
    }

    check_rules(model, target, rendering)

    accepted += 1
    if rendering.text.contains("*") { with_pointers += 1 }
    if rendering.text.contains("forward") { with_forwards += 1 }
    if rendering.table.any(link => not link.source.arguments.is_empty()) {
      with_specializations += 1
    }

    if rendering.table.any(link => link.source.origin is :builtin(_)) { with_defined_builtins += 1 }
  }

  expect accepted > 5000
    and [with_pointers, with_forwards, with_specializations, with_defined_builtins].all(
      n => n > 500
    )
}

test "pointers and order are right for models of value cycles, where one kind is declared forward" {
  set_time_limit(120s)
  var accepted = 0
  for seed in 0..20_000 {
    target = one_sided_target(seed)

    // See refusals.tests.
    rendering = render(random_value_cycles(seed), target) catch _ { continue }
    lines = read_text(rendering.text)
    check_sizes_are_finite(lines, target)
    check_pointers_are_on_cycles(lines, target)
    check_order(lines, target)
    accepted += 1
  }

  expect accepted > 5000
}
