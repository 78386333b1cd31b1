// Checks that a random model is refused only if it has to be, and for the right definition.

import ../typedecl { Reason, Refusal }
import ./generators/random_model { random_model }
import ./generators/random_target { one_sided_target, random_target }
import ./generators/random_value_cycles { random_value_cycles }
import ./slow_models/forced_refusals { check_cycle_had_to_be_refused, meaning }
import ./support/outcomes { refusal_of }
import ./support/reader { read_model }

test "an alias is refused exactly when following it only ever leads to more aliases" {
  set_time_limit(120s)
  var refused = 0
  for seed in 0..10_000 {
    model = random_model(seed)
    lines = read_model(model)
    meaningless = lines.filter(line => meaning(line.body else panic("it's defined"), lines) is none)
    if refusal_of(model, random_target(seed))
        is some(Refusal { definition, reason: :alias_of_itself }) {
      expect meaningless.any(line => line.name == definition)
      refused += 1
    } else {
      expect meaningless == []
    }
  }

  expect refused > 200
}

test "a cycle is refused only if no choice of pointers and order would do" {
  set_time_limit(120s)
  var refused = Map<Reason, Int>()
  for seed in 0..10_000 {
    (model, target) = (random_model(seed), random_target(seed))
    refusal = refusal_of(model, target) else continue
    if refusal.reason is :grows_endlessly | :alias_of_itself { continue }
    check_cycle_had_to_be_refused(refusal, model, target)
    refused.increment(refusal.reason)
  }

  expect refused[:needs_pointer] > 200 and refused[:needs_forward_declaration] > 200
}

test "the same goes for models of value cycles, where only one kind can be declared forward" {
  set_time_limit(120s)
  var refused = 0
  for seed in 0..20_000 {
    (model, target) = (random_value_cycles(seed), one_sided_target(seed))
    refusal = refusal_of(model, target) else continue
    if refusal.reason == :alias_of_itself { continue }
    check_cycle_had_to_be_refused(refusal, model, target)
    refused += 1
  }

  expect refused > 200
}
