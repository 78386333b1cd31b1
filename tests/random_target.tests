// Makes variations on the plain target from a seed.

import random
import ../target { Target }
import ./plain { Ability, plain }

pub fn random_target(seed: Int) -> Target {
  var rng = random.stream(seed, 1)

  // Most models are refused without these two, so they're seldom left out.
  var target = plain(without: Ability.all.filter(ability => {
    rng.chance(if ability is :pointers | :forward_declarations { 0.1 } else { 0.4 })
  }))

  if rng.chance(0.1) { target.records.storage = :indirect }
  if rng.chance(0.2) { target.variants.storage = :indirect }
  match rng.below(6) {
    0 => target.records.forward = none
    1 => target.variants.forward = none
    else => {}
  }

  target
}
