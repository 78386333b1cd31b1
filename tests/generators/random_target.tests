// Makes variations on the plain target from a seed.

import random { Rng }
import ../../model {
  Definition, Type, alias, builtin, case, field, int64, list, parameter, record, string, variant,
}
import ../../target { Builtin, Casing, Naming, Target, scalar }
import ../support/plain { Ability, plain }

pub fn random_target(seed: Int) -> Target {
  var rng = random.stream(seed, 1)

  // Most models are refused without these two, so they're seldom left out.
  var target = plain(without: Ability.all.filter(ability => {
    rng.chance(if ability is :pointers | :forward_declarations { 0.1 } else { 0.4 })
  }))

  if rng.chance(0.1) { target.records.storage = :indirect }
  if rng.chance(0.2) { target.variants.storage = :indirect }
  match rng.below(6) {
    0 => target.records.forward = none
    1 => target.variants.forward = none
    else => {}
  }

  target.builtins = random_builtins(edit rng)
  target.type_naming = random_naming(edit rng)
  target.records.member_naming = random_naming(edit rng)
  target.variants.member_naming = random_naming(edit rng)
  target
}

pub fn with_cycles_allowed(take target: Target) -> Target {
  able = plain()
  target.pointer = able.pointer
  target.records.forward = able.records.forward
  target.variants.forward = able.variants.forward
  target
}

// It has generics and reads in order, and can declare only records forward, or only variants.
pub fn one_sided_target(seed: Int) -> Target {
  var target = with_cycles_allowed(random_target(seed))
  target.generics = plain().generics
  if target.visibility == :everywhere { target.visibility = :from_its_start }
  if seed % 2 == 0 { target.records.forward = none } else { target.variants.forward = none }
  target
}

const reservable: List<Text> = [
  "type", "Type", "type_", "Type_", "A", "AB", "a_b", "b", "B2", "T2", "List",
]

pub fn random_naming(edit rng: Rng) -> Naming {
  casing = Casing.all[rng.below(Casing.all.size)]
  Naming { casing, reserved: Set.of(reservable.filter(_ => rng.chance(0.4))) }
}

// No random model mentions these, so a test can pass them as arguments and see where each one goes.
pub const markers: List<Type> = [builtin("first"), builtin("second")]

const t: Type = parameter("T")

// Some are like C's. Others are aliases, are recursive, have inline shapes or use each other.
const definable: List<Definition> = [
  record("list", [field("items", builtin("array", [t])), field("count", int64)], ["T"]),
  alias("list", builtin("array", [t]), ["T"]),
  variant(
    "list",
    [case("empty"), case("more", :record([field("head", t), field("rest", list(t))]))],
    ["T"],
  ),
  record("optional", [field("is_present", int64), field("payload", t)], ["T"]),
  variant("optional", [case("absent"), case("present", t)], ["T"]),
  record("map", [field("keys", list(string)), field("values", list(t))], ["T"]),
  alias("map", list(:record([field("key", string), field("entry", t)])), ["T"]),
  alias("string", list(int64)),
]

fn random_builtins(edit rng: Rng) -> Map<Text, Builtin> {
  var builtins = Map<Text, Builtin>()
  for name in ["int64", "string", "first", "second"] { builtins[name] = scalar("@{name}") }
  for name in ["list", "map", "array"] { builtins[name] = :native("@{name}<$1>", :indirect) }
  builtins["optional"] = :native("@optional<$1>", :by_value)
  if rng.chance(0.5) { return builtins }
  for definition in definable {
    if rng.chance(0.3) { builtins[definition.name] = :defined(definition) }
  }

  builtins
}

pub fn wrapping_target(seed: Int) -> Target {
  var target = with_cycles_allowed(random_target(seed))
  target.builtins["optional"] = :native("@optional<$1>", :by_value)
  target.optional_wrapper = "@wrapper<$1>"
  target
}
