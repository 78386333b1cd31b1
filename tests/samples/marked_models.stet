// Small recursive models that have direct members, and ways to change any model's marks.

import random
import ../../model {
  Case, Definition, Type, case, field, int32, int64, list, named, optional, parameter, record,
  string, variant,
}

// An expression is a number, or else the given case.
pub fn expr_with(name: Str, holds: Type, is_direct: Bool = false) -> Definition {
  variant("Expr", [case("num", int64), case(name, holds, is_direct)])
}

// The suffix goes after both names.
pub fn calls(suffix: Str = "") -> List<Definition> {
  expr = named("Expr{suffix}")
  [
    variant("Expr{suffix}", [case("num", int64), case("call", named("Call{suffix}"))]),
    record("Call{suffix}", [field("callee", expr, is_direct: true), field("args", list(expr))]),
  ]
}

pub fn negations() -> List<Definition> {
  fields = [field("node", parameter("T"), is_direct: true), field("line", int32)]
  [record("Spanned", fields, ["T"]), expr_with("neg", named("Spanned", [named("Expr")]))]
}

pub fn sums() -> List<Definition> {
  sides = ["left", "right"].map(name => field(name, named("Expr"), is_direct: true))
  [expr_with("add", :record(sides))]
}

// The optional in Block's direct field is an argument, of a record in the first and a variant in
// the second.
pub fn optional_arguments() -> List<List<Definition>> {
  (t, tail) = (parameter("T"), optional(named("Expr")))
  expr = expr_with("block", named("Block"))
  [
    [
      expr,
      record("Block", [field("last", named("Spanned", [tail]), is_direct: true)]),
      record("Spanned", [field("node", t), field("line", int32)], ["T"]),
    ],
    [
      expr,
      record("Block", [field("last", named("Result", [tail, string]), is_direct: true)]),
      variant("Result", [case("ok", t), case("err", parameter("E"))], ["T", "E"]),
    ],
  ]
}

// Each direct member's name is given the prefix "direct_", by which it can be found in the text.
pub fn with_random_marks(take definitions: List<Definition>, seed: Int) -> List<Definition> {
  var rng = random.stream(seed, 4)
  share = rng.float() * 0.7
  with_members(definitions, members => members.map(each => {
    if rng.chance(share) { case("direct_{each.name}", each.holds, is_direct: true) } else { each }
  }))
}

pub fn without_marks(take definitions: List<Definition>) -> List<Definition> {
  with_members(definitions, members => members.map(each => Case { ..each, is_direct: false }))
}

// Moves each shape's marks to a new member that holds a number. So the same shapes are named, but
// a pointer can go anywhere.
pub fn with_harmless_marks(take definitions: List<Definition>) -> List<Definition> {
  with_members(definitions, members => {
    var changed = members.map(each => Case { ..each, is_direct: false })
    if members.any(each => each.is_direct and each.holds is not none) {
      changed.push(case("harmless", int64, is_direct: true))
    }

    changed
  })
}

// Changes the members of every shape. `change` is given a record's fields as cases.
fn with_members(
  take definitions: List<Definition>,
  change: fn([Case]) -> List<Case>,
) -> List<Definition> {
  for edit definition in definitions { change_members(edit definition.body, change) }
  definitions
}

fn change_members(edit written: Type, change: fn([Case]) -> List<Case>) {
  match edit written {
    :builtin(_, arguments) | :named(_, arguments) => {
      // allow(may-not-terminate): each call is on a part of the type.
      for edit argument in arguments { change_members(edit argument, change) }
    }
    :record(fields) => {
      for edit each in fields { change_members(edit each.holds, change) }
      fields = change(fields.map(each => case(each.name, each.holds, each.is_direct))).map(each => {
        field(each.name, each.holds else panic("a field holds something"), each.is_direct)
      })
    }
    :variant(cases) => {
      for edit each in cases {
        if edit each.holds is some(payload) { change_members(edit payload, change) }
      }

      cases = change(cases)
    }
    :parameter(_) => {}
  }
}
