// Small recursive models that have direct members.

import ../model {
  Definition, Type, case, field, int32, int64, list, named, parameter, record, variant,
}

// An expression is a number, or else the given case.
pub fn expr_with(name: Str, holds: Type, is_direct: Bool = false) -> Definition {
  variant("Expr", [case("num", int64), case(name, holds, is_direct)])
}

// The suffix goes after both names.
pub fn calls(suffix: Str = "") -> List<Definition> {
  expr = named("Expr{suffix}")
  [
    variant("Expr{suffix}", [case("num", int64), case("call", named("Call{suffix}"))]),
    record("Call{suffix}", [field("callee", expr, is_direct: true), field("args", list(expr))]),
  ]
}

pub fn negations() -> List<Definition> {
  fields = [field("node", parameter("T"), is_direct: true), field("line", int32)]
  [record("Spanned", fields, ["T"]), expr_with("neg", named("Spanned", [named("Expr")]))]
}

pub fn sums() -> List<Definition> {
  sides = ["left", "right"].map(name => field(name, named("Expr"), is_direct: true))
  [expr_with("add", :record(sides))]
}

pub fn without_marks(take definitions: List<Definition>) -> List<Definition> {
  for edit definition in definitions { set_marks(edit definition.body, () => false) }
  definitions
}

fn set_marks(edit written: Type, is_direct: fn() -> Bool) {
  match edit written {
    :builtin(_, arguments) | :named(_, arguments) => {
      // allow(may-not-terminate): each call is on a part of the type.
      for edit argument in arguments { set_marks(edit argument, is_direct) }
    }
    :record(fields) => for edit each in fields {
      each.is_direct = is_direct()
      set_marks(edit each.holds, is_direct)
    }
    :variant(cases) => for edit each in cases {
      each.is_direct = is_direct()
      if edit each.holds is some(payload) { set_marks(edit payload, is_direct) }
    }
    :parameter(_) => {}
  }
}
