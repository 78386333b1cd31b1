// Small recursive models that have direct members.

import ../../model {
  Definition, Type, case, field, int32, int64, list, named, optional, parameter, record, string,
  variant,
}

// An expression is a number, or else the given case.
pub fn expr_with(name: Str, holds: Type, is_direct: Bool = false) -> Definition {
  variant("Expr", [case("num", int64), case(name, holds, is_direct)])
}

// The suffix goes after both names.
pub fn calls(suffix: Str = "") -> List<Definition> {
  expr = named("Expr{suffix}")
  [
    variant("Expr{suffix}", [case("num", int64), case("call", named("Call{suffix}"))]),
    record("Call{suffix}", [field("callee", expr, is_direct: true), field("args", list(expr))]),
  ]
}

pub fn negations() -> List<Definition> {
  fields = [field("node", parameter("T"), is_direct: true), field("line", int32)]
  [record("Spanned", fields, ["T"]), expr_with("neg", named("Spanned", [named("Expr")]))]
}

pub fn sums() -> List<Definition> {
  sides = ["left", "right"].map(name => field(name, named("Expr"), is_direct: true))
  [expr_with("add", :record(sides))]
}

// The optional in Block's direct field is an argument, of a record in the first and a variant in
// the second.
pub fn optional_arguments() -> List<List<Definition>> {
  (t, tail) = (parameter("T"), optional(named("Expr")))
  expr = expr_with("block", named("Block"))
  [
    [
      expr,
      record("Block", [field("last", named("Spanned", [tail]), is_direct: true)]),
      record("Spanned", [field("node", t), field("line", int32)], ["T"]),
    ],
    [
      expr,
      record("Block", [field("last", named("Result", [tail, string]), is_direct: true)]),
      variant("Result", [case("ok", t), case("err", parameter("E"))], ["T", "E"]),
    ],
  ]
}
