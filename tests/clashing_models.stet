// Models whose names only meet once C's or C++'s types are in another casing.

import ../model { Definition, case, field, int64, named, record, string, variant }
import ./marked_models { expr_with }

pub fn literals() -> List<Definition> {
  [expr_with("lit", named("ExprLit")), record("ExprLit", [field("s", string)])]
}

pub fn inline_literals() -> List<Definition> {
  [expr_with("lit", :variant([case("i", int64), case("s", string)]))]
}

pub fn orders() -> List<Definition> {
  [
    variant("Order", [case("item_added"), case("paid")]),
    variant("OrderItem", [case("added"), case("removed")]),
  ]
}

pub fn sizes() -> List<Definition> { [variant("Size", [case("s"), case("t")])] }

pub fn addresses() -> List<Definition> {
  [record("Address", [field("city", string)]), record("User", [field("address", named("Address"))])]
}
