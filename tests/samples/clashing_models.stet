// Models whose names clash. Most only do once C's or C++'s types are in another casing.

import ../../model {
  Definition, Type, alias, boolean, case, field, float64, int32, int64, list, map, named, optional,
  parameter, record, string, variant,
}
import ./marked_models { expr_with }

pub fn literals() -> List<Definition> {
  [expr_with("lit", named("ExprLit")), record("ExprLit", [field("s", string)])]
}

pub fn inline_literals() -> List<Definition> {
  [expr_with("lit", :variant([case("i", int64), case("s", string)]))]
}

pub fn orders() -> List<Definition> {
  [
    variant("Order", [case("item_added"), case("paid")]),
    variant("OrderItem", [case("added"), case("removed")]),
  ]
}

pub fn sizes() -> List<Definition> { [variant("Size", [case("s"), case("t")])] }

pub fn addresses() -> List<Definition> {
  [record("Address", [field("city", string)]), record("User", [field("address", named("Address"))])]
}

// Names that are reserved, or that meet each other or a generated name once they change case.
pub fn awkward_names() -> List<Definition> {
  names: List<Text> = [
    "self", "Self", "type", "class", "int", "String", "Box", "Option", "Vec", "NULL", "std",
    "errno", "tag", "as", "kind", "value", "_marker", "T", "a_b", "aB", "AB", "a", "b",
    "ListOfString",
  ]

  holds: List<Type> = [
    boolean,
    int32,
    int64,
    float64,
    list(string),
    map(named("everything")),
    optional(named("T")),
  ]
  fields = List.filled_by(names.size, at => field(names[at], holds[at % holds.size]))
  names.map(name => variant(name, names.map(each => case(each, int32)))) + [
    record("everything", fields),
    record(
      "generic",
      names.map(name => field(name, named(name))) + [field("own", parameter("T"))],
      ["T", "self"],
    ),
    alias("used", named("generic", [string, int64])),
  ]
}
