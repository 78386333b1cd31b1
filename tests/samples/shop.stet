// A small model in three modules.

import ../../model {
  Definition, Type, alias, field, in_module, int64, list, named, optional, parameter, record,
  string,
}

pub fn shop() -> List<Definition> { shop_with(named("Id", [named("Order")])) }

// Its users hold their orders, so those two modules are on a cycle.
pub fn cyclic_shop() -> List<Definition> { shop_with(named("Order")) }

fn shop_with(order: Type) -> List<Definition> {
  orders = in_module("orders", [
    record("Order", [field("buyer", named("User")), field("note", optional(string))]),
    record("Report", [field("users", named("Page", [named("User")]))]),
  ])

  user = record("User", [
    field("name", string),
    field("nick", optional(string)),
    field("address", :record([field("zip", string)])),
    field("orders", list(order)),
  ])

  page = record("Page", [field("items", list(parameter("T")))], ["T"])
  orders + in_module("users", [user]) + in_module("common", [page, alias("Id", int64, ["T"])])
}

// Each of these modules has a record with a string, and a last module uses them all.
pub fn modules_named(names: [Text]) -> List<Definition> {
  ids = List.filled_by(names.size, at => at)
  last = record("Last", ids.map(at => field("f{at}", named("R{at}"))))
  ids.flat_map(at => in_module(names[at], [record("R{at}", [field("text", copy string)])]))
    + in_module("last", [last])
}

// The first module has the name of a standard C header.
pub fn stamps() -> List<Definition> {
  in_module("time", [record("Stamp", [field("at", int64)])])
    + in_module("users", [record("User", [field("seen", named("Stamp"))])])
}
