// A small model in three modules.

import ../model {
  Definition, Type, alias, field, in_module, int64, list, named, optional, parameter, record,
  string,
}

pub fn shop() -> List<Definition> { shop_with(named("Id", [named("Order")])) }

// Its users hold their orders, so those two modules are on a cycle.
pub fn cyclic_shop() -> List<Definition> { shop_with(named("Order")) }

fn shop_with(order: Type) -> List<Definition> {
  orders = in_module("orders", [
    record("Order", [field("buyer", named("User")), field("note", optional(string))]),
    record("Report", [field("users", named("Page", [named("User")]))]),
  ])

  user = record("User", [
    field("name", string),
    field("nick", optional(string)),
    field("address", :record([field("zip", string)])),
    field("orders", list(order)),
  ])

  page = record("Page", [field("items", list(parameter("T")))], ["T"])
  orders + in_module("users", [user]) + in_module("common", [page, alias("Id", int64, ["T"])])
}
