import ../languages
import ../model { Type, int64, list, named, optional, string }
import ../target { Target }
import ../typedecl { Import, Link, Module, Origin, render, render_files }
import ./samples/shop { modules_named, shop }

const go: Target = languages.go("shop", root: "example.com/shop")
const page: Type = named("Page", [named("User")])

// The text, and then the name of each module that it needs.
fn spelling(written: Type, target: Target, inside: Module? = none) -> Text? {
  found = try render_files(shop(), target).spelling_of(written, inside)
  "{found.text} needs {found.imports.map(needed => needed.name).join(" ")}".trim()
}

test "the table and the members are as for one text" {
  target = each(languages.c(), languages.cpp(), go, languages.rust(), languages.typescript())
  (whole, split) = (render(shop(), target), render_files(shop(), target))
  expect split.table == whole.table

  address = Origin.inline(:definition("User"), "address", 1)
  expect split.members_of(address) == try whole.members_of(address)
  expect split.members_of(:definition("Id")) is none
}

test "a row leads to its file" {
  split = render_files(shop(), languages.c())
  row = try split.table.first_where(each => "{each.source}" == "Page<User>")
  expect split.file_of(row)?.path == "users.h"
  expect split.file_of(Link { ..row, name: "Other" }) is none
}

test "a type is spelled for where it's used" {
  expect spelling(page, go) == "common.Page[users.User] needs common users"
  expect spelling(page, go, inside: :named("users")) == "common.Page[User] needs common"
  expect spelling(list(named("Order")), go, inside: :named("orders")) == "[]Order needs"
  expect spelling(page, languages.rust(), inside: :named("common")) == "Page<User> needs users"
}

test "a spelling only needs the modules that it's written with" {
  expect spelling(named("Id", [named("Order")]), go) == "int64 needs"
  expect spelling(page, languages.c()) == "PageOfUser needs users"
  expect spelling(optional(string), languages.c()) == "OptionalOfString needs builtins"
  expect spelling(optional(string), languages.c(), inside: :builtins) == "OptionalOfString needs"
}

test "a module needn't have a file to spell a type in, but the model has to have it" {
  expect spelling(page, languages.c(), inside: :named("common")) == "PageOfUser needs users"
  expect spelling(page, go, inside: :named("other")) is none
  expect spelling(named("Page", [int64]), languages.c()) is none
}

test "a module is asked for by its name in the model, and an import has its emitted one" {
  split = render_files(modules_named(["type"]), go)
  expect split.spelling_of(named("R0"), inside: :named("type"))?.text == "R0"
  expect (try split.spelling_of(named("R0"))).imports
    == [Import { module: :named("type"), name: "type_", path: "type_/types.go", types: ["R0"] }]
}
