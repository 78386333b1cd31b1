import ../languages
import ../model {
  Definition, alias, builtin, field, in_module, int32, int64, list, named, optional, parameter,
  record, string,
}
import ../target { Target }
import ../typedecl { File, Refusal, render, render_files }
import ./samples/shop { cyclic_shop, shop }
import ./support/plain { plain }

// A line for each header, with the generated ones that it includes and the structs that it defines.
fn outline(model: [Definition], target: Target = languages.c()) -> List<Text> {
  render_files(model, target).files.map(file => {
    words: List<Text> = file.text.lines().filter_map(line => {
      if line.strip_prefix("#include \"") is some(rest) { return "+{rest.trim_suffix("\"")}" }
      copy try (try line.trim_prefix("typedef ").strip_prefix("struct ")).strip_suffix(" \{")
    })

    "{file.path}: {words.join(" ")}"
  })
}

test "the shop in TypeScript" {
  [common, users, orders] = render_files(shop(), languages.typescript()).files else panic("three")
  expect common == File {
    module: :named("common"),
    path: "common.ts",
    text: "export interface Page<T> \{\n  items: Array<T>;\n}\n",
  }

  expect users.path == "users.ts" and users.text.starts_with("export interface User \{")
  expect orders.path == "orders.ts" and orders.text == """
    import type \{ Page } from "./common";
    import type \{ User } from "./users";

    export interface Order \{
      buyer: User;
      note: string | null;
    }

    export interface Report \{
      users: Page<User>;
    }

    """
}

test "the shop in Go" {
  files = render_files(shop(), languages.go("shop", root: "example.com/shop")).files
  expect files.map(file => file.path) == ["common/types.go", "users/types.go", "orders/types.go"]
  expect files[1].text.starts_with("package users\n\ntype User struct")
  expect files[2].text == """
    package orders

    import "example.com/shop/common"
    import "example.com/shop/users"

    type Order struct \{
    \tBuyer users.User
    \tNote *string
    }

    type Report struct \{
    \tUsers common.Page[users.User]
    }

    """
}

test "the shop in Rust" {
  files = render_files(shop(), languages.rust()).files
  expect files.map(file => file.path) == ["common.rs", "users.rs", "orders.rs", "mod.rs"]
  expect files[1].text.contains("pub struct UserAddress") and not files[1].text.contains("use ")
  expect files[2].text.starts_with("use super::common::Page;\nuse super::users::User;\n\n#[derive")
  expect files[3] == File {
    module: none,
    path: "mod.rs",
    text: "pub mod common;\npub mod users;\npub mod orders;\n",
  }
}

test "an import lists just the names that are used, sorted, and once each" {
  users = in_module("users", [record("User", []), record("Team", []), record("Role", [])])
  (user, role) = (named("User"), named("Role"))
  model = users + [record("Grant", [field("to", user), field("of", role), field("by", user)])]
  expect render_files(model, languages.rust()).files[1].text
    .starts_with("use super::users::\{Role, User};\n\n")
  expect render_files(model, languages.typescript()).files[1].text
    .starts_with("import type \{ Role, User } from \"./users\";\n\n")
}

test "the shop in C and C++" {
  expect outline(shop()) == [
    "builtins.h: OptionalOfString ListOfInt64",
    "users.h: +builtins.h User ListOfUser PageOfUser",
    "orders.h: +builtins.h +users.h Order Report",
  ]

  expect outline(shop(), languages.cpp()) == [
    "common.hpp: Page",
    "users.hpp: UserAddress User",
    "orders.hpp: +common.hpp +users.hpp Order Report",
  ]
}

test "a file has its preamble, then its imports, then its declarations" {
  file = render_files(shop(), languages.c()).files[1]
  expect file.text.starts_with("{languages.c().preamble}\n\n#include \"builtins.h\"\n\ntypedef ")
}

test "a cycle of modules is refused as files, but not as one text" {
  target = each(languages.c(), languages.cpp(), languages.go("shop", root: "example.com/shop"))
  expect render_files(cyclic_shop(), target) fails Refusal {
    definition: "Order",
    reason: :module_cycle(["orders", "users"]),
  }

  expect render(cyclic_shop(), target).text == render(in_module("one", cyclic_shop()), target).text
}

test "TypeScript's files can import each other" {
  files = render_files(cyclic_shop(), languages.typescript()).files
  expect files.map(file => file.path) == ["common.ts", "orders.ts", "users.ts"]
  expect files[1].text.contains("import type \{ User } from \"./users\";")
  expect files[2].text.starts_with("import type \{ Order } from \"./orders\";\n\n")
}

test "a specialization goes with the last of its parts, whoever uses it" {
  (t, u) = (parameter("T"), parameter("U"))
  page = record("Page", [field("items", list(t))], ["T"])
  pair = field("pair", named("Pair", [named("Cat"), named("Dog")]))
  model = in_module("common", [
    page,
    record("Pair", [field("left", t), field("right", u)], ["T", "U"]),
  ])
    + in_module("cats", [record("Cat", [field("age", int32)]), alias("CatId", int64)])
    + in_module("dogs", [record("Dog", [field("age", int32)])])
    + in_module("shows", [record("Show", [pair])])
    + in_module("vets", [record("Visit", [pair, field("ids", named("Page", [named("CatId")]))])])

  expect outline(model) == [
    "builtins.h: ListOfInt64",
    "common.h: +builtins.h PageOfInt64",
    "cats.h: Cat",
    "dogs.h: +cats.h Dog PairOfCatAndDog",
    "shows.h: +dogs.h Show",
    "vets.h: +common.h +dogs.h Visit",
  ]
}

test "the generated module gives way to one of the model's, unless that has no file" {
  note = record("Note", [field("text", optional(string))])
  expect outline(in_module("builtins", [note]))
    == ["builtins2.h: OptionalOfString", "builtins.h: +builtins2.h Note"]

  unused = in_module("builtins", [record("Unused", [], ["T"])])
  expect outline(each([copy note], unused + [note]))
    == ["builtins.h: OptionalOfString", "types.h: +builtins.h Note"]
}

test "an argument that a builtin doesn't write isn't imported" {
  var target = languages.cpp()
  target.builtins["second"] = :native("std::vector<$2>", :indirect)
  model = in_module("a", [record("A", [field("b", builtin("second", [named("B"), int64]))])])
    + in_module("b", [record("B", [field("n", int64)])])
  expect outline(model, target) == ["b.hpp: B", "a.hpp: A"]
}

test "nor does one that a builtin's alias ignores make a cycle" {
  var target = languages.c()
  target.builtins["key"] = :defined(alias("key", int64, ["T"]))
  model = in_module("b", [record("B", [field("a", named("A"))])])
    + in_module("a", [record("A", [field("b", builtin("key", [named("B")]))])])
  expect outline(model, target) == ["a.h: A", "b.h: +a.h B"]
}

test "a builtin that mentions one of the model's types comes after it" {
  var target = languages.c()
  target.builtins["money"] = :defined(record("money", [field("unit", named("Unit"))]))
  bill = record("Bill", [field("total", builtin("money"))])
  expect outline([bill] + in_module("units", [record("Unit", [])]), target)
    == ["units.h: Unit", "builtins.h: +units.h Money", "types.h: +builtins.h Bill"]
  expect render_files([bill, record("Unit", [])], target) fails Refusal {
    definition: "money",
    reason: :module_cycle(["builtins", "types"]),
  }
}

test "one text ignores modules, even those with invalid names" {
  target = each(languages.c(), languages.typescript())
  expect render(shop(), target).text == render(in_module("a/b", shop()), target).text
  expect render_files(in_module("a/b", shop()), target) fails Refusal {
    definition: "Order",
    reason: :invalid_name("a/b"),
  }
}

test "a type's name is unique across modules" {
  expect render_files(shop() + [record("User", [])], languages.c()) fails Refusal {
    reason: :duplicate_name("User"),
    ..,
  }
}

test "a target that doesn't describe modules has no files, and nor has an empty model" {
  target = each(plain(), languages.go("rootless"))
  expect render_files(each(shop(), []), target) fails Refusal { reason: :needs_modules, .. }
  expect render_files([], languages.c()).files == []
}
