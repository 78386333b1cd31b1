import ../languages
import ../model {
  Definition, alias, case, field, in_module, int64, named, parameter, record, string, variant,
}
import ../target { Casing, Target }
import ../typedecl { render, render_files }
import ./samples/clashing_models { addresses, inline_literals, literals, orders, sizes }

// Each row's name and its members', which have to be those that `members_of` gives.
fn names(
  model: [Definition],
  take target: Target,
  types: Casing = :snake,
  members: Casing = :snake,
) -> List<Text> {
  target.type_naming.casing = types
  target.records.member_naming.casing = members
  target.variants.member_naming.casing = members
  rendering = render(model, target)
  for row in rendering.table {
    expect row.members.is_empty() or rendering.members_of(row.source.origin) == row.members
  }

  rendering.table.map(row => "{row.name}({row.members.values().join(" ")})").sorted()
}

test "a C case gets a number if its tag meets a type, an earlier tag or a builtin" {
  c = languages.c()
  expect names(literals(), c) == ["expr(num lit2)", "expr_lit(s)"]
  expect names(inline_literals(), c) == ["expr(num lit2)", "expr_lit(i s)"]
  expect names(inline_literals(), c, :as_written) == ["Expr(num lit2)", "Expr_lit(i s)"]
  expect names(orders(), c) == ["order(item_added paid)", "order_item(added2 removed)"]
  expect names(sizes(), c) == ["size(s t2)"]
}

test "a C case gets its number even if the type that its tag meets is in another file" {
  var c = languages.c()
  c.type_naming.casing = :snake
  split = render_files(in_module("math", literals()[..1]) + in_module("string", literals()[1..]), c)
  expect split.files.map(file => file.path) == ["string_.h", "math_.h"]
  expect split.files[1].text.contains(
    each("#include \"string_.h\"", " expr_lit2,", " expr_lit lit2;")
  )
  expect split.members_of(:definition("Expr")) == Map.of_pairs([("num", "num"), ("lit", "lit2")])
}

test "a numbered tag doesn't take one that a later variant has as it is" {
  model =
    literals() + [variant("A", [case("b_c")]), record("A_b_c", []), variant("A_b", [case("c2")])]
  expect names(model, languages.c())[..3] == ["a(b_c3)", "a_b(c2)", "a_b_c()"]
}

test "a case has the same name in each specialization" {
  model = [
    variant("Got", [case("one", parameter("T"))], ["T"]),
    record("Got_of_string_one", [
      field("a", named("Got", [int64])),
      field("b", named("Got", [string])),
    ]),
  ]

  expect names(model, languages.c())
    == ["got_of_int64(one2)", "got_of_string(one2)", "got_of_string_one(a b)"]
}

test "a C++ field only gets a number if its own record uses a type of that name" {
  model = addresses() + [record("Shop", [field("address", string), field("shop", string)])]
  expect names(model, languages.cpp(), each(Casing.snake, Casing.camel))
    == ["address(city)", "shop(address shop)", "user(address2)"]
}

test "a C++ member gives way to a parameter" {
  ok = parameter("Ok")
  model = [record("Cell", [field("ok", ok)], ["Ok"]), variant("Got", [case("ok", ok)], ["Ok"])]
  expect names(model, languages.cpp()) == ["cell(ok2)", "got(ok2)"]
}

test "a C++ type only gives up kind or value where a variant needs it" {
  cpp = languages.cpp()
  apart: List<Definition> = [alias("Kind", int64), variant("Value", [case("kind"), case("value")])]
  expect names(apart, cpp) == ["kind()", "value(kind value)"]
  user = variant("Any", [case("a", named("Kind")), case("b", named("Value"))])
  expect names(apart + [user], cpp) == ["any(a b)", "kind_()", "value_(kind value)"]
  expect names([variant("Kind", [case("a")])], cpp) == ["kind_(a)"]
}

test "nothing changes in the casings that the targets come with" {
  target = each(languages.c(), languages.cpp())
  expect names(literals() + sizes() + addresses(), target, :pascal)
    == ["Address(city)", "Expr(num lit)", "ExprLit(s)", "Size(s t)", "User(address)"]
}

test "a keyword or a library's name gets an underscore, and a builtin's gets a number" {
  model = ["Bool", "Int", "Time"].map(name => record(name, [])) + [variant("Int8", [case("t")])]
  expect names(model, languages.c()) == ["bool2()", "int8(t_)", "int_()", "time()"]
  expect names(model, languages.cpp()) == ["bool2()", "int8(t)", "int_()", "time_()"]
}

test "a macro is reserved for a member, unless it's only part of a tag" {
  model = [
    variant("A", [case("NULL")]),
    variant("B", [case("NULL", int64)]),
    record("C", [field("NULL", int64), field("FILE", int64)]),
  ]

  expect names(model, languages.c(), :pascal, :pascal) == ["A(NULL)", "B(NULL_)", "C(NULL_ FILE)"]
  expect names(model, languages.cpp(), :pascal, :pascal)
    == ["A(NULL_)", "B(NULL_)", "C(NULL_ FILE)"]
}
