import ../languages
import ../model {
  Definition, Type, alias, builtin, case, field, in_module, int64, list, named, optional, parameter,
  record, variant,
}
import ../target { Target }
import ../typedecl { Refusal, render, render_files }
import ./generators/orders { every_order }
import ./generators/random_marks { without_marks }
import ./samples/marked_models { calls, expr_with, negations, optional_arguments, sums }
import ./support/outcomes { check_lines, refusal_of }
import ./support/plain { Ability, emitted, plain }

const expr: Type = named("Expr")
const t: Type = parameter("T")

// A record of one direct field.
fn direct(name: Str, member: Str, held: Type) -> Definition {
  record(name, [field(member, held, is_direct: true)])
}

fn check_marks_change_nothing(model: [Definition], target: Target) {
  (marked, unmarked) = (render(model, target), render(without_marks(model), target))
  expect marked.text == unmarked.text and marked.table == unmarked.table
}

test "a direct field's pointer goes on the case that holds it" {
  model = each(every_order(calls()))
  check_lines(model, languages.rust(), [
    "pub callee: Expr,",
    "pub args: Vec<Expr>,",
    "Call(Box<Call>),",
  ])
  check_lines(model, languages.c(), ["Expr callee;", "Call* call;"])
  check_marks_change_nothing(model, languages.go("ast"))
  check_marks_change_nothing(model, languages.typescript())
}

test "a direct case's pointer goes on the field, and Go writes a case in its own way" {
  model = each(every_order([
    expr_with("call", named("Call"), is_direct: true),
    record("Call", [field("callee", expr), field("args", list(expr))]),
  ]))

  check_lines(model, languages.rust(), ["Call(Call),", "pub callee: Box<Expr>,"])
  check_lines(model, languages.cpp(), ["std::unique_ptr<Expr> callee;"])
  check_lines(model, languages.go("ast"), ["Call *Call"])
}

test "the one unmarked member of a cycle gets its pointer, as one text and as files" {
  model = each(
    every_order(
      in_module("a", [direct("A", "b", named("B"))])
        + in_module("b", [direct("B", "c", named("C"))])
        + in_module("c", [record("C", [field("a", optional(named("A")))])])
    )
  )

  files = render_files(model, languages.rust()).files
  for text in [render(model, languages.rust()).text, files.map(file => file.text).join("")] {
    expect text.contains("pub a: Option<Box<A>>,") and text.count("Box") == 1
  }
}

test "a direct member has no pointer inside its optional" {
  model =
    each(every_order([expr_with("block", named("Block")), direct("Block", "last", optional(expr))]))
  check_lines(model, languages.rust(), ["pub last: Option<Expr>,", "Block(Box<Block>),"])
  check_lines(model, languages.c(), ["OptionalOfExpr last;", "Expr value;", "Block* block;"])
}

test "a direct member has no pointer inside an optional that's an argument" {
  model = each(every_order(optional_arguments()[each(0, 1)]))
  files = render_files(model, languages.c()).files
  for text in [render(model, languages.c()).text, files.map(file => file.text).join("")] {
    expect text.contains("    Expr value;") and not text.contains("* last;")
  }
}

test "a mark doesn't reach an optional that its member isn't written with, or that's ignored" {
  (held, argument) = each((optional(t), expr), (int64, optional(expr)))

  model = each(every_order([
    variant("Expr", [case("next", optional(expr)), case("block", named("Block"))]),
    direct("Block", "last", named("Cell", [argument])),
    record("Cell", [field("held", held)], ["T"]),
  ]))

  expect render([variant("First", [case("a", expr)])] + model, languages.c()).text
    .contains("Expr* value;")
}

test "a direct member's alias has no pointer around it or in it" {
  model = each(every_order([
    expr_with("block", named("Block")),
    direct("Block", "last", named("Tail")),
    alias("Tail", optional(expr)),
  ]))

  check_lines(model, languages.rust(), [
    "pub last: Tail,",
    "pub type Tail = Option<Expr>;",
    "Block(Box<Block>),",
  ])

  check_lines(model, languages.c(), ["Tail last;", "Expr value;", "Block* block;"])
}

test "a generic type's mark holds in its specialization, and doesn't cover its argument" {
  model = each(every_order(negations()))
  expect render(model, languages.c()).text.contains("struct SpannedOfExpr \{\n    Expr node;")
  check_lines(model, languages.c(), ["SpannedOfExpr* neg;"])
  check_lines(model, languages.rust(), ["pub node: T,", "Neg(Spanned<Box<Expr>>),"])
  check_marks_change_nothing(model, languages.rust())
}

test "an inline shape of direct members is pointed to by its name" {
  c = render(sums(), languages.c())
  expect c.text.contains("struct ExprAdd \{\n    Expr left;\n    Expr right;\n}")
  expect c.table.any(row => "{row.source}" == "Expr.add" and row.name == "ExprAdd")
  check_lines(sums(), languages.c(), ["ExprAdd* add;"])
  check_lines(sums(), languages.rust(), ["Add(Box<ExprAdd>),"])
  check_lines(sums(), languages.go("ast"), ["Add *ExprAdd"])
  check_marks_change_nothing(sums(), languages.typescript())
}

test "marks change nothing where there would be no pointer" {
  node = named("Node")
  model = each(every_order([
    record("Node", [
      field("id", int64, is_direct: true),
      field("children", list(node), is_direct: true),
      field("next", optional(node)),
    ]),
    variant("Color", [case("red", is_direct: true), case("green")]),
  ]))

  go = languages.go("ast")
  for language in [languages.c(), languages.cpp(), go, languages.rust(), languages.typescript()] {
    check_marks_change_nothing(model, language)
  }
}

test "the members of an inline shape go by their own marks" {
  model = [expr_with("neg", :record([field("of", expr)]), is_direct: true)]
  expect emitted(model) == ["Expr = [num: int64, neg: (of: *Expr)]"]
  expect emitted(model, without: [:nested_records]).sorted()
    == ["Expr = [num: int64, neg: ExprNeg]", "ExprNeg = (of: *Expr)"]
}

test "a pointer that moves leaves no second one on its cycle" {
  model = each(every_order([
    variant("Expr", [case("if", named("If")), case("block", named("Block"))]),
    record("If", [field("test", expr, is_direct: true), field("else", named("Else"))]),
    record("Else", [field("block", named("Block"))]),
    direct("Block", "last", optional(expr)),
  ]))

  expect emitted(model).filter(line => line.has('*')) == ["Expr = [if: *If, block: *Block]"]
}

test "a pointer that moves leaves those of other cycles where they were" {
  model = each(every_order([
    variant("Expr", [case("a", named("A")), case("call", named("Call"))]),
    record("Call", [field("b", named("B")), field("callee", expr, is_direct: true)]),
    record("A", [field("b", named("B"))]),
    record("B", [field("a", optional(named("A")))]),
  ]))

  expect emitted(model).sorted()[..2] == emitted(without_marks(model)).sorted()[..2]
}

test "a cycle of direct members is refused, where it needs a pointer" {
  model = each(every_order([
    direct("User", "node", named("Node")),
    direct("Node", "next", named("Next")),
    alias("Next", optional(named("Node"))),
  ]))

  for language in [languages.c(), languages.rust()] {
    expect render(model, language) fails Refusal { definition: "Node", reason: :direct_cycle }
  }

  expect render_files(model, languages.cpp()) fails Refusal { reason: :direct_cycle, .. }
  expect emitted(model, without: [:pointers]) fails Refusal { reason: :needs_pointer, .. }
  check_marks_change_nothing(model, languages.go("ast"))
  check_marks_change_nothing(model, languages.typescript())
}

test "the order of recursive aliases can decide a refusal for marks" {
  node = record("Node", [field("args", t), field("parent", optional(expr), is_direct: true)], ["T"])
  (whole, args) = (alias("Expr", named("Node", [named("Args")])), alias("Args", list(expr)))
  target = each(languages.c(), languages.cpp(), languages.rust())
  expect refusal_of([node, whole, args], target) is none
  expect refusal_of([node, args, whole], target)
    == Refusal { definition: "Node", reason: :direct_cycle }
}

test "a specialization can take a direct member's pointer, but a generic type can't" {
  model = each(every_order([
    expr_with("neg", named("Spanned", [expr]), is_direct: true),
    record("Spanned", [field("node", t)], ["T"]),
  ]))

  check_lines(model, languages.c(), ["SpannedOfExpr neg;", "Expr* node;"])
  expect render(model, languages.rust()) fails Refusal { definition: "Expr", reason: :direct_cycle }
}

test "an optional that C shares with a direct member has its pointer around it" {
  next = optional(named("Node"))
  model = each(every_order([
    direct("Queue", "first", each(next, list(next))),
    record("Node", [field("next", next)]),
  ]))

  check_lines(model, languages.c(), ["Node value;", "OptionalOfNode* next;"])
}

test "a builtin's nested shape takes no pointer for a direct member" {
  var target = plain(without: each([Ability.generics], [Ability.aliases]))
  target.builtins["optional"] =
    :defined(alias("optional", builtin("nullable", [:record([field("value", t)])]), ["T"]))
  target.builtins["nullable"] = :native("$1?", :by_value)
  model =
    each(every_order([expr_with("block", named("Block")), direct("Block", "last", optional(expr))]))
  text = render(model, target).text
  expect text.contains("block: *Block") and text.count("*") == 1
}

test "a linked list keeps its own pointer in a direct member" {
  var target = plain(without: [:generics])
  more = Type.record([field("head", t), field("rest", list(t))])
  target.builtins["list"] = :defined(variant("list", [case("empty"), case("more", more)], ["T"]))
  model =
    each(every_order([expr_with("block", named("Block")), direct("Block", "all", list(expr))]))
  check_lines(model, target, [
    "ListOfExpr = [empty: nothing, more: (head: Expr, rest: *ListOfExpr)]",
    "Block = (all: ListOfExpr)",
    "Expr = [num: int64, block: *Block]",
  ])
}

test "a generic type's own pointer can stand in for a direct member's" {
  model = each(every_order([
    expr_with("call", named("Chain", [expr]), is_direct: true),
    variant("Chain", [case("end"), case("link", named("Link", [t]))], ["T"]),
    record("Link", [field("head", t), field("rest", named("Chain", [t]), is_direct: true)], ["T"]),
  ]))

  expect emitted(model).filter(line => line.has('*'))
    == ["Chain<T> = [end: nothing, link: *Link<T>]"]
}

test "a member that's nested in an alias takes the pointer only if no other can" {
  is_direct = each(false, true)
  model = each(every_order([
    expr_with("last", named("Tail"), is_direct),
    alias("Tail", optional(:record([field("of", expr)]))),
  ]))

  expect emitted(model).filter(line => line.has('*'))
    == [if is_direct { "Tail = optional<(of: *Expr)>" } else { "Expr = [num: int64, last: *Tail]" }]
}
