import graph
import ../languages
import ../model {
  Definition, Type, alias, builtin, field, int64, list, named, parameter, record, string,
}
import ../target { Target }
import ../typedecl { Refusal, render }
import ./generators/random_generic_aliases { random_generic_aliases }
import ./generators/random_target { random_target }
import ./support/outcomes { refusal_of }
import ./support/plain { emitted, plain }
import ./support/reader { is_recursive_alias, read_model, read_text }

const t: Type = parameter("T")
const id: Definition = alias("Id", int64, ["T"])

fn id_of(argument: Type) -> Type { named("Id", [argument]) }

fn each_language() -> Target {
  each(
    languages.c(),
    languages.cpp(),
    languages.go("ids"),
    languages.rust(),
    languages.typescript(),
  )
}

test "an ignored argument doesn't make an alias a record" {
  model = [id, alias("UserId", id_of(named("UserId"))), alias("Ids", list(id_of(named("Ids"))))]
  expect render(model, languages.rust()).text
    == "pub type UserId = i64;\n\npub type Ids = Vec<i64>;\n"
  expect render(model, each_language()).table.all(link => not link.members.has("value"))
}

test "nor does it hide that another alias ignores its own" {
  model = [
    id,
    alias("Key", id_of(named("Key", [t])), ["T"]),
    alias("A", named("Key", [named("A")])),
  ]
  expect emitted(model) == ["A = int64"]
}

test "nor does it get an alias's shape named" {
  model = [id, alias("Rows", list(:record([field("id", id_of(named("Rows")))])))]
  expect emitted(model) == ["Rows = list<(id: int64)>"]
}

test "an alias on a cycle ignores an argument too, if it stays an alias" {
  (back, user) = (alias("Back", named("A"), ["T"]), alias("User", named("Back", [named("User")])))
  a = alias("A", list(named("Back", [named("User")])))
  expect emitted([a, back, user]) == ["A = (value: list<A>)", "User = A"]

  menu = alias("Back", list(:record([field("sub", named("Back", [id_of(t)]))])), ["T"])
  expect emitted([id, menu, user]) == ["BackItem = (sub: list<BackItem>)", "User = list<BackItem>"]
}

fn keyed_by(key: Type) -> List<Definition> {
  [
    id,
    alias("A", list(named("A", [:record([field("id", key)])])), ["T"]),
    record("U", [field("a", named("A", [string]))]),
  ]
}

test "an ignored argument doesn't make a recursive alias's shape grow" {
  target = each_language()
  expect render(keyed_by(id_of(t)), target).text == render(keyed_by(int64), target).text
}

test "nor does it give that shape a parameter, even where nothing would grow" {
  item = Type.record([field("id", id_of(t)), field("next", named("R", [int64]))])
  model = [id, alias("R", list(item), ["T"]), record("U", [field("r", named("R", [string]))])]
  expect emitted(model) == ["RItem = (id: int64, next: list<RItem>)", "U = (r: list<RItem>)"]
}

test "a record keeps an argument that it ignores, and so does an alias that becomes one" {
  tag = each(record("Tag", [], ["T"]), alias("Tag", list(named("Tag", [int64])), ["T"]))
  expect emitted([tag, alias("A", named("Tag", [named("A")]))]).has("A = (value: Tag<A>)")

  growing = alias("A", list(named("A", [named("Tag", [t])])), ["T"])
  expect emitted([tag, growing]) fails Refusal { definition: "A", reason: :grows_endlessly }
}

test "an argument that isn't ignored still leads back" {
  target = each_language()
  forest = render([id, alias("Forest", list(named("Forest")))], target)
  expect forest.members_of(:definition("Forest")) is some(members) and members.has("value")

  model = [alias("Same", t, ["T"]), alias("A", named("Same", [named("A")]))]
  expect render(model, target) fails Refusal { definition: "A", reason: :alias_of_itself }
}

test "a cycle's record is the alias that's reached first, even through an ignored argument" {
  cycle = [alias("A", list(named("B"))), alias("B", list(named("A")))]
  expect emitted([id, alias("Key", id_of(named("B")))] + cycle).sorted()
    == ["A = list<B>", "B = (value: list<A>)", "Key = int64"]
}

test "the order of recursive aliases can decide a refusal for growth" {
  (b, d) = (alias("B", list(named("D")), ["T"]), alias("D", named("B", [int64])))
  a = record("A", [field("next", list(named("A", [named("B", [t])])))], ["T"])
  target = each_language()
  expect render([b, d, a], target) fails Refusal { definition: "A", reason: :grows_endlessly }
  expect refusal_of([d, b, a], target) is none

  rust = render([d, b, a], languages.rust()).text
  expect rust.contains("pub struct D \{\n    pub value: Vec<D>,\n")
  expect rust.contains("pub struct A<T> \{\n    pub next: Vec<A<Vec<D>>>,\n")
}

test "how a target defines a builtin doesn't decide which aliases become records" {
  var target = plain()
  target.builtins["key"] = :defined(id)
  expect render([alias("A", builtin("key", [named("A")]))], target).text == "A = (value: int64)\n"
}

test "a random model gets what it would with int64 in place of each Id" {
  set_time_limit(120s)
  var compared = 0
  for seed in 0..4000 {
    (written_out, target) = (random_generic_aliases(seed, uses_id: false), random_target(seed))

    // Where there's a choice of which alias becomes a record, any mention can decide it.
    lines = read_model(written_out)
    if lines.count(line => is_recursive_alias(line.name, lines)) > 1 { continue }
    expect outcome(random_generic_aliases(seed), target) == outcome(written_out, target)
    compared += 1
  }

  expect compared > 1500
}

fn outcome(model: [Definition], target: Target) -> Text {
  rendering = render(model, target) catch refusal { return "{refusal.reason}" }
  rendering.text
}

// An argument that an alias ignores isn't in the text, so it can't be what leads back there.
test "a random alias only becomes a record if it leads back to itself in the text" {
  set_time_limit(120s)
  var records = 0
  for seed in 0..10_000 {
    rendering = render(random_generic_aliases(seed), plain()) catch _ { continue }
    var mentions = Map<Text, List<Text>>()
    for at, line in read_text(rendering.text) {
      was_alias = rendering.table[at].source.origin is :definition(name) and name != "Pair"
      if was_alias and line.body is some(body) {
        mentions[line.name] = body.subtrees().map(tree => tree.label)
      }
    }

    for link in rendering.table.filter(link => link.members.has("value")) {
      expect graph.reachable(mentions[link.name], name => mentions.get(name) else []).has(link.name)
      records += 1
    }
  }

  expect records > 1000
}
