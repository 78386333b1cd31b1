import ../languages
import ../model {
  Definition, Type, alias, boolean, builtin, case, field, float64, int64, list, named, parameter,
  record, string,
}
import ../typedecl { Origin, render }
import ./generators/random_model { random_model }
import ./generators/random_target { random_target }
import ./generators/shape_tags { Tagger }
import ./support/plain { Ability, plain }
import ./support/reader { read_text }

const point: Type = :record([field("lat_deg", float64)])

const user: Definition = record("User", [
  field("name", string),
  field("address", :record([
    field("zip_code", string),
    field("default", boolean),
    field("geo", point),
  ])),
])

const address: Origin = place("User", "address")

fn place(definition: Str, member: Str, number: Int = 1) -> Origin {
  :inline(:definition(definition), member, number)
}

test "a nested shape's members can be looked up, though it has no row" {
  go = render([user], languages.go("users"))
  expect go.table.size == 1
  expect go.members_of(address)
    == Map.of_pairs([("zip_code", "ZipCode"), ("default", "Default"), ("geo", "Geo")])

  expect go.members_of(:inline(address, "geo", 1)) == Map.of_pairs([("lat_deg", "LatDeg")])
  expect render([user], languages.c()).members_of(address)
    == Map.of_pairs([("zip_code", "zip_code"), ("default", "default_"), ("geo", "geo")])
}

test "a named shape gives what its row has" {
  rust = render([user], languages.rust())
  (origin, name) = each((address, "UserAddress"), (Origin.definition("User"), "User"))
  row = rust.table.first_where(link => link.name == name) else panic("it has a row")
  expect rust.members_of(origin) == row.members
}

test "a shape in an alias or a generic type keeps its place, wherever it's written" {
  choice = Type.variant([case("by_post", parameter("T"))])
  model = [alias("Ways", list(choice), ["T"]), record("A", [field("ways", named("Ways", [int64]))])]
  var target = plain(without: [each(Ability.all)])
  target.variants.member_naming.casing = :pascal
  rendering = render(model, target)
  expect rendering.members_of(place("Ways", "item")) == Map.of_pairs([("by_post", "ByPost")])
  expect rendering.members_of(place("A", "ways")) is none
}

test "a place that has no shape in the text gives none" {
  model = [
    user,
    alias("Id", int64, ["T"]),
    record("Unused", [field("at", point)], ["T"]),
    record("A", [
      field("id", named("Id", [point])),
      field("last", builtin("last", [point, int64])),
    ]),
  ]

  var target = languages.go("users")
  target.generics = none
  target.builtins["last"] = :native("[]$2", :indirect)
  origin = each(
    place("User", "name"),
    place("User", "address", 2),
    place("Other", "address"),
    place("Unused", "at"),
    place("A", "id"),
    place("A", "last"),
    Origin.definition("Id"),
  )

  expect render(model, target).members_of(origin) is none
}

test "each place in a random model gives the names that the text has for its shape, or none" {
  set_time_limit(120s)
  var nested = 0, absent = 0
  for seed in 0..5000 {
    var tagger = Tagger {}
    model = random_model(seed).map(definition => tagger.tag_definition(definition))
    rendering = render(model, random_target(seed)) catch _ { continue }  // See refusals.tests.
    bodies = read_text(rendering.text).filter_map(line => line.body)
    shapes = bodies.flat_map(body => body.subtrees()).filter(tree => tree.is_shape())
    for origin, members in tagger.members {
      written = shapes
        .map(shape => shape.member_names())
        .filter(names => names[0].lower_ascii() == members[0])
      found = rendering.members_of(origin) else {
        expect written == []
        absent += 1
        continue
      }

      expect found.keys() == members and Set.of(written) == Set.of([found.values()])
      if rendering.table.all(link => link.source.origin != origin) { nested += 1 }
    }
  }

  expect nested > 1000 and absent > 1000
}
