import ../languages
import ../model {
  Definition, Type, alias, boolean, builtin, case, field, float64, int64, list, named, parameter,
  record, string,
}
import ../typedecl { Origin, render }
import ./generators/random_model { random_model }
import ./generators/random_target { random_target }
import ./support/plain { Ability, plain }
import ./support/reader { read_text }

const point: Type = :record([field("lat_deg", float64)])

const user: Definition = record("User", [
  field("name", string),
  field("address", :record([
    field("zip_code", string),
    field("default", boolean),
    field("geo", point),
  ])),
])

const address: Origin = place("User", "address")

fn place(definition: Str, member: Str, number: Int = 1) -> Origin {
  :inline(:definition(definition), member, number)
}

test "a nested shape's members can be looked up, though it has no row" {
  go = render([user], languages.go("users"))
  expect go.table.size == 1
  expect go.members_of(address)
    == Map.of_pairs([("zip_code", "ZipCode"), ("default", "Default"), ("geo", "Geo")])

  expect go.members_of(:inline(address, "geo", 1)) == Map.of_pairs([("lat_deg", "LatDeg")])
  expect render([user], languages.c()).members_of(address)
    == Map.of_pairs([("zip_code", "zip_code"), ("default", "default_"), ("geo", "geo")])
}

test "a named shape gives what its row has" {
  rust = render([user], languages.rust())
  (origin, name) = each((address, "UserAddress"), (Origin.definition("User"), "User"))
  row = rust.table.first_where(link => link.name == name) else panic("it has a row")
  expect rust.members_of(origin) == row.members
}

test "a shape in an alias or a generic type keeps its place, wherever it's written" {
  choice = Type.variant([case("by_post", parameter("T"))])
  model = [alias("Ways", list(choice), ["T"]), record("A", [field("ways", named("Ways", [int64]))])]
  var target = plain(without: [each(Ability.all)])
  target.variants.member_naming.casing = :pascal
  rendering = render(model, target)
  expect rendering.members_of(place("Ways", "item")) == Map.of_pairs([("by_post", "ByPost")])
  expect rendering.members_of(place("A", "ways")) is none
}

test "a place that has no shape in the text gives none" {
  model = [
    user,
    alias("Id", int64, ["T"]),
    record("Unused", [field("at", point)], ["T"]),
    record("A", [
      field("id", named("Id", [point])),
      field("last", builtin("last", [point, int64])),
    ]),
  ]

  var target = languages.go("users")
  target.generics = none
  target.builtins["last"] = :native("[]$2", :indirect)
  origin = each(
    place("User", "name"),
    place("User", "address", 2),
    place("Other", "address"),
    place("Unused", "at"),
    place("A", "id"),
    place("A", "last"),
    Origin.definition("Id"),
  )

  expect render(model, target).members_of(origin) is none
}

test "each place in a random model gives the names that the text has for its shape, or none" {
  set_time_limit(120s)
  var nested = 0, absent = 0
  for seed in 0..5000 {
    var tagger = Tagger {}
    model = random_model(seed).map(definition => tagger.tag_definition(definition))
    rendering = render(model, random_target(seed)) catch _ { continue }  // See refusals.tests.
    bodies = read_text(rendering.text).filter_map(line => line.body)
    shapes = bodies.flat_map(body => body.subtrees()).filter(tree => tree.is_shape())
    for origin, members in tagger.members {
      written = shapes
        .map(shape => shape.member_names())
        .filter(names => names[0].lower_ascii() == members[0])
      found = rendering.members_of(origin) else {
        expect written == []
        absent += 1
        continue
      }

      expect found.keys() == members and Set.of(written) == Set.of([found.values()])
      if rendering.table.all(link => link.source.origin != origin) { nested += 1 }
    }
  }

  expect nested > 1000 and absent > 1000
}

// Gives each shape a first member that no other has, by which it can be found in the text.
type Tagger { members: Map<Origin, List<Text>> = Map() }

fn Tagger.tag_definition(edit self, definition: Definition) -> Definition {
  origin = Origin.definition(definition.name)
  var tagged = copy definition
  if tagged.body is :record(_) | :variant(_) {
    @tag_shape(edit tagged.body, origin)
  } else {
    _ = @tag_within(edit tagged.body, origin, "item")
  }

  tagged
}

fn Tagger.tag_shape(edit self, edit shape: Type, origin: Origin) {
  match edit shape {
    :record(fields) => {
      for edit each in fields { _ = @tag_within(edit each.holds, origin, each.name) }
      fields.insert(0, field("tag{@members.size}", int64))
      @members[origin] = fields.map(each => each.name)
    }
    :variant(cases) => {
      for edit each in cases {
        if edit each.holds is some(payload) { _ = @tag_within(edit payload, origin, each.name) }
      }

      cases.insert(0, case("tag{@members.size}"))
      @members[origin] = cases.map(each => each.name)
    }
    else => panic("it's a shape")
  }
}

// `before` is how many shapes the member has had so far. Returns how many it has had after this.
fn Tagger.tag_within(
  edit self,
  edit written: Type,
  owner: Origin,
  member: Str,
  before: Int = 0,
) -> Int {
  var seen = before
  match edit written {
    :builtin(_, arguments) | :named(_, arguments) => {
      for edit argument in arguments { seen = @tag_within(edit argument, owner, member, seen) }
    }
    :record(_) | :variant(_) => {
      seen += 1
      @tag_shape(edit written, :inline(owner, member, seen))
    }
    :parameter(_) => {}
  }

  seen
}
