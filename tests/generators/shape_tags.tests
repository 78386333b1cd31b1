import ../../model { Definition, Type, case, field, int64 }
import ../../typedecl { Origin }

// Gives each shape a first member that no other has, by which it can be found in the text.
pub data Tagger { members: Map<Origin, List<Text>> = Map() }

pub fn Tagger.tag_definition(edit self, definition: Definition) -> Definition {
  origin = Origin.definition(definition.name)
  var tagged = copy definition
  if tagged.body is :record(_) | :variant(_) {
    @tag_shape(edit tagged.body, origin)
  } else {
    _ = @tag_within(edit tagged.body, origin, "item")
  }

  tagged
}

fn Tagger.tag_shape(edit self, edit shape: Type, origin: Origin) {
  match edit shape {
    :record(fields) => {
      for edit each in fields { _ = @tag_within(edit each.holds, origin, each.name) }
      fields.insert(0, field("tag{@members.size}", int64))
      @members[origin] = fields.map(each => each.name)
    }
    :variant(cases) => {
      for edit each in cases {
        if edit each.holds is some(payload) { _ = @tag_within(edit payload, origin, each.name) }
      }

      cases.insert(0, case("tag{@members.size}"))
      @members[origin] = cases.map(each => each.name)
    }
    else => panic("it's a shape")
  }
}

// `before` is how many shapes the member has had so far. Returns how many it has had after this.
fn Tagger.tag_within(
  edit self,
  edit written: Type,
  owner: Origin,
  member: Str,
  before: Int = 0,
) -> Int {
  var seen = before
  match edit written {
    :builtin(_, arguments) | :named(_, arguments) => {
      for edit argument in arguments { seen = @tag_within(edit argument, owner, member, seen) }
    }
    :record(_) | :variant(_) => {
      seen += 1
      @tag_shape(edit written, :inline(owner, member, seen))
    }
    :parameter(_) => {}
  }

  seen
}
