// Marks some of a model's members as direct, from a seed, and takes such marks away again.

import random
import ../../model { Case, Definition, Type, case, field, int64 }

// Each direct member's name is given the prefix "direct_", by which it can be found in the text.
pub fn with_random_marks(take definitions: List<Definition>, seed: Int) -> List<Definition> {
  var rng = random.stream(seed, 4)
  share = rng.float() * 0.7
  with_members(definitions, members => members.map(each => {
    if rng.chance(share) { case("direct_{each.name}", each.holds, is_direct: true) } else { each }
  }))
}

pub fn without_marks(take definitions: List<Definition>) -> List<Definition> {
  with_members(definitions, members => members.map(each => Case { ..each, is_direct: false }))
}

// Moves each shape's marks to a new member that holds a number. So the same shapes are named, but
// a pointer can go anywhere.
pub fn with_harmless_marks(take definitions: List<Definition>) -> List<Definition> {
  with_members(definitions, members => {
    var changed = members.map(each => Case { ..each, is_direct: false })
    if members.any(each => each.is_direct and each.holds is not none) {
      changed.push(case("harmless", int64, is_direct: true))
    }

    changed
  })
}

// Changes the members of every shape. `change` is given a record's fields as cases.
fn with_members(
  take definitions: List<Definition>,
  change: fn([Case]) -> List<Case>,
) -> List<Definition> {
  for edit definition in definitions { change_members(edit definition.body, change) }
  definitions
}

fn change_members(edit written: Type, change: fn([Case]) -> List<Case>) {
  match edit written {
    :builtin(_, arguments) | :named(_, arguments) => {
      // allow(may-not-terminate): each call is on a part of the type.
      for edit argument in arguments { change_members(edit argument, change) }
    }
    :record(fields) => {
      for edit each in fields { change_members(edit each.holds, change) }
      fields = change(fields.map(each => case(each.name, each.holds, each.is_direct))).map(each => {
        field(each.name, each.holds else panic("a field holds something"), each.is_direct)
      })
    }
    :variant(cases) => {
      for edit each in cases {
        if edit each.holds is some(payload) { change_members(edit payload, change) }
      }

      cases = change(cases)
    }
    :parameter(_) => {}
  }
}
