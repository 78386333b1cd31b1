// Turns the names that are wanted side by side into identifiers that the target accepts.
//
// A name that's *reserved* gets an underscore after it. One that's *taken*, by an earlier name or
// by something else that it mustn't hide, gets a number.

import ../../target { Naming }
import ../rules { names_are_free }
import ./casing { cased }

// Returns an identifier for each of the model's names. `also_reserved` adds to the naming's words.
pub fn assign(
  wanted: [Text],
  naming: Naming,
  taken: Set<Text> = Set(),
  also_reserved: Set<Text> = Set(),
) -> List<Text> {
  claim result.size == wanted.size
  claim names_are_free(result, naming, taken, also_reserved)

  make_distinct(wanted.map(name => cased(name, naming.casing)), naming, taken, also_reserved)
}

// The same, for names that are in the naming's casing already.
pub fn make_distinct(
  take wanted: List<Text>,
  naming: Naming,
  taken: Set<Text>,
  also_reserved: Set<Text> = Set(),
) -> List<Text> {
  claim result.size == (old wanted).size
  claim names_are_free(result, naming, taken, also_reserved)

  for edit name in wanted {
    if naming.reserved.has(name) or also_reserved.has(name) { name.push('_') }
  }

  var is_wanted = Set<Text>()  // Most names need no number, so this is filled when one first does.
  var given = Set<Text>(), last_numbers = Map<Text, Int>(), names = List<Text>()
  for choice in wanted {
    invariant every earlier in names { given.has(earlier) }

    var name = copy choice

    // A numbered name mustn't be one that a later name would have had as it is.
    while given.has(name)
        or naming.reserved.has(name)
        or also_reserved.has(name)
        or taken.has(name)
        or (name != choice and is_wanted.has(name)) {
      if is_wanted.is_empty() { is_wanted = Set.of(wanted) }
      edit number = last_numbers.get_or_insert(choice, 1)
      number += 1
      name = numbered(choice, number)
    }

    given.add(name)
    names.push(name)
  }

  names
}

// The second "Int64" is "Int64_2", since "Int642" would mislead.
fn numbered(name: Str, number: Int) -> Text {
  if name.bytes.last() is some('0'..='9') { "{name}_{number}" } else { "{name}{number}" }
}
