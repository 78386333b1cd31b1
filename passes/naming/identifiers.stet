// Turns the names that are wanted in one scope into identifiers that the target accepts.

import ../../target { Casing, Naming }

// Returns an identifier for each wanted name. Where two want the same one, the later gets a number.
// `outer` has the identifiers of the enclosing scope, which these mustn't hide. `also_reserved`
// adds to the naming's reserved words. `are_joined` says that each wanted name is made of others,
// which have each been through `keep_words`.
pub fn assign(
  wanted: [Text],
  naming: Naming,
  outer: Set<Text> = Set(),
  also_reserved: Set<Text> = Set(),
  are_joined: Bool = false,
) -> List<Text> {
  claim result.size == wanted.size
  claim every i in 0..result.size {
    every j in 0..i { result[i] != result[j] }
  }

  claim every name in result {
    not naming.reserved.has(name) and not also_reserved.has(name) and not outer.has(name)
  }

  first_choices = wanted.map(name => {
    first_choice(
      if are_joined { name } else { keep_words(name, naming.casing) },
      naming,
      also_reserved,
    )
  })

  is_first_choice = Set.of(first_choices)
  var given = Set<Text>(), last_numbers = Map<Text, Int>(), names = List<Text>()
  for choice in first_choices {
    invariant every earlier in names { given.has(earlier) }

    var name = copy choice

    // A numbered name mustn't be one that a later name would have had as it is.
    while given.has(name)
        or naming.reserved.has(name)
        or also_reserved.has(name)
        or outer.has(name)
        or (name != choice and is_first_choice.has(name)) {
      edit number = last_numbers.get_or_insert(choice, 1)
      number += 1
      name = numbered(choice, number)
    }

    given.add(name)
    names.push(name)
  }

  names
}

// Pascal and camel case drop underscores, so they'd run the words of NOT_FOUND together. This is
// for one of the model's names, since in a generated one such as API_URL, each name stays as it is.
pub fn keep_words(name: Str, casing: Casing) -> Text {
  would_lose_them = casing is :pascal | :camel
    and name.bytes.all(c => c is not 'a'..='z')
    and name.trim_chars("_").has('_')
  if would_lose_them { name.lower_ascii() } else { name }
}

// The second "Int64" is "Int64_2", since "Int642" would mislead.
fn numbered(name: Str, number: Int) -> Text {
  if name.bytes.last() is some('0'..='9') { "{name}_{number}" } else { "{name}{number}" }
}

fn first_choice(name: Str, naming: Naming, also_reserved: Set<Text>) -> Text {
  cased = in_casing(name, naming.casing)
  if naming.reserved.has(cased) or also_reserved.has(cased) { "{cased}_" } else { cased }
}

fn in_casing(name: Str, casing: Casing) -> Text {
  // A model with any other name is refused.
  require name.is_ascii(), name.bytes.any(c => c.is_letter())

  words = split_words(name)
  match casing {
    :as_written => name
    :pascal => words.map(capitalized).join("")
    :camel => words[0].lower_ascii() + words[1..].map(capitalized).join("")
    :snake => words.join("_").lower_ascii()
  }
}

fn capitalized(word: Str) -> Text { word[..1].upper_ascii() + word[1..] }

fn split_words(name: Str) -> List<Str> {
  var words = List<Str>()
  for piece in name.split('_') {
    var start = 0
    for end in 1..=piece.size {
      if end == piece.size or starts_word(piece, end) {
        words.push(piece[start..end])
        start = end
      }
    }
  }

  words
}

// A capital starts a word, unless it's inside an acronym: "HTTPServer" is "HTTP" and "Server".
fn starts_word(piece: Str, at: Int) -> Bool {
  piece[at] is 'A'..='Z'
    and (piece[at - 1] is not 'A'..='Z' or piece.get(at + 1) is some('a'..='z'))
}
