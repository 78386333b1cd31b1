// Puts names in a target's casing.

import ../../target { Casing }

// This is for one of the model's names.
pub fn cased(name: Str, casing: Casing) -> Text {
  require has_words(name)

  if would_lose_words(name, casing) { return in_casing(name.lower_ascii(), casing) }
  in_casing(name, casing)
}

// Makes one name of several. Each keeps its words as it would alone, so API and URL give APIURL.
pub fn joined(take names: List<Text>, casing: Casing) -> Text {
  require not names.is_empty(), names.all(name => has_words(name))

  for edit name in names {
    if would_lose_words(name, casing) { name = name.lower_ascii() }
  }

  in_casing(names.join("_"), casing)
}

// A model with any other name is refused.
fn has_words(name: Str) -> Bool { name.is_ascii() and name.bytes.any(c => c.is_letter()) }

// Pascal and camel case drop underscores, so they'd run the words of NOT_FOUND together.
fn would_lose_words(name: Str, casing: Casing) -> Bool {
  casing is :pascal | :camel
    and name.bytes.all(c => c is not 'a'..='z')
    and name.trim_chars("_").has('_')
}

fn in_casing(name: Str, casing: Casing) -> Text {
  words = split_words(name)
  match casing {
    :as_written => name
    :pascal => words.map(capitalized).join("")
    :camel => words[0].lower_ascii() + words[1..].map(capitalized).join("")
    :snake => words.join("_").lower_ascii()
  }
}

fn capitalized(word: Str) -> Text { word[..1].upper_ascii() + word[1..] }

fn split_words(name: Str) -> List<Str> {
  var words = List<Str>()
  for piece in name.split('_') {
    var start = 0
    for end in 1..=piece.size {
      if end == piece.size or starts_word(piece, end) {
        words.push(piece[start..end])
        start = end
      }
    }
  }

  words
}

// A capital starts a word, unless it's inside an acronym: "HTTPServer" is "HTTP" and "Server".
fn starts_word(piece: Str, at: Int) -> Bool {
  piece[at] is 'A'..='Z'
    and (piece[at - 1] is not 'A'..='Z' or piece.get(at + 1) is some('a'..='z'))
}
