// Puts names in a target's casing.

import ../../target { Casing }

// This is for one of the model's names.
pub fn cased(name: Str, casing: Casing) -> Text { in_casing(keep_words(name, casing), casing) }

// Makes one name of several. Each keeps its words as it would alone, so API and URL give APIURL.
pub fn joined(names: [Text], casing: Casing) -> Text {
  if names is [only] { return cased(only, casing) }
  in_casing(names.map(name => keep_words(name, casing)).join("_"), casing)
}

// Pascal and camel case drop underscores, so they'd run the words of NOT_FOUND together.
fn keep_words(name: Str, casing: Casing) -> Text {
  would_lose_them = casing is :pascal | :camel
    and name.bytes.all(c => c is not 'a'..='z')
    and name.trim_chars("_").has('_')
  if would_lose_them { name.lower_ascii() } else { name }
}

fn in_casing(name: Str, casing: Casing) -> Text {
  // A model with any other name is refused.
  require name.is_ascii(), name.bytes.any(c => c.is_letter())

  words = split_words(name)
  match casing {
    :as_written => name
    :pascal => words.map(capitalized).join("")
    :camel => words[0].lower_ascii() + words[1..].map(capitalized).join("")
    :snake => words.join("_").lower_ascii()
  }
}

fn capitalized(word: Str) -> Text { word[..1].upper_ascii() + word[1..] }

fn split_words(name: Str) -> List<Str> {
  var words = List<Str>()
  for piece in name.split('_') {
    var start = 0
    for end in 1..=piece.size {
      if end == piece.size or starts_word(piece, end) {
        words.push(piece[start..end])
        start = end
      }
    }
  }

  words
}

// A capital starts a word, unless it's inside an acronym: "HTTPServer" is "HTTP" and "Server".
fn starts_word(piece: Str, at: Int) -> Bool {
  piece[at] is 'A'..='Z'
    and (piece[at - 1] is not 'A'..='Z' or piece.get(at + 1) is some('a'..='z'))
}
