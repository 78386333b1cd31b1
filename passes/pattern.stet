// A pattern is how a target spells a native type, as in "Vec<$1>".

// The number of arguments that a pattern takes, which is its highest placeholder.
pub fn arity(pattern: Str) -> Int {
  pattern.split('$').list()[1..].filter_map(piece => placeholder(piece)).max() else 0
}

// Whether the argument at this position, from 0, is in what the pattern is filled to.
pub fn writes(pattern: Str, position: Int) -> Bool { pattern.contains("${position + 1}") }

pub fn fill(pattern: Str, arguments: [Text]) -> Text {
  require arity(pattern) == arguments.size  // A model with any other number is refused.

  pieces = pattern.split('$').list()
  var filled: Text = pieces[0]
  for piece in pieces[1..] {
    filled += if placeholder(piece) is some(n) { arguments[n - 1] + piece[1..] } else { "${piece}" }
  }

  filled
}

const name_bytes = ascii_set_where(c => c.is_letter() or c.is_digit() or c == '_')

// The names in a pattern that a declaration could hide. That leaves out one in another scope, as
// Time is in "time.Time", and a label, as key is in "[key: string]".
pub fn names(pattern: Str) -> List<Text> {
  var found = List<Text>(), end = 0
  while pattern[end..].find_in(name_bytes) is some(gap) {
    start = end + gap
    is_qualified = end > 0 and pattern[end..start] is "." | "::"
    end = pattern.skip(start, name_bytes)
    is_label = pattern[end..].starts_with(":") and not pattern[end..].starts_with("::")
    if not is_qualified and not is_label { found.push(pattern[start..end]) }
  }

  found
}

// Reads the digit that follows a dollar sign. Without one, the sign stands for itself.
fn placeholder(piece: Str) -> Int? {
  digit = try piece.get(0)
  if digit is '1'..='9' { Int(digit - '0') } else { none }
}

expect arity("int") == 0 and arity("Map<$2, $1>") == 2 and arity("$ref$0$") == 0
expect fill("$ref<$2, $1, $2>$", ["$2", "b"]) == "$ref<b, $2, b>$"
expect names("::Set<é, time.Time, [key: Id]>") == ["Set", "time", "Id"]
