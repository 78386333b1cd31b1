// Punctuation that several languages share.

// Puts items in braces, one under another. An item may have several lines.
pub fn block(items: [Text], indent: Str = "    ") -> Text {
  if items.is_empty() { return "\{}" }
  lines = items.join("\n").replace("\n", "\n{indent}")
  "\{\n{indent}{lines}\n}"
}

pub fn angled(name: Str, arguments: [Text]) -> Text {
  if arguments.is_empty() { name } else { "{name}<{arguments.join(", ")}>" }
}
