// Prints one small model in each language, with the table of its names.

import ../languages
import ../model {
  Definition, alias, case, field, int64, list, named, optional, parameter, record, string, variant,
}
import ../target { Target }
import ../typedecl { render }

const forum: List<Definition> = [
  record("Post", [
    field("id", named("PostId")),
    field("author", :record([field("name", string), field("email", optional(string))])),
    field("body", named("Body")),
    field("replies", named("Page", [named("Post")])),
  ]),
  variant("Body", [case("text", string), case("repost", named("Post")), case("deleted")]),
  record("Page", [field("items", list(parameter("T"))), field("total", int64)], parameters: ["T"]),
  alias("PostId", int64),
]

fn show(title: Str, language: Target) {
  rendering = render(forum, language)
  Console.print("// ---- {title} ----\n\n{rendering.text}")
  for link in rendering.table { Console.print("// {link.source} is {link.name}") }
  Console.print("")
}

fn main() {
  show("C", languages.c())
  show("C++", languages.cpp())
  show("Go", languages.go("forum"))
  show("Rust", languages.rust())
  show("TypeScript", languages.typescript())
}
