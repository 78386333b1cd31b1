import ../languages
import ../model { Type, alias, field, int64, list, named, optional, parameter, record, string }
import ../typedecl { render }
import ./support/plain { Ability, plain }

fn spelling(written: Type, without: [Ability] = []) -> Text? {
  model = [
    record("page", [field("items", list(parameter("T")))], ["T"]),
    alias("id", int64),
    record("inbox", [field("unread", named("page", [int64]))]),
  ]

  render(model, plain(without)).spelling_of(written)
}

test "a type is spelled as the target's declarations have it" {
  pages = list(named("page", [named("id")]))
  expect spelling(pages) == "list<Page<Id>>"
  expect spelling(pages, without: [:aliases]) == "list<Page<int64>>"
  expect spelling(pages, without: [:generics]) == "list<PageOfInt64>"
}

test "a specialization that wasn't emitted has no spelling" {
  expect spelling(named("page", [string])) == "Page<string>"
  expect spelling(named("page", [string]), without: [:generics]) is none
}

test "a generic alias that's only used as an argument is spelled as what it stands for" {
  ids = named("Many", [int64])
  model = [alias("Many", list(parameter("T")), ["T"]), record("A", [field("ids", optional(ids))])]
  expect render(model, languages.c()).spelling_of(ids) == "ListOfInt64"
}

test "an unknown type, a misused one and an inline shape have no spelling" {
  written = each(named("other"), named("page"), parameter("T"), list(:record([])))
  expect spelling(written, without: [each(Ability.all)]) is none
}
