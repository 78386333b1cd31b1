import ../languages
import ../model { Definition, case, field, int64, record, string, variant }
import ../target { Casing }
import ../typedecl { render }
import ./generators/random_model { Vocabulary, random_model }
import ./generators/random_target { random_target }
import ./support/outcomes { check_lines }

test "a name in capitals keeps its words" {
  missing = case("NOT_FOUND", :record([field("path", string)]))
  model: List<Definition> = [
    variant("Code", [case("OK"), missing, case("HTTP_2_ERROR")]),
    record("User", [field("USER_ID", int64), field("URL", string)]),
  ]

  check_lines(model, languages.rust(), ["OK,", "NotFound(CodeNotFound),", "Http2Error,"])
  check_lines(model, languages.go("api"), ["UserId int64", "URL string"])
  check_lines(model, languages.cpp(), ["struct CodeNotFound \{"])
  check_lines(model, languages.c(), ["Code_not_found,", "Code_http_2_error,", "int64_t user_id;"])
  check_lines(model, languages.typescript(), [`| { kind: "HTTP_2_ERROR" };`, "USER_ID: bigint;"])
}

test "a name in capitals meets the same words in another casing" {
  model = [variant("Code", [case("NOT_FOUND"), case("NotFound"), case("not_found")])]
  rust = render(model, languages.rust())
  expect rust.text.contains("\{\n    NotFound,\n    NotFound2,\n    NotFound3,\n}")
  expect rust.members_of(:definition("Code")) == Map.of_pairs([
    ("NOT_FOUND", "NotFound"),
    ("NotFound", "NotFound2"),
    ("not_found", "NotFound3"),
  ])

  check_lines(model, languages.c(), ["Code_not_found,", "Code_not_found2,", "Code_not_found3,"])
}

test "all other names stay, even once they're joined" {
  names: List<Text> = ["URL", "userIDs", "_ID_", "HTTP_Server", "V2X"]
  model = [record("API", names.map(name => field(name, :record([]))))]
  expect render(model, languages.rust()).table.map(row => row.name)
    == ["APIURL", "APIUserIDs", "APIID", "APIHTTPServer", "APIV2X", "API"]
  check_lines([record("A", [field("V2X_API", int64)])], languages.rust(), ["pub v2_x_api: i64,"])
}

const with_capitals: List<Text> = [
  "NOT_FOUND", "HTTP_2_ERROR", "_USER__ID_", "V2X_API", "UTF_8", "URL", "notFound",
]

const in_lowercase: List<Text> = [
  "not_found", "http_2_error", "_user__id_", "v2x_api", "utf_8", "URL", "notFound",
]

fn model_with(names: [Text], seed: Int) -> List<Definition> {
  random_model(seed, vocabulary: Vocabulary { types: names, members: names, parameters: names })
}

test "in pascal and camel case, words in capitals give the same text as in lowercase, wherever they are" {
  set_time_limit(120s)
  casings = [Casing.pascal, Casing.camel]
  var accepted = 0
  for seed in 0..2000 {
    var target = random_target(seed)
    target.type_naming.casing = casings[seed % 2]
    target.records.member_naming.casing = casings[seed / 2 % 2]
    target.variants.member_naming.casing = casings[seed / 4 % 2]
    wanted = render(model_with(in_lowercase, seed), target) catch _ { continue }
    expect render(model_with(with_capitals, seed), target).text == wanted.text
    accepted += 1
  }

  expect accepted > 1000
}
