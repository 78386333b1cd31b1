import ../languages
import ../model { Definition, case, field, int64, record, string, variant }
import ./direct { check_lines }

test "a name in capitals keeps its words" {
  missing = case("NOT_FOUND", :record([field("path", string)]))
  model: List<Definition> = [
    variant("Code", [case("OK"), missing, case("HTTP_2_ERROR")]),
    record("User", [field("USER_ID", int64), field("URL", string)]),
  ]

  check_lines(model, languages.rust(), ["OK,", "NotFound(CodeNotFound),", "Http2Error,"])
  check_lines(model, languages.go("api"), ["UserId int64", "URL string"])
  check_lines(model, languages.cpp(), ["struct CodeNotFound \{"])
  check_lines(model, languages.c(), ["Code_not_found,", "Code_http_2_error,", "int64_t user_id;"])
  check_lines(model, languages.typescript(), [`| { kind: "HTTP_2_ERROR" };`, "USER_ID: bigint;"])
}
