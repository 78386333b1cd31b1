import ../../target { naming }

fn in_each_casing(name: Str) -> Text { Casing.all.map(casing => in_casing(name, casing)).join(" ") }

expect in_each_casing("user_id") == "user_id UserId userId user_id"
expect in_each_casing("HTTPServer") == "HTTPServer HTTPServer httpServer http_server"
expect in_each_casing("utf8Text") == "utf8Text Utf8Text utf8Text utf8_text"
expect in_each_casing("_a__b_") == "_a__b_ AB aB a_b"

test "a reserved word gets an underscore" {
  expect assign(["Type", "size"], naming(:snake, "fn type")) == ["type_", "size"]
  expect assign(["type"], naming(:snake, "type type_")) == ["type_2"]
}

test "names that meet in a casing are numbered, around one that has a number of its own" {
  expect assign(["a_b", "aB", "AB", "a_b2"], naming(:pascal)) == ["AB", "AB3", "AB4", "AB2"]
}

test "an outer name isn't hidden" {
  expect assign(["T", "U"], Naming {}, Set<Text>.of(["T"])) == ["T2", "U"]
}
