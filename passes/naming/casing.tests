fn in_each_casing(name: Str) -> Text { Casing.all.map(casing => cased(name, casing)).join(" ") }

expect in_each_casing("user_id") == "user_id UserId userId user_id"
expect in_each_casing("HTTPServer") == "HTTPServer HTTPServer httpServer http_server"
expect in_each_casing("utf8Text") == "utf8Text Utf8Text utf8Text utf8_text"
expect in_each_casing("_a__b_") == "_a__b_ AB aB a_b"

expect cased("API_URL", :pascal) == "ApiUrl"
expect joined(["API", "URL", "NOT_FOUND"], :pascal) == "APIURLNotFound"
