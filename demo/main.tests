import system { FakeLog, FakeStdout }

test "each language deals with the repost's cycle in its own way" {
  var stdout = FakeStdout.new()
  code = with Console = edit stdout, Log = FakeLog.new() { main() }
  expect code == 0
  expect stdout.out.utf8_lossy().contains(
    each(
      "Post* repost;",
      "std::variant<std::string, std::unique_ptr<Post>, std::monostate>",
      "Repost *Post",
      "Repost(Box<Post>),",
      `{ kind: "repost"; value: Post }`,
      "// Page<Post> is PageOfPost",
    )
  )
}
