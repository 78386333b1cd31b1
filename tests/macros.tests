import ../languages
import ../model { field, int64, record }
import ../target { Target }
import ../typedecl { render }

// What a record is called, which has to be the same in the text and the table.
fn emitted_name(name: Str, target: Target) -> Text {
  rendering = render([record(name, [])], target)
  expect rendering.text.contains("struct {rendering.table[0].name} \{")
  rendering.table[0].name
}

test "a macro of C++'s includes is reserved there, and not in C" {
  name = each("ENOENT", "EINVAL", "E2BIG", "WEOF")
  expect emitted_name(name, languages.cpp()) == "{name}_"
  expect emitted_name(name, languages.c()) == name
}

test "a name that compiles stays, even if it's a macro that takes arguments or stands for itself" {
  (name, target) = (each("URL", "ERROR", "WEXITSTATUS"), each(languages.c(), languages.cpp()))
  expect emitted_name(name, target) == name
  expect render([record("Job", [field("sched_priority", int64)])], target).text
    .contains(" sched_priority;")
}
