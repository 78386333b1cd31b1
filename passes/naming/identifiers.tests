import ../../target { naming }

test "a reserved word gets an underscore" {
  expect assign(["Type", "size"], naming(:snake, "fn type")) == ["type_", "size"]
  expect assign(["type"], naming(:snake, "type type_")) == ["type_2"]
}

test "names that meet in a casing are numbered, around one that has a number of its own" {
  expect assign(["a_b", "aB", "AB", "a_b2"], naming(:pascal)) == ["AB", "AB3", "AB4", "AB2"]
}

test "an outer name isn't hidden" {
  expect assign(["T", "U"], Naming {}, Set<Text>.of(["T"])) == ["T2", "U"]
}
