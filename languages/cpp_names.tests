test "no word is in two of C's and C++'s lists" {
  var seen = Set<Text>()
  expect reserved_for_types.words().filter(word => not seen.add(word)) == []
}
