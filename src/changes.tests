fn three_rows() -> Table<Text, Int> {
  var rows = Table<Text, Int>()
  for key in ["a", "b", "c"] { rows.put(key, 1) }
  rows
}

test "a row that's put back as it was isn't a change" {
  before = three_rows()
  var after = copy before
  after.put("a", 1)
  expect is_unchanged(before, after) and changed_keys(before, after).is_empty()
}

test "a row that's added, edited or removed is a change, and is listed once" {
  before = three_rows()
  var after = copy before
  after.remove("a")
  for value in [2, 3] { after.put("b", value) }
  after.put("d", 1)
  expect not is_unchanged(before, after) and changed_keys(before, after).sorted() == ["a", "b", "d"]
}
