fn two_scans(limit: Int) -> Board {
  scan = Task {
    hours: Hours { opens: 22 * 60, closes: 4 * 60 },
    minutes: 60,
    strains: Map.of_pairs([("san", 2)]),
  }

  Board([scan, scan], Map.of_pairs([("san", limit)]))
}

test "a run that crosses midnight holds its resource on both sides" {
  var board = two_scans(3)
  expect board.place(0, 23 * 60 + 30)
  expect not board.place(1, 22 * 60 + 31) and not board.place(1, 29)
  expect board.place(1, each(22 * 60 + 30, 30))
}

test "runs overlap up to the limit" {
  var board = two_scans(4)
  expect board.place(0, 0) and board.place(1, 0)
}

test "a run outside its hours is refused" {
  var board = two_scans(4)
  expect not board.place(0, 3 * 60 + 1)
}

test "lifting a run frees its room" {
  var board = two_scans(2)
  expect board.place(0, 23 * 60 + 30)
  board.lift(0)
  expect board.place(1, 23 * 60 + 30)
}
