import ./day { Hours, Minute }
import ./week { Day, Days }

fn at(minute: Minute, day: Day? = none) -> Start { Start { minute, day } }

const nightly = Schedule { hours: Hours { opens: 22 * 60, closes: 4 * 60 } }

fn two_scans(limit: Int, schedule: Schedule = nightly) -> Board {
  scan = Task { schedule, minutes: 60, strains: Map.of_pairs([("san", 2)]) }

  Board([scan, scan], Map.of_pairs([("san", limit)]))
}

test "a run that crosses midnight holds its resource on both sides" {
  var board = two_scans(3)
  expect board.place(0, at(23 * 60 + 30))
  expect not board.place(1, at(22 * 60 + 31)) and not board.place(1, at(29))
  expect board.place(1, at(each(22 * 60 + 30, 30)))
}

test "runs overlap up to the limit" {
  var board = two_scans(4)
  expect board.place(0, at(0)) and board.place(1, at(0))
}

test "a run outside its hours is refused" {
  var board = two_scans(4)
  expect not board.place(0, at(3 * 60 + 1))
}

test "lifting a run frees its room" {
  var board = two_scans(2)
  expect board.place(0, at(23 * 60 + 30))
  board.lift(0)
  expect board.place(1, at(23 * 60 + 30))
}

test "Sunday's run holds its resource into Monday, and no other night's" {
  var board = two_scans(2, Schedule { ..nightly, period: :week })
  expect board.place(0, at(23 * 60 + 30, day: 6))
  expect not board.place(1, at(29, day: 6))
  expect board.place(1, each(at(30, day: 6), at(29, day: 0), at(29, day: 5)))
}

test "a run outside its days is refused" {
  var board = two_scans(4, Schedule { ..nightly, days: Days.only(4), period: :week })
  expect not board.place(0, at(60, day: 5)) and board.place(0, at(60, day: 4))
}
