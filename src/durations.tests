fn on_day(day: Int, seconds: Seconds) -> Report {
  Report { started_at: Moment.epoch() + 24h * day, seconds }
}

// What's planned after runs of these lengths on one day after another, from an estimate of 30.
fn learned(seconds: [Seconds], open_for: Length = 360) -> Int {
  var reports = List<Report>()
  for day, length in seconds { record(edit reports, on_day(day, length)) }
  planned_minutes(reports, 30, open_for)
}

test "the estimate holds until three runs are shorter" {
  expect learned([]) == 30 and learned([0, 600]) == 30
  expect learned([0, 600, 540]) == 10
}

test "a longer run counts at once, rounded up" { expect learned([1_801]) == 31 }

test "even the quickest chore takes a minute" { expect learned([0, 0, 0]) == 1 }

test "one bad night among several is passed over, and two aren't" {
  expect learned([600, 600, 600, 600, 9_000]) == 10
  expect learned([600, 600, 600, 9_000, 6_000]) == 100
}

test "a run that alone outlasts the hours is left out, until there are five" {
  expect learned([3_600], open_for: 60) == 60 and learned([3_601], open_for: 60) == 30
  expect learned([2_400, 3_601], open_for: 60) == 40
  expect learned([600, 3_601, 600, 3_601], open_for: 60) == 61
  expect learned([60, 120, 3_601, 180, 240], open_for: 60) == 4
}

test "only the last seven runs count" {
  expect learned([6_000, 6_000, 60, 60, 60, 60, 60]) == 100
  expect learned([6_000, 6_000, 60, 60, 60, 60, 60, 60]) == 1
}

test "a repeat counts once, and a late report doesn't push out a newer one" {
  var reports = List<Report>()
  for day in [7, 3, 3, 1, 2, 4, 6, 5, 7, 0] { record(edit reports, on_day(day, 60)) }
  expect reports == List.filled_by(7, i => on_day(i + 1, 60))
}
