import ./load { Amount, Limit }
import ./week { Schedule }

// An hour's run on the storage, on this day since 1970.
fn run_on(day: Int, hour: Int, minute: Int, hours: Str = "22:00-04:00") -> Run {
  task = Task {
    schedule: Schedule { hours: Hours.read(hours) else panic("bad hours") },
    minutes: 60,
    strains: Map.of_pairs([("san", Amount(1))]),
  }

  next_run(task, hour * 60 + minute, day * day_minutes - 1)
}

test "23:00 and the 01:00 after it are one cycle" {
  expect run_on(5, 23, 0).repeats(run_on(6, 1, 0), :day)
}

test "01:00 and the 23:00 after it are two cycles" {
  expect not run_on(6, 1, 0).repeats(run_on(6, 23, 0), :day)
}

test "new hours don't begin a new cycle early" {
  last_night = run_on(5, 23, 0)
  expect last_night.repeats(run_on(6, 1, 0, "01:00-05:00"), :day)
  expect not last_night.repeats(run_on(7, 1, 0, "01:00-05:00"), :day)
  expect run_on(6, 3, 0).repeats(run_on(6, 23, 0, "00:00-00:00"), :day)
}

test "a chore that's allowed all day doesn't start on top of itself" {
  expect run_on(5, 23, 30, "00:00-00:00").repeats(run_on(6, 0, 29, "00:00-00:00"), :day)
  expect not run_on(5, 23, 30, "00:00-00:00").repeats(run_on(6, 0, 30, "00:00-00:00"), :day)
}

// Day 4 was a Monday.
test "a week begins when the hours open on Monday" {
  expect run_on(4, 22, 0).repeats(run_on(11, 3, 0), :week)
  expect not run_on(4, 3, 0).repeats(run_on(4, 22, 0), :week)
}

test "new hours don't begin a new week early" {
  expect run_on(6, 22, 0).repeats(run_on(11, 10, 0, "10:00-12:00"), :week)
  expect not run_on(6, 22, 0).repeats(run_on(12, 10, 0, "10:00-12:00"), :week)
}

test "a run that's under way at midnight keeps another out" {
  var ledger = Ledger(Map.of_pairs([("san", Limit(1))]), 6 * day_minutes)
  ledger.count(run_on(5, 23, 30))
  expect ledger.admit(run_on(6, 0, 29)) == "san"
  expect ledger.admit(run_on(6, 0, 30)) is none
  expect ledger.admit(run_on(6, 1, 0)) == "san"
  expect ledger.admit(run_on(7, 0, 30)) is none
}
