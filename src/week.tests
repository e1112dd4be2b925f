fn schedule(hours: Str, days: [Text], period: Period = :day) -> Schedule {
  Schedule { hours: Hours.read(hours) else panic("bad hours"), days: Days.named(days), period }
}

expect Days.named(["sun", "fri", "fri"]).names() == ["fri", "sun"]
expect Days.named(["mon", "wed", "sat"]).list(first: 3) == [5, 0, 2]

test "a day means the hours that open on it" {
  friday_night = schedule("22:00-04:00", ["fri"])
  expect friday_night.allows_run(4, 22 * 60, 60) and friday_night.allows_run(5, 60, 60)
  expect not friday_night.allows_run(4, 60, 60) and not friday_night.allows_run(5, 22 * 60, 60)
}

test "a start after midnight is on the calendar's next day, even from Sunday" {
  nights = schedule("23:00-01:00", ["fri", "sun"])
  expect nights.calendar_days(Start { minute: 23 * 60 }).names() == ["fri", "sun"]
  expect nights.calendar_days(Start { minute: 0 }).names() == ["mon", "sat"]
  expect nights.calendar_days(Start { minute: 0, day: 6 }).names() == ["mon"]
}

test "with all-day hours, a run goes on into the next day only if that's one of its days" {
  weekend = schedule("06:00-06:00", ["sat", "sun"], :week)
  expect weekend.allows(Start { minute: 5 * 60 + 30, day: 5 }, 60)
  expect weekend.allows(Start { minute: 5 * 60, day: 6 }, 60)
  expect not weekend.allows(Start { minute: 5 * 60 + 1, day: 6 }, 60)

  // A daily chore has one start, which has to suit Sunday too.
  expect not Schedule { ..weekend, period: :day }.allows(Start { minute: 5 * 60 + 30 }, 60)
}

test "a weekly chore's start has one of its days, and a daily one's has none" {
  (daily, weekly) = (schedule("01:00-02:00", ["tue"]), schedule("01:00-02:00", ["tue"], :week))
  expect daily.choices() == [none] and weekly.choices() == [some(1)]
  expect daily.allows(Start { minute: 60 }, 60) and not weekly.allows(Start { minute: 60 }, 60)
  for day in 0..7 {
    expect not daily.allows(Start { minute: 60, day }, 60)
    expect weekly.allows(Start { minute: 60, day }, 60) == (day == 1)
  }
}
