// The days of the week, and when in the week a chore may run.
import ./day { Hours, Length, Minute, day_minutes }

pub const week_minutes = 7 * day_minutes

pub type Day = Int where 0 <= it < 7  // since Monday

pub const day_names: List<Text> = ["mon", "tue", "wed", "thu", "fri", "sat", "sun"]

// Some of the days, from Monday on.
pub data Days { flags: [Bool; 7] }

pub const every_day = Days { flags: [true; 7] }

pub fn Days.only(day: Day) -> Days {
  var flags = [false; 7]
  flags[day] = true
  Days { flags }
}

pub fn Days.named(names: [Text]) -> Days {
  var flags = [false; 7]
  for day in 0..7 { flags[day] = names.has(day_names[day]) }
  Days { flags }
}

// The days go round, so 7 is Monday again, and -1 is Sunday.
pub fn Days.has(self, day: Int) -> Bool { @flags[day.floor_mod(7)] }

// These days in order, going round the week from `first`.
pub fn Days.list(self, first: Day = 0) -> List<Day> {
  claim every day in 0..7 { result.has(day) == @flags[day] }

  List.filled_by(7, i => Day((first + i) % 7)).filter(day => @has(day))
}

pub fn Days.names(self) -> List<Text> { @list().map(day => day_names[day]) }

// How often a chore runs, which is also how long its cycles last.
pub table Period | minutes: Int {
  day            | day_minutes
  week           | week_minutes
}

// A day here means the hours that open on it, even where they go past midnight.
pub data Schedule { hours: Hours, days: Days = every_day, period: Period = :day }

// A weekly chore starts on one `day` of its schedule. A daily one has none, and starts on them all.
pub data Start { minute: Minute, day: Day? = none }

pub fn Schedule.is_every_day(self) -> Bool { @period is :day and @days == every_day }

// What a start's `day` can be, going round the week from `first`.
pub fn Schedule.choices(self, first: Day = 0) -> List<Day?> {
  claim every start: Start, minutes: Length {
    if @allows(start, minutes) { result.has(start.day) }
  }

  if @period is :day { [none] } else { @days.list(first).map(day => some(day)) }
}

// The days of the schedule on which a chore runs if its start has this `day`.
pub fn Schedule.days_for(self, day: Day?) -> Days {
  if day is some(chosen) { Days.only(chosen) } else { @days }
}

// The days on which it starts by the calendar, as in a crontab.
pub fn Schedule.calendar_days(self, start: Start) -> Days {
  claim every day in 0..7 {
    result.has(day) == @days_for(start.day).has(@day_at(day, start.minute))
  }

  days = @days_for(start.day)
  if start.minute >= @hours.opens { return days }

  var flags = [false; 7]
  for day in 0..7 { flags[day] = days.has(day - 1) }
  Days { flags }
}

// The day of the schedule that a time on the calendar belongs to.
pub fn Schedule.day_at(self, calendar_day: Day, minute: Minute) -> Day {
  if minute >= @hours.opens { calendar_day } else { (calendar_day + 6) % 7 }
}

// Whether one run that starts at this time on the calendar is inside the schedule until it ends.
pub fn Schedule.allows_run(self, calendar_day: Day, minute: Minute, minutes: Length) -> Bool {
  claim result
    == every passed in 0..minutes { @is_open(calendar_day * day_minutes + minute + passed) }

  day = @day_at(calendar_day, minute)
  ends_that_day = @hours.since_opening(minute) + minutes <= day_minutes
  @hours.allow(minute, minutes) and @days.has(day) and (ends_that_day or @days.has(day + 1))
}

// `minute` counts from Monday 00:00.
pub spec fn Schedule.is_open(self, minute: Int) -> Bool {
  @hours.are_open(minute.floor_mod(day_minutes))
    and @days.flags[(minute - @hours.opens).floor_div(day_minutes).floor_mod(7)]
}

// Whether a chore may have this start, and so every run that comes of it.
pub fn Schedule.allows(self, start: Start, minutes: Length) -> Bool {
  if (start.day is none) != (@period is :day) { return false }

  days = @calendar_days(start)
  every day in 0..7 { not days.has(day) or @allows_run(day, start.minute, minutes) }
}
