// Dated runs. The plan can change at any moment, but an agent may go on following the last
// timetable that it got. So each run is issued for an exact time, is never moved afterward, and has
// to fit with every run that was issued before it, under whatever plan.
import ./board { Task }
import ./day { Hours, Length, Minute, day_minutes }
import ./load { Limits, Load, Span, Strains, amount_of }
import ./slots { Slot }
import ./week { Day, Period, Schedule, week_minutes }

// How late an agent may start an issued run, and still have it count for the cycle it was issued
// in.
pub const max_lateness = 60

// A run stops mattering a week after it starts, even a daily chore's, which may turn weekly. It's
// kept longer in case the clock is set back.
pub const remembered_minutes = week_minutes + 3 * day_minutes

// Minutes since 1970, in UTC.
pub type Time = Int where -(1 << 40) <= it <= 1 << 40

const first_monday = 4 * day_minutes

pub fn time_of(moment: Moment) -> Time { moment.seconds().floor_div(60) }
pub fn moment_of(time: Int) -> Moment { Moment.from_seconds(time * 60) }

fn day_of(time: Int) -> Day { (time - first_monday).floor_div(day_minutes).floor_mod(7) }

// `cycle` is when the chore's hours last opened. While the chore is daily, the cycle lasts for a
// day from then. While it's weekly, it's the week that has that day, whatever it was when it was
// issued.
//
// A withdrawn run is no longer in the timetable. Its agent may not hear of that in time, so it
// still uses up its cycle, and no new run is issued into its room.
pub data Run {
  start: Time,
  minutes: Length,
  cycle: Time,
  strains: Strains,
  is_withdrawn: Bool = false,
} where cycle <= start < cycle + day_minutes

pub fn Run.end(self) -> Int { @start + @minutes }

pub fn Run.time_of_day(self) -> Minute { @start.floor_mod(day_minutes) }

pub fn Run.calendar_day(self) -> Day { day_of(@start) }

pub fn Run.is_inside(self, schedule: Schedule) -> Bool {
  schedule.allows_run(@calendar_day(), @time_of_day(), @minutes)
}

pub fn Run.starts_as(self, slot: Slot) -> Bool {
  @time_of_day() == slot.start and slot.days.has(@calendar_day())
}

// The first run after `now` that starts at this minute, on whatever day that is.
pub fn next_run(task: Task, start: Minute, now: Time) -> Run {
  claim now < result.start <= now + day_minutes and result.time_of_day() == start
  claim result.minutes == task.minutes and result.strains == task.strains
  claim result.is_under(task.schedule.hours)

  time = now + 1 + (start - now - 1).floor_mod(day_minutes)
  cycle = cycle_start(task.schedule.hours, time)
  Run { start: time, minutes: task.minutes, cycle, strains: task.strains }
}

pub spec fn Run.is_under(self, hours: Hours) -> Bool {
  @cycle.floor_mod(day_minutes) == hours.opens
}

// Counts the times that these hours have opened, or for a week that they have on a Monday.
pub spec fn cycle_number(hours: Hours, period: Period, time: Int) -> Int {
  match period {
    :day => (time - hours.opens).floor_div(day_minutes)
    :week => (time - first_monday - hours.opens).floor_div(week_minutes)
  }
}

// When these hours last opened, at or before `time`.
pub fn cycle_start(hours: Hours, time: Time) -> Int {
  claim result == cycle_number(hours, :day, time) * day_minutes + hours.opens

  time - hours.since_opening(time.floor_mod(day_minutes))
}

// Whether `time` is in the same cycle as the hours that opened at `opened`.
pub fn cycle_has(opened: Int, period: Period, time: Int) -> Bool {
  claim every hours: Hours {
    if opened.floor_mod(day_minutes) == hours.opens {
      result == (cycle_number(hours, period, time) == cycle_number(hours, period, opened))
    }
  }

  from = if period is :week { opened - day_of(opened) * day_minutes } else { opened }
  from <= time < from + period.minutes
}

// Whether these two runs of one machine's chore would be one too many. If the hours changed between
// them, both the old cycle and the new one count.
pub fn Run.repeats(self, other: Run, period: Period) -> Bool {
  // Two runs that don't repeat each other are in different cycles, by the hours of either.
  claim every hours: Hours {
    if not result and (@is_under(hours) or other.is_under(hours)) {
      cycle_number(hours, period, @start) != cycle_number(hours, period, other.start)
    }
  }

  // Nor does one begin while the other is still going.
  claim result or @end() <= other.start or other.end() <= @start

  // A chore whose start stays put never misses a cycle.
  claim if other.start == @start + period.minutes { not result }

  cycle_has(@cycle, period, other.start)
    or cycle_has(other.cycle, period, @start)
    or (@start < other.end() and other.start < @end())
}

// The reported runs of one machine's chore that were never issued, such as the last ones from an
// old crontab. It stands for all of those in one 24-hour cycle, so an agent can't fill the store
// with them. A run is in two of these if its cycle by the hours when it began isn't that by those
// at its report.
pub data Unissued { cycle: Time, first: Time, last: Time }
  where cycle <= first <= last < cycle + day_minutes

// Whether one of them started in the same cycle as the hours that opened at `opened`.
pub fn Unissued.is_in(self, opened: Int, period: Period) -> Bool {
  // It's enough to know the first and the last.
  claim every time in @first..=@last {
    if cycle_has(opened, period, time) { result }
  }

  cycle_has(opened, period, @first) or cycle_has(opened, period, @last)
}

pub fn Unissued.repeats(self, run: Run, period: Period) -> Bool {
  claim every hours: Hours, time: Int {
    is_under = @cycle.floor_mod(day_minutes) == hours.opens or run.is_under(hours)
    if not result and is_under and @first <= time <= @last {
      cycle_number(hours, period, time) != cycle_number(hours, period, run.start)
    }
  }

  cycle_has(@cycle, period, run.start) or @is_in(run.cycle, period)
}

// A new run starts within a day and lasts at most another. The third is for a clock that's set
// back.
const ledger_minutes = 3 * day_minutes

// The load of some runs, from `now` on.
pub type Ledger { pub readonly now: Time, runs: List<Run>, load: Load }
  claim @load.size == ledger_minutes
  claim every resource: Text {
    every minute in 0..ledger_minutes {
      @load.used(resource, minute) == @runs.sum(run => run.takes(resource, @now + minute))
    }
  }

pub spec fn Ledger.total(self, resource: Text, time: Int) -> Int {
  @runs.sum(run => run.takes(resource, time))
}

pub spec fn Ledger.limit(self, resource: Text) -> Int { @load.limit(resource) }

pub spec fn Run.takes(self, resource: Text, time: Int) -> Int {
  if @start <= time < @start + @minutes { amount_of(@strains, resource) } else { 0 }
}

// The part of this run that's on these resources. An old run may strain one that has since been
// removed.
pub fn Run.only_on(take self, limits: Limits) -> Run {
  claim every resource, _ in limits {
    every time: Int {
      result.takes(resource, time) == (old self).takes(resource, time)
    }
  }

  @strains.retain((resource, _) => limits.has(resource))
  self
}

pub fn Ledger.new(limits: Limits, now: Time) -> Ledger {
  claim result.now == now and result.runs.is_empty()
  claim every resource: Text { result.load.limit(resource) == (limits.get(resource) else 0) }

  Ledger { now, runs: [], load: Load(limits, ledger_minutes) }
}

fn Ledger.span(self, run: Run) -> Span { Span { from: run.start - @now, to: run.end() - @now } }

pub fn Ledger.reaches(self, run: Run) -> Bool {
  @now <= run.start and run.end() <= @now + ledger_minutes
}

// Counts a run whether or not it fits, as for one that's already issued.
pub fn Ledger.count(edit self, run: Run) {
  claim @now == old @now and identical(@runs, old @runs + [run])
  claim every resource: Text { @load.limit(resource) == (old @load).limit(resource) }

  @load.add(run.strains, @span(run))
  @runs.push(run)
}

// Whether all the runs together are within the limits of what this one strains, while it lasts.
pub fn Ledger.bears(self, run: Run) -> Bool {
  require @reaches(run)
  claim result == every resource, _ in run.strains {
    every minute in run.start - @now..run.end() - @now {
      @runs.sum(each => each.takes(resource, @now + minute)) <= @load.limit(resource)
    }
  }

  span = @span(run)
  for resource, _ in run.strains {
    profile = @load.profile(resource)
    for minute in span.from..span.to {
      if profile.used[minute] > profile.limit { return false }
    }
  }

  true
}

// Counts a run if it fits. Otherwise returns a resource that has no room for it.
pub fn Ledger.admit(edit self, run: Run) -> Text? {
  require @reaches(run)
  claim @runs == if result is none { old @runs + [run] } else { old @runs }
  claim every resource: Text { @load.limit(resource) == (old @load).limit(resource) }

  // While an admitted run lasts, all the runs together are within the limits of what it strains.
  claim if result is none {
    every resource, _ in run.strains {
      every minute in run.start - @now..run.end() - @now {
        @runs.sum(each => each.takes(resource, @now + minute)) <= @load.limit(resource)
      }
    }
  }

  claim every resource: Text, time: Int {
    if result is none and run.takes(resource, time) > 0 {
      0 < @total(resource, time) <= @limit(resource)
    }
  }

  claim if result is some(resource) {
    run.strains.get(resource) is some(amount) and not @load.has_room(resource, amount, @span(run))
  }

  if @load.blocker(run.strains, @span(run)) is some(resource) { return resource }
  @count(run)
  prove every resource: Text, time: Int {
    if run.takes(resource, time) > 0 {
      @total(resource, time) == @load.used(resource, time - @now) <= @limit(resource)
    }
  }

  none
}
