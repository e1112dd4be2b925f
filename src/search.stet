// Looks for starts that suit a task. These only propose, and the board decides.
//
// An offset is a number of minutes since the first start in a window, so a search never has to
// think about midnight.
import ./board { Task }
import ./day { Length, Minute, day_minutes }
import ./load { Load, Profile }
import ./slots
import ./week { Day, Start }

// Starts a minute apart, on one day for a weekly task and on all its days at once for a daily one.
// `origins` are where the load has the first start, on each of those days that it tells apart.
data Window { first: Start, start_count: Int, minutes: Length, origins: List<Int> }

fn Window.new(load: Load, task: Task, first: Start, start_count: Int) -> Window {
  days = task.schedule.calendar_days(first).list()
  var origins = days.map(day => slots.position(load, day * day_minutes + first.minute))
  origins.dedup()
  Window { first, start_count, minutes: task.minutes, origins }
}

// All the starts with this `day` that the task's schedule allows.
fn whole_day(load: Load, task: Task, day: Day?) -> Window {
  hours = task.schedule.hours
  may_run_on = task.schedule.allows(Start { minute: hours.after_opening(-1), day }, task.minutes)
  start_count = if may_run_on { day_minutes } else { hours.length() - task.minutes + 1 }
  Window(load, task, Start { minute: hours.opens, day }, start_count)
}

fn whole_week(load: Load, task: Task) -> List<Window> {
  task.schedule.choices().map(day => whole_day(load, task, day))
}

fn Window.start(self, offset: Int) -> Start {
  Start { ..@first, minute: (@first.minute + offset).floor_mod(day_minutes) }
}

// How many minutes the task could be running in, from its first start to the end of its last.
fn Window.reach(self) -> Int { @start_count + @minutes - 1 }

// Calls `visit` with each offset in reach of `origin`, and how much of the resource is in use then.
inline fn scan(profile: Profile, origin: Int, reach: Int, visit: fn(Int, Int)) {
  var offset = 0, minute = origin
  while offset < reach {
    stretch = profile.used[minute..].first_items(reach - offset)
    for i, used in stretch { visit(offset + i, used) }
    offset += stretch.size
    minute = 0
  }
}

fn mark_full(edit is_full: [Bool], profile: Profile, amount: Int, window: Window) {
  room = profile.limit - amount
  for origin in window.origins {
    scan(profile, origin, window.reach(), (at, used) => if used > room { is_full[at] = true })
  }
}

// The offsets, in order, at which a run would meet no full minute.
fn clear_offsets(is_full: [Bool], minutes: Int) -> List<Int> {
  var offsets = List<Int>(), clear_from = 0
  for offset, full in is_full {
    if full {
      clear_from = offset + 1
    } else if offset + 1 - clear_from >= minutes {
      offsets.push(offset + 1 - minutes)
    }
  }

  offsets
}

fn free_offsets(load: Load, task: Task, window: Window) -> List<Int> {
  var is_full = List.filled(window.reach(), false)
  for resource, amount in task.strains {
    mark_full(edit is_full, load.profile(resource), amount, window)
  }

  clear_offsets(is_full, task.minutes)
}

pub type Edge = opening | closing

pub fn Edge.opposite(self) -> Edge {
  if self is :opening { :closing } else { :opening }
}

// How far a start is from this end of its hours.
pub fn Edge.distance(self, task: Task, start: Start) -> Int {
  offset = task.schedule.hours.since_opening(start.minute)
  if self is :opening { offset } else { task.schedule.hours.length() - offset }
}

// The first free start with this `day`, or the last.
pub fn start_at_edge(load: Load, task: Task, day: Day?, edge: Edge) -> Start? {
  window = whole_day(load, task, day)
  offsets = free_offsets(load, task, window)
  window.start(try if edge is :opening { offsets.first() } else { offsets.last() })
}

// The free start that's closest to `wanted`. If that has a day, it's on that day, or else on the
// next that has a free start.
pub fn nearest_start(load: Load, task: Task, wanted: Start) -> Start? {
  if wanted.day is none and task.schedule.period is :week {
    found = task.schedule.choices().filter_map(day => nearest_on(load, task, day, wanted.minute))
    nearest = try found.min_by(start => distance(task, start.minute, wanted.minute))
    return quietest_day(load, task, nearest.minute)
  }

  for day in task.schedule.choices(first: wanted.day else 0) {
    if nearest_on(load, task, day, wanted.minute) is some(start) { return start }
  }

  none
}

// Of two that are as close, this is the earlier.
fn nearest_on(load: Load, task: Task, day: Day?, wanted: Minute) -> Start? {
  window = whole_day(load, task, day)
  offsets = free_offsets(load, task, window)
  window.start(try offsets.min_by(offset => distance(task, window.start(offset).minute, wanted)))
}

// This goes round the clock, except within a weekly task's day, whose two ends don't meet.
fn distance(task: Task, start: Minute, wanted: Minute) -> Int {
  hours = task.schedule.hours
  apart = (hours.since_opening(start) - hours.since_opening(wanted)).abs()
  is_within_day = task.schedule.period is :week and hours.since_opening(wanted) < hours.length()
  if is_within_day { apart } else { min(apart, day_minutes - apart) }
}

pub fn quietest_start(load: Load, task: Task) -> Start? {
  quietest_in(load, task, whole_week(load, task))
}

// The quietest free start at this time of day.
pub fn quietest_day(load: Load, task: Task, minute: Minute) -> Start? {
  starts = task.schedule.choices().map(day => Start { minute, day })
  allowed = starts.filter(start => task.schedule.allows(start, task.minutes))
  quietest_in(load, task, allowed.map(start => Window(load, task, start, 1)))
}

// The free start whose busiest minute is least busy. Ties go to the one that's least busy overall,
// and then to the earliest, which leaves the fewest gaps.
fn quietest_in(load: Load, task: Task, windows: [Window]) -> Start? {
  windows.filter_map(window => quietest_of(load, task, window)).min_by(found => found.noise)?.start
}

// `noise` is how busy the run's busiest minute is, and then all its minutes together.
data Found { start: Start, noise: (Int, Int) }

fn quietest_of(load: Load, task: Task, window: Window) -> Found? {
  offsets = free_offsets(load, task, window)
  if offsets.is_empty() { return none }

  var highest = List.filled(window.reach(), 0), totals = List.filled(window.reach() + 1, 0)
  for origin in window.origins {
    for offset, busy in busyness_of(load, task, origin, window.reach()) {
      highest[offset] = max(highest[offset], busy)
      totals[offset + 1] += busy
    }
  }

  for offset in 1..totals.size { totals[offset] += totals[offset - 1] }
  peaks = sliding_peaks(highest, task.minutes)
  best = try offsets.min_by(at => (peaks[at], totals[at + task.minutes] - totals[at]))
  Found {
    start: window.start(best),
    noise: (peaks[best], totals[best + task.minutes] - totals[best]),
  }
}

// Stands for all of a resource's limit. Whole numbers keep ties exact.
const whole_share = 1 << 40

// For each offset, the shares of the task's resources that are in use, added up.
fn busyness_of(load: Load, task: Task, origin: Int, reach: Int) -> List<Int> {
  var busyness = List.filled(reach, 0)
  for resource, _ in task.strains {
    profile = load.profile(resource)
    unit_share = whole_share / profile.limit  // The task has a free start, so no limit is 0.
    scan(profile, origin, reach, (offset, used) => busyness[offset] += used * unit_share)
  }

  busyness
}

// The largest of each `width` values in a row.
fn sliding_peaks(values: [Int], width: Int) -> List<Int> {
  // Positions whose values fall from front to back.
  var peaks = List<Int>(), leaders = Deque<Int>()
  for at, value in values {
    while leaders.last() is some(last) and values[last] <= value { _ = leaders.pop_back() }
    leaders.push_back(at)
    if leaders[0] <= at - width { _ = leaders.pop_front() }
    if at + 1 >= width { peaks.push(values[leaders[0]]) }
  }

  peaks
}

// The resource that rules out the most starts, or none if none rules out any.
pub fn main_blocker(load: Load, task: Task) -> Text? {
  windows = whole_week(load, task)
  var blocker: Text? = none, fewest_left = windows.sum(window => window.start_count)
  for resource, amount in task.strains {
    left = windows.sum(window => {
      var is_full = List.filled(window.reach(), false)
      mark_full(edit is_full, load.profile(resource), amount, window)
      clear_offsets(is_full, task.minutes).size
    })

    if left < fewest_left {
      blocker = resource
      fewest_left = left
    }
  }

  blocker
}
