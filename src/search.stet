// Looks for starts that suit a task. These only propose, and the board decides.
//
// An offset is a number of minutes since the task's hours opened, so a search never has to think
// about midnight.
import ./board { Task }
import ./day { Minute, day_minutes }
import ./load { Load, Profile }

fn start_count(task: Task) -> Int {
  if task.hours.is_all_day() { day_minutes } else { task.hours.length() - task.minutes + 1 }
}

// How many minutes the task could be running in, from its first start to the end of its last.
fn reach(task: Task) -> Int { start_count(task) + task.minutes - 1 }

// Calls `visit` with each offset in the task's reach, and how much of the resource is in use then.
inline fn scan(profile: Profile, task: Task, visit: fn(Int, Int)) {
  var offset = 0, minute: Int = task.hours.opens
  while offset < reach(task) {
    stretch = profile.used[minute..].first_items(reach(task) - offset)
    for i, used in stretch { visit(offset + i, used) }
    offset += stretch.size
    minute = 0
  }
}

fn mark_full(edit is_full: [Bool], profile: Profile, amount: Int, task: Task) {
  room = profile.limit - amount
  scan(profile, task, (offset, used) => if used > room { is_full[offset] = true })
}

// The offsets, in order, at which a run would meet no full minute.
fn clear_offsets(is_full: [Bool], minutes: Int) -> List<Int> {
  var offsets = List<Int>(), clear_from = 0
  for offset, full in is_full {
    if full {
      clear_from = offset + 1
    } else if offset + 1 - clear_from >= minutes {
      offsets.push(offset + 1 - minutes)
    }
  }

  offsets
}

fn free_offsets(load: Load, task: Task) -> List<Int> {
  var is_full = List.filled(reach(task), false)
  for resource, amount in task.strains {
    mark_full(edit is_full, load.profile(resource), amount, task)
  }

  clear_offsets(is_full, task.minutes)
}

pub type Edge = opening | closing

pub fn Edge.opposite(self) -> Edge {
  if self is :opening { :closing } else { :opening }
}

// The first free start in the task's hours, or the last.
pub fn start_at_edge(load: Load, task: Task, edge: Edge) -> Minute? {
  offsets = free_offsets(load, task)
  task.hours.after_opening(try if edge is :opening { offsets.first() } else { offsets.last() })
}

// The free start that's closest to `wanted`, or the earlier of two that are as close.
pub fn nearest_start(load: Load, task: Task, wanted: Minute) -> Minute? {
  offsets = free_offsets(load, task)
  task.hours.after_opening(
    try offsets.min_by(offset => distance(task.hours.after_opening(offset), wanted))
  )
}

fn distance(a: Minute, b: Minute) -> Int { min((a - b).abs(), day_minutes - (a - b).abs()) }

// The free start whose busiest minute is least busy. Ties go to the one that's least busy overall,
// and then to the earliest, which leaves the fewest gaps.
pub fn quietest_start(load: Load, task: Task) -> Minute? {
  offsets = free_offsets(load, task)
  if offsets.is_empty() { return none }

  busyness = busyness_of(load, task)
  peaks = sliding_peaks(busyness, task.minutes)
  var totals = List.filled(busyness.size + 1, 0)
  for offset, busy in busyness { totals[offset + 1] = totals[offset] + busy }
  task.hours.after_opening(
    try offsets.min_by(at => (peaks[at], totals[at + task.minutes] - totals[at]))
  )
}

// Stands for all of a resource's limit. Whole numbers keep ties exact.
const whole_share = 1 << 40

// For each offset, the shares of the task's resources that are in use, added up.
fn busyness_of(load: Load, task: Task) -> List<Int> {
  var busyness = List.filled(reach(task), 0)
  for resource, _ in task.strains {
    profile = load.profile(resource)
    unit_share = whole_share / profile.limit  // The task has a free start, so no limit is 0.
    scan(profile, task, (offset, used) => busyness[offset] += used * unit_share)
  }

  busyness
}

// The largest of each `width` values in a row.
fn sliding_peaks(values: [Int], width: Int) -> List<Int> {
  // Positions whose values fall from front to back.
  var peaks = List<Int>(), leaders = Deque<Int>()
  for at, value in values {
    while leaders.last() is some(last) and values[last] <= value { _ = leaders.pop_back() }
    leaders.push_back(at)
    if leaders[0] <= at - width { _ = leaders.pop_front() }
    if at + 1 >= width { peaks.push(values[leaders[0]]) }
  }

  peaks
}

// The resource that rules out the most starts, or none if none rules out any.
pub fn main_blocker(load: Load, task: Task) -> Text? {
  var blocker: Text? = none, fewest_left = start_count(task)
  for resource, amount in task.strains {
    var is_full = List.filled(reach(task), false)
    mark_full(edit is_full, load.profile(resource), amount, task)
    left = clear_offsets(is_full, task.minutes).size
    if left < fewest_left {
      blocker = resource
      fewest_left = left
    }
  }

  blocker
}
