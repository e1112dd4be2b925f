// The daily plan while it's being made. A board refuses any start that would break a limit or a
// chore's hours, so whatever the planner does with one, those rules hold.
import ./day { Hours, Length, Minute, day_minutes }
import ./load { Limits, Load, Span, Strains, amount_of }

// One machine's need to run one chore each day.
pub data Task { hours: Hours, minutes: Length, strains: Strains }

pub data Entry { task: Task, start: Minute? = none }

// What this entry takes of a resource in one minute of the day.
pub spec fn Entry.takes(self, resource: Text, minute: Int) -> Int {
  start = @start else return 0
  is_running =
    start <= minute < start + @task.minutes or minute + day_minutes < start + @task.minutes
  if is_running { amount_of(@task.strains, resource) } else { 0 }
}

pub type Board { pub readonly entries: List<Entry>, pub readonly load: Load }
  claim @load.size == day_minutes
  // The profile is exactly the sum of what's been placed.
  claim every resource: Text {
    every minute in 0..day_minutes {
      @load.used(resource, minute) == @entries.sum(entry => entry.takes(resource, minute))
    }
  }
  // No resource is over its limit in any minute.
  claim every resource: Text {
    every minute in 0..day_minutes { @load.used(resource, minute) <= @load.limit(resource) }
  }
  // Every run is inside its hours.
  claim every entry in @entries {
    if entry.start is some(start) { entry.task.hours.allow(start, entry.task.minutes) }
  }

// Whether this is a board for these tasks and limits, wherever the tasks are placed.
pub spec fn Board.is_for(self, tasks: [Task], limits: Limits) -> Bool {
  @entries.size == tasks.size
    and (every i in 0..tasks.size { identical(@entries[i].task, tasks[i]) })
    and every resource: Text { @load.limit(resource) == (limits.get(resource) else 0) }
}

pub spec fn Board.is_like(self, other: Board) -> Bool {
  @entries.size == other.entries.size
    and (every i in 0..@entries.size { identical(@entries[i].task, other.entries[i].task) })
    and every resource: Text { @load.limit(resource) == other.load.limit(resource) }
}

pub fn Board.new(tasks: [Task], limits: Limits) -> Board {
  claim result.is_for(tasks, limits)
  claim every entry in result.entries { entry.start is none }

  Board { entries: tasks.map(task => Entry { task }), load: Load(limits, day_minutes) }
}

// A daily run covers two spans of the day: its own, and what's left of yesterday's after midnight.
fn today(start: Minute, minutes: Length) -> Span { Span { from: start, to: start + minutes } }

fn yesterday(start: Minute, minutes: Length) -> Span {
  Span { from: start - day_minutes, to: start + minutes - day_minutes }
}

pub fn add_daily(
  edit load: Load,
  strains: Strains,
  start: Minute,
  minutes: Length,
  times: Int = 1,
) {
  load.add(strains, today(start, minutes), times)
  load.add(strains, yesterday(start, minutes), times)
}

// Whether a task that isn't on the board could start at this minute.
pub spec fn Board.could_take(self, task: Task, start: Minute) -> Bool {
  task.hours.allow(start, task.minutes) and every resource, amount in task.strains {
    @load.has_room(resource, amount, today(start, task.minutes))
      and @load.has_room(resource, amount, yesterday(start, task.minutes))
  }
}

// Returns false, and changes nothing, if the task doesn't fit there.
pub fn Board.place(edit self, i: Size, start: Minute) -> Bool {
  require i < @entries.size and @entries[i].start is none
  claim @is_like(old self)
  claim result == (old self).could_take(@entries[i].task, start)
  claim @entries[i].start == if result { some(start) } else { none }
  claim every other in 0..@entries.size {
    other == i or @entries[other].start == (old @entries)[other].start
  }

  task = @entries[i].task
  if not task.hours.allow(start, task.minutes)
      or @load.blocker(task.strains, today(start, task.minutes)) is not none
      or @load.blocker(task.strains, yesterday(start, task.minutes)) is not none {
    return false
  }

  add_daily(edit @load, task.strains, start, task.minutes)
  @entries[i].start = start
  true
}

// For a start that's known to fit.
pub fn Board.place_found(edit self, i: Size, start: Minute) {
  claim @is_like(old self)

  if not @place(i, start) { panic("a search finds only starts that fit") }
}

pub fn Board.start_of(self, i: Size) -> Minute {
  @entries[i].start else panic("the task is placed")
}

pub fn Board.lift(edit self, i: Size) {
  require i < @entries.size
  claim @is_like(old self)

  start = @entries[i].start else return
  task = @entries[i].task
  add_daily(edit @load, task.strains, start, task.minutes, times: -1)
  @entries[i].start = none
}
