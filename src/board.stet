// The week's plan while it's being made. A board refuses any start that would break a limit or a
// chore's schedule, so whatever the planner does with one, those rules hold.
import ./day { Length, day_minutes }
import ./load { Limits, Load, Strains, amount_of }
import ./slots { Slot, used_at }
import ./week { Schedule, Start, week_minutes }

// One machine's need to run one chore.
pub data Task { schedule: Schedule, minutes: Length, strains: Strains }

pub fn Task.slot(self, start: Start) -> Slot {
  Slot { start: start.minute, minutes: @minutes, days: @schedule.calendar_days(start) }
}

pub data Entry { task: Task, start: Start? = none }

// What this entry takes of a resource in one minute of the week.
pub spec fn Entry.takes(self, resource: Text, minute: Int) -> Int {
  start = @start else return 0
  if @task.slot(start).covers(minute) { amount_of(@task.strains, resource) } else { 0 }
}

pub type Board { pub readonly entries: List<Entry>, pub readonly load: Load }
  claim @load.size == week_minutes
    or (@load.size == day_minutes
      and every entry in @entries { entry.task.schedule.is_every_day() })
  // The profile is exactly the sum of what's been placed.
  claim every resource: Text {
    every minute in 0..week_minutes {
      used_at(@load, resource, minute) == @entries.sum(entry => entry.takes(resource, minute))
    }
  }
  // No resource is over its limit in any minute.
  claim every resource: Text {
    every minute in 0..week_minutes { used_at(@load, resource, minute) <= @load.limit(resource) }
  }
  // Every run is inside its hours and days.
  claim every entry in @entries {
    if entry.start is some(start) { entry.task.schedule.allows(start, entry.task.minutes) }
  }

// Whether this is a board for these tasks and limits, wherever the tasks are placed.
pub spec fn Board.is_for(self, tasks: [Task], limits: Limits) -> Bool {
  @entries.size == tasks.size
    and (every i in 0..tasks.size { identical(@entries[i].task, tasks[i]) })
    and every resource: Text { @load.limit(resource) == (limits.get(resource) else 0) }
}

pub spec fn Board.is_like(self, other: Board) -> Bool {
  @entries.size == other.entries.size
    and (every i in 0..@entries.size { identical(@entries[i].task, other.entries[i].task) })
    and every resource: Text { @load.limit(resource) == other.load.limit(resource) }
}

pub fn Board.new(tasks: [Task], limits: Limits) -> Board {
  claim result.is_for(tasks, limits)
  claim every entry in result.entries { entry.start is none }

  load = slots.empty_load(limits, tasks.all(task => task.schedule.is_every_day()))
  Board { entries: tasks.map(task => Entry { task }), load }
}

// Whether a task that isn't on the board could have this start.
pub spec fn Board.could_take(self, task: Task, start: Start) -> Bool {
  task.schedule.allows(start, task.minutes) and task.slot(start).has_room(@load, task.strains)
}

// Returns false, and changes nothing, if the task doesn't fit there.
pub fn Board.place(edit self, i: Size, start: Start) -> Bool {
  require i < @entries.size and @entries[i].start is none
  claim @is_like(old self)
  claim result == (old self).could_take(@entries[i].task, start)
  claim @entries[i].start == if result { some(start) } else { none }
  claim every other in 0..@entries.size {
    other == i or @entries[other].start == (old @entries)[other].start
  }

  task = @entries[i].task
  slot = task.slot(start)
  if not task.schedule.allows(start, task.minutes) or not slot.fits(@load, task.strains) {
    return false
  }

  slot.add_to(edit @load, task.strains)
  @entries[i].start = start
  true
}

// For a start that's known to fit.
pub fn Board.place_found(edit self, i: Size, start: Start) {
  claim @is_like(old self)

  if not @place(i, start) { panic("a search finds only starts that fit") }
}

pub fn Board.start_of(self, i: Size) -> Start { @entries[i].start else panic("the task is placed") }

pub fn Board.lift(edit self, i: Size) {
  require i < @entries.size
  claim @is_like(old self)

  start = @entries[i].start else return
  task = @entries[i].task
  task.slot(start).add_to(edit @load, task.strains, times: -1)
  @entries[i].start = none
}
