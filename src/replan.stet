// Brings the stored plan up to date with everything else that's stored.
import ./board { Task }
import ./day { Length }
import ./giving_way
import ./planner { Wish }
import ./runs
import ./search
import ./slots { Slot }
import ./state { Chore, Placement, State }
import ./week { Schedule, Start }
import ./withdrawing

// A chore that has just been declared again, and what it was before.
pub data Edited { name: Text, was: Chore }

// Every change that affects the plan ends with this.
pub fn replan(edit state: State, now: Moment, edited: Edited? = none) {
  plan_week(edit state, edited)
  withdrawing.review(edit state, runs.time_of(now))
}

fn plan_week(edit state: State, edited: Edited?) {
  var keys = List<(Text, Text)>(), wishes = List<Wish>()
  for (key, assignment) in state.assignments.all().to_list() {
    (_, name) = key
    chore = state.chore(name)
    minutes = assignment.minutes(chore)
    if minutes > chore.hours.length() {
      save(edit state, key, :too_long)
      continue
    }

    was = if edited is some(change) and change.name == name { change.was } else { chore }
    var wish = Wish { task: Task { schedule: chore.schedule(), minutes, strains: chore.strains } }
    if state.placements.get(key)?.slot() is some(slot) {
      held = held_start(slot, minutes, chore.schedule(), was.schedule())
      wish.held = held
      wish.change = giving_way.change_of(slot, was, wish.task.slot(held), chore)
    }

    wishes.push(wish)
    keys.push(key)
  }

  planned = planner.plan(wishes, state.limits())
  for i, entry in planned.entries {
    placement: Placement = match entry.start {
      some(start) => :placed(entry.task.slot(start))
      none => :blocked(
        search.main_blocker(planned.load, entry.task) else panic("a task that fits is placed")
      )
    }

    save(edit state, keys[i], placement)
  }
}

// A chore that stays weekly holds a day too. New hours can put its start in another day's, which is
// no reason to move. But if they rule out a run of `minutes` there, its day is the one that it had.
fn held_start(slot: Slot, minutes: Length, schedule: Schedule, was: Schedule) -> Start {
  if schedule.period is :day or was.period is :day { return Start { minute: slot.start } }

  [calendar_day] = slot.days.list() else panic("a weekly chore is placed on one day")
  judge = if schedule.allows_run(calendar_day, slot.start, minutes) { schedule } else { was }
  Start { minute: slot.start, day: judge.day_at(calendar_day, slot.start) }
}

// Most placements don't change, and aren't written again.
fn save(edit state: State, key: (Text, Text), placement: Placement) {
  if state.placements.get(key) != placement { state.placements.put(key, placement) }
}
