// The rules about the daily plan. They judge what the planner proposes, so they use none of its
// searches.
import server/saved_state { Tx }
import ./day { Length, day_minutes }
import ./load { Amount, Load }
import ./state { Chore, State }

// Everything that's named has to be declared, and every assignment has to have a placement.
pub fn check(before: State, after: State, edit tx: Tx) {
  if is_same_plan(before, after) { return }

  load = after.planned_load()
  is_within_limits = load.profiles.all((_, profile) => profile.peak() <= profile.limit)
  tx.guard_rule("the daily plan is within every limit", is_within_limits)

  var judged = Set<(Text, Int, Text)>()  // Many machines are blocked in just the same way.
  for ((machine, name), placement) in after.placements.all().to_list() {
    chore = after.chore(name)
    minutes = after.assignment(machine, name).minutes(chore)
    match placement {
      :placed(slot) => {
        tx.guard_rule("the daily plan uses the learned durations", slot.minutes == minutes)
        is_inside = chore.hours.allow(slot.start, slot.minutes)
        tx.guard_rule("the daily plan is inside the allowed hours", is_inside)
      }
      :too_long => {
        tx.guard_rule(
          "a chore is too long only if its hours are shorter",
          minutes > chore.hours.length(),
        )
      }
      :blocked(resource) => if not judged.has((name, minutes, resource)) {
        judged.add((name, minutes, resource))
        is_right = minutes <= chore.hours.length() and is_blocked_by(load, chore, minutes, resource)
        tx.guard_rule("a blocked chore has no free start, and names what blocks it", is_right)
      }
    }
  }
}

// Most changes are check-ins, and reports that teach nothing new.
fn is_same_plan(before: State, after: State) -> Bool {
  after.resources.all_changes(before.resources, (_, _, _) => false)
    and after.chores.all_changes(before.chores, (_, _, _) => false)
    and after.placements.all_changes(before.placements, (_, _, _) => false)
    and after.assignments.all_changes(before.assignments, ((_, name), old_row, new_row) => {
      chore = after.chore(name)
      old_row.map(row => row.minutes(chore)) == new_row.map(row => row.minutes(chore))
    })
}

// Whether every allowed start is ruled out, and no resource rules out more of them than this one.
fn is_blocked_by(load: Load, chore: Chore, minutes: Length, blamed: Text) -> Bool {
  claim if result {
    every start in 0..day_minutes {
      if chore.hours.allow(start, minutes) { is_ruled_out(load, chore, start, minutes) }
    }
  }

  claim if result {
    chore.strains.get(blamed) is some(amount) and any start in 0..day_minutes {
      chore.hours.allow(start, minutes) and is_short(load, blamed, amount, start, minutes)
    }
  }

  blamed_amount = chore.strains.get(blamed) else return false
  allowed = List.filled_by(day_minutes, start => chore.hours.allow(start, minutes))
  by_blamed = count_both(allowed, short_starts(load, blamed, blamed_amount, minutes))
  var free = copy allowed
  for resource, amount in chore.strains {
    invariant every start in 0..day_minutes {
      free[start] or not allowed[start] or is_ruled_out(load, chore, start, minutes)
    }

    short = short_starts(load, resource, amount, minutes)
    if count_both(allowed, short) > by_blamed { return false }
    free = List.filled_by(day_minutes, start => free[start] and not short[start])
  }

  by_blamed > 0 and not free.has(true)
}

fn count_both(allowed: [Bool], short: [Bool]) -> Int {
  require allowed.size == day_minutes and short.size == day_minutes
  claim result == 0 or any start in 0..day_minutes { allowed[start] and short[start] }

  var count = 0
  for start in 0..day_minutes {
    if allowed[start] and short[start] { count += 1 }
  }

  count
}

spec fn is_ruled_out(load: Load, chore: Chore, start: Int, minutes: Int) -> Bool {
  any resource, amount in chore.strains { is_short(load, resource, amount, start, minutes) }
}

// Whether a daily run would take the resource past its limit in one of its minutes.
spec fn is_short(load: Load, resource: Text, amount: Int, start: Int, minutes: Int) -> Bool {
  any minute in start..start + minutes { is_full(load, resource, amount, minute) }
}

spec fn is_full(load: Load, resource: Text, amount: Int, minute: Int) -> Bool {
  load.used(resource, minute.floor_mod(day_minutes)) + amount > load.limit(resource)
}

// For each minute of the day, whether a run that starts then would be short of the resource.
fn short_starts(load: Load, resource: Text, amount: Amount, minutes: Length) -> List<Bool> {
  require load.size == day_minutes
  claim result.size == day_minutes
  claim every start in 0..day_minutes {
    result[start] == is_short(load, resource, amount, start, minutes)
  }

  profile = load.profile(resource)

  // A run may go on into the next day, so this walks back from the end of that.
  var short = List.filled(day_minutes, false), next_full = 2 * day_minutes
  for minute in reverse 0..2 * day_minutes {
    invariant minute <= next_full <= 2 * day_minutes
    invariant next_full == 2 * day_minutes or is_full(load, resource, amount, next_full)
    invariant every later in minute..next_full { not is_full(load, resource, amount, later) }

    if profile.used[minute % day_minutes] > profile.limit - amount { next_full = minute }
    if minute < day_minutes { short[minute] = next_full < minute + minutes }
  }

  short
}
