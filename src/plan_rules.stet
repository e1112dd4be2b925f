// The rules about the week's plan. They judge what the planner proposes, so they use none of its
// searches.
import server/saved_state { Tx }
import ./changes { is_unchanged }
import ./day { Length, day_minutes }
import ./load { Amount, Load }
import ./slots { Slot, used_at }
import ./state { Chore, State }
import ./week { Day, Schedule, Start, week_minutes }

// This assumes what rules.stet has already checked: that everything that's named is declared, and
// that every assignment has a placement.
pub fn check(before: State, after: State, edit tx: Tx) {
  if is_same_plan(before, after) { return }

  load = after.planned_load()
  is_within_limits = load.profiles.all((_, profile) => profile.peak() <= profile.limit)
  tx.guard_rule("the plan is within every limit", is_within_limits)
  tx.guard_rule("no chore loses its place to another", places_are_kept(before, after))

  var judged = Set<(Text, Int, Text)>()  // Many machines are blocked in just the same way.
  for ((machine, name), placement) in after.placements.all().to_list() {
    chore = after.chore(name)
    minutes = after.assignment(machine, name).minutes(chore)
    match placement {
      :placed(slot) => {
        tx.guard_rule("the plan uses the learned durations", slot.minutes == minutes)
        tx.guard_rule("the plan is inside the allowed hours and days", is_inside(slot, chore))
        tx.guard_rule("the plan runs a chore as often as it's declared", is_as_often(slot, chore))
      }
      :too_long => {
        tx.guard_rule(
          "a chore is too long only if its hours are shorter",
          minutes > chore.hours.length(),
        )
      }
      :blocked(resource) => if not judged.has((name, minutes, resource)) {
        judged.add((name, minutes, resource))
        is_right = minutes <= chore.hours.length() and is_blocked_by(load, chore, minutes, resource)
        tx.guard_rule("a blocked chore has no free start, and names what blocks it", is_right)
      }
    }
  }
}

// A placed chore stays placed, unless a limit is lowered, or the chore is edited, is taken away or
// takes longer than it did.
fn places_are_kept(before: State, after: State) -> Bool {
  are_limits_kept = after.resources.all_changes(before.resources, (_, was, resource) => {
    (resource?.limit else return true) >= (was?.limit else 0)
  })

  not are_limits_kept or after.placements.all_changes(before.placements, (key, was, placement) => {
    slot = was?.slot() else return true
    if placement is none or placement is some(:placed(_)) { return true }
    (machine, name) = key
    chore = after.chore(name)
    before.chores.get(name) != chore
      or after.assignment(machine, name).minutes(chore) > slot.minutes
  })
}

fn is_inside(slot: Slot, chore: Chore) -> Bool {
  slot.days.list().all(day => chore.schedule().allows_run(day, slot.start, slot.minutes))
}

fn is_as_often(slot: Slot, chore: Chore) -> Bool {
  slot.days.list().size == if chore.period is :week { 1 } else { chore.days.list().size }
}

// Most changes are check-ins, and reports that teach nothing new.
fn is_same_plan(before: State, after: State) -> Bool {
  is_unchanged(before.resources, after.resources)
    and is_unchanged(before.chores, after.chores)
    and is_unchanged(before.placements, after.placements)
    and after.assignments.all_changes(before.assignments, ((_, name), old_row, new_row) => {
      chore = after.chore(name)
      old_row.map(row => row.minutes(chore)) == new_row.map(row => row.minutes(chore))
    })
}

// Whether every allowed start is ruled out, and no resource rules out more of them than this one.
fn is_blocked_by(load: Load, chore: Chore, minutes: Length, blamed: Text) -> Bool {
  claim if result {
    every start: Start {
      if chore.schedule().allows(start, minutes) { is_ruled_out(load, chore, start, minutes) }
    }
  }

  claim if result { rules_out_some(load, chore, minutes, blamed) }

  var ruled_out = Map<Text, Int>()
  choices = chore.schedule().choices()
  for done, day in choices {
    invariant every earlier in choices[..done] { are_all_ruled_out(load, chore, minutes, earlier) }
    invariant are_true_counts(load, chore, minutes, ruled_out)

    if has_free_start(load, chore, minutes, day, edit ruled_out) { return false }
  }

  by_blamed = ruled_out.get(blamed) else return false
  by_blamed > 0 and ruled_out.all((_, count) => count <= by_blamed)
}

// Looks at the starts with this `day`, and adds up how many of them each resource rules out.
fn has_free_start(
  load: Load,
  chore: Chore,
  minutes: Length,
  day: Day?,
  edit ruled_out: Map<Text, Int>,
) -> Bool {
  claim result or are_all_ruled_out(load, chore, minutes, day)
  claim if are_true_counts(load, chore, minutes, old ruled_out) {
    are_true_counts(load, chore, minutes, ruled_out)
  }

  schedule = chore.schedule()
  allowed = List.filled_by(day_minutes, offset => {
    schedule.allows(Start { minute: chore.hours.after_opening(offset), day }, minutes)
  })

  var free = copy allowed
  for resource, amount in chore.strains {
    // An allowed start is struck off only by a resource that's short then.
    invariant every offset in 0..day_minutes {
      start = Start { minute: chore.hours.after_opening(offset), day }
      free[offset] or not allowed[offset] or is_ruled_out(load, chore, start, minutes)
    }

    invariant if are_true_counts(load, chore, minutes, old ruled_out) {
      are_true_counts(load, chore, minutes, ruled_out)
    }

    short = short_on_any_day(load, schedule, day, resource, amount, minutes)
    ruled_out.get_or_insert(resource, 0) += count_both(allowed, short)
    free = List.filled_by(day_minutes, offset => free[offset] and not short[offset])
  }

  prove every start: Start {
    offset = chore.hours.since_opening(start.minute)
    if start.day == day and schedule.allows(start, minutes) {
      free[offset] or is_ruled_out(load, chore, start, minutes)
    }
  }

  free.has(true)
}

fn count_both(allowed: [Bool], short: [Bool]) -> Int {
  require allowed.size == day_minutes and short.size == day_minutes
  claim result == 0 or any start in 0..day_minutes { allowed[start] and short[start] }

  var count = 0
  for start in 0..day_minutes {
    if allowed[start] and short[start] { count += 1 }
  }

  count
}

spec fn are_all_ruled_out(load: Load, chore: Chore, minutes: Length, day: Day?) -> Bool {
  every start: Start {
    if start.day == day and chore.schedule().allows(start, minutes) {
      is_ruled_out(load, chore, start, minutes)
    }
  }
}

spec fn are_true_counts(load: Load, chore: Chore, minutes: Length, counts: Map<Text, Int>) -> Bool {
  every resource, count in counts { count <= 0 or rules_out_some(load, chore, minutes, resource) }
}

spec fn is_ruled_out(load: Load, chore: Chore, start: Start, minutes: Int) -> Bool {
  any resource, amount in chore.strains {
    is_ever_short(load, chore.schedule(), resource, amount, start, minutes)
  }
}

spec fn rules_out_some(load: Load, chore: Chore, minutes: Length, resource: Text) -> Bool {
  chore.strains.get(resource) is some(amount) and any start: Start {
    chore.schedule().allows(start, minutes)
      and is_ever_short(load, chore.schedule(), resource, amount, start, minutes)
  }
}

// Whether any of the runs that come of this start would be short of the resource.
spec fn is_ever_short(
  load: Load,
  schedule: Schedule,
  resource: Text,
  amount: Int,
  start: Start,
  minutes: Int,
) -> Bool {
  monday = schedule.hours.opens + schedule.hours.since_opening(start.minute)
  any day in 0..7 {
    schedule.days_for(start.day).flags[day]
      and is_short(load, resource, amount, monday + day * day_minutes, minutes)
  }
}

// Whether a run would take the resource past its limit in one of its minutes.
spec fn is_short(load: Load, resource: Text, amount: Int, start: Int, minutes: Int) -> Bool {
  any minute in start..start + minutes { is_full(load, resource, amount, minute) }
}

spec fn is_full(load: Load, resource: Text, amount: Int, minute: Int) -> Bool {
  used_at(load, resource, minute) + amount > load.limit(resource)
}

// For each minute since the hours opened, whether a start then would ever be short of the resource.
fn short_on_any_day(
  load: Load,
  schedule: Schedule,
  day: Day?,
  resource: Text,
  amount: Amount,
  minutes: Length,
) -> List<Bool> {
  claim result.size == day_minutes
  claim every offset in 0..day_minutes {
    start = Start { minute: schedule.hours.after_opening(offset), day }
    if result[offset] {
      is_ever_short(load, schedule, resource, amount, start, minutes)
    }
  }

  var short = List.filled(day_minutes, false)
  for each_day in schedule.days_for(day).list() {
    invariant short.size == day_minutes and every offset in 0..day_minutes {
      start = Start { minute: schedule.hours.after_opening(offset), day }
      if short[offset] {
        is_ever_short(load, schedule, resource, amount, start, minutes)
      }
    }

    opens = each_day * day_minutes + schedule.hours.opens
    that_day = short_starts(load, resource, amount, opens, minutes)
    if load.size == day_minutes { return that_day }  // The other days are just the same.
    short = List.filled_by(day_minutes, offset => short[offset] or that_day[offset])
  }

  short
}

// For each minute in the day from `from` on, whether a run that starts then would be short of the
// resource.
fn short_starts(
  load: Load,
  resource: Text,
  amount: Amount,
  from: Int,
  minutes: Length,
) -> List<Bool> {
  require load.size == day_minutes or load.size == week_minutes
  claim result.size == day_minutes
  claim every offset in 0..day_minutes {
    result[offset] == is_short(load, resource, amount, from + offset, minutes)
  }

  profile = load.profile(resource)

  // A run may go on into the next day, so this walks back from the end of that.
  end = from + 2 * day_minutes
  var short = List.filled(day_minutes, false), next_full = end
  for minute in reverse from..end {
    invariant minute <= next_full <= end
    invariant next_full == end or is_full(load, resource, amount, next_full)
    invariant every later in minute..next_full { not is_full(load, resource, amount, later) }
    invariant every offset in minute - from..day_minutes {
      short[offset] == is_short(load, resource, amount, from + offset, minutes)
    }

    if profile.used[slots.position(load, minute)] > profile.limit - amount { next_full = minute }
    if minute < from + day_minutes { short[minute - from] = next_full < minute + minutes }
  }

  short
}
