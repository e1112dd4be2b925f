// The hours that chores used to have, since they can change between a run and its report.
import ./day { Hours }
import ./runs
import ./state { PastHours, State }

// Returns none if the chore wasn't declared then.
pub fn at(state: State, chore: Str, moment: Moment) -> Hours? {
  next_change = state.past_hours.all().under(chore).after((chore, moment)).limit(1).values()
  if next_change.first() is some(past) { past.hours } else { state.chores.get(chore)?.hours }
}

// Saves the hours that a change has replaced. The store adds this to every change.
pub fn remember(before: State, edit after: State, now: Moment) {
  var replaced = List<(Text, Hours?)>()
  _ = after.chores.all_changes(before.chores, (name, was, chore) => {
    if was?.hours != chore?.hours { replaced.push((name, was?.hours)) }
    true  // The store goes on to the next row only if this one passes.
  })

  for (chore, hours) in replaced {
    forget_old(edit after, now)

    // If the clock has stood still or gone back, the time until now is already accounted for.
    if after.past_hours.all().under(chore).from((chore, now)).count() == 0 {
      after.past_hours.insert((chore, now), PastHours { hours })
    }
  }
}

// This removes more than a change can add, so the table doesn't grow.
fn forget_old(edit state: State, now: Moment) {
  oldest = runs.moment_of(runs.time_of(now) - runs.remembered_minutes)
  expired = state.past_hours.all_by(it => it.until).before(oldest).limit(500)
  for key in expired.keys() { state.past_hours.remove(key) }
}
