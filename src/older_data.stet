// Repairs what an earlier release left in the data. This runs at every start, and changes nothing
// in data that's up to date, so a restart moves no start.
import ./replan { replan }
import ./reported_runs
import ./runs { Time }
import ./state { State }
import ./week { week_minutes }
import ./withdrawing

pub fn repair(edit state: State, now: Moment) {
  repair_runs(edit state, runs.time_of(now))
  if has_stuck_chore(state) { replan(edit state, now) }
}

// There may be reports that were never counted or whose runs were forgotten within the week, or two
// runs in a cycle.
fn repair_runs(edit state: State, now: Time) {
  for ((machine, chore), assignment) in state.assignments.all().to_list() {
    for report in assignment.reports {
      started = runs.time_of(report.started_at)
      if started + week_minutes > now
          and not state.unissued_of(machine, chore)
            .any(saved => saved.first <= started <= saved.last) {
        reported_runs.save_if_unissued(edit state, machine, chore, report.started_at, now)
      }
    }
  }

  withdrawing.review(edit state, now)
}

// Whether a chore was saved as too long because of one hung run.
fn has_stuck_chore(state: State) -> Bool {
  state.placements.all().to_list().any((((machine, name), placement)) => {
    if placement is not :too_long { return false }
    chore = state.chore(name)
    state.assignment(machine, name).minutes(chore) <= chore.hours.length()
  })
}
