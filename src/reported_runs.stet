// Has a run that an agent reports use up its cycle, even if it was never issued.
import ./day { Hours }
import ./past_hours
import ./runs { Time, Unissued, remembered_minutes }
import ./state { State }
import ./withdrawing

// This also withdraws any run that would now be a second one in its cycle.
pub fn count(edit state: State, machine: Str, chore: Str, started_at: Moment, now: Time) {
  save_if_unissued(edit state, machine, chore, started_at, now)
  schedule = state.chore(chore).schedule()
  listed = state.runs_of(machine, chore).filter(run => run.start > now and not run.is_withdrawn)
  if listed.any(run => withdrawing.is_ruled_out_by_reports(state, machine, chore, run, schedule)) {
    withdrawing.review(edit state, now)
  }
}

// An issued run has used up its cycle already, and one from long ago no longer matters.
pub fn save_if_unissued(
  edit state: State,
  machine: Str,
  chore: Str,
  started_at: Moment,
  now: Time,
) {
  state.forget_old_runs(now)
  started = runs.time_of(started_at)
  was_issued =
    state.starts_of(machine, chore).any(start => 0 <= started - start <= runs.max_lateness)
  if was_issued or started < now - remembered_minutes { return }

  use_up_cycle(edit state, machine, chore, started, state.chore(chore).hours)
  if past_hours.at(state, chore, started_at) is some(hours) {
    use_up_cycle(edit state, machine, chore, started, hours)
  }
}

fn use_up_cycle(edit state: State, machine: Str, chore: Str, started: Time, hours: Hours) {
  cycle = runs.cycle_start(hours, started)
  known = state.unissued.get((machine, chore, cycle))
  state.unissued.put((machine, chore, cycle), Unissued {
    cycle,
    first: min(known?.first else started, started),
    last: max(known?.last else started, started),
  })
}
