// Keeps issued runs in line with what's declared. A run is never moved, so one that's no longer
// allowed is withdrawn from its timetable, and may be brought back later.
import ./runs { Ledger, Run, Time }
import ./state { RunKey, State }
import ./week { Schedule }

// Goes over the runs that haven't begun.
pub fn review(edit state: State, now: Time) {
  claim every key: RunKey { is_reviewed(state, old state, key, now) }
  claim every key: RunKey { stays_put(state, old state, key) }

  update_strains(edit state, now)
  withdraw_runs(edit state, now)
  bring_back_runs(edit state, now)
}

// Gives each run its chore's latest strains, even a withdrawn run, since that still holds room. A
// run outlasts its chore, and then keeps the last strains that were declared.
fn update_strains(edit state: State, now: Time) {
  claim identical(state, State { ..old state, runs: state.runs })
  claim every key: RunKey { stays_put(state, old state, key) }

  for (key, run) in state.live_runs(now) {
    (_, name, _) = key
    chore = state.chores.get(name) else continue
    if run.start > now and run.strains != chore.strains {
      state.runs.put(key, Run { ..run, strains: chore.strains })
    }
  }
}

// Withdraws each run that the declarations no longer allow, or that no longer has room.
fn withdraw_runs(edit state: State, now: Time) {
  claim identical(state, State { ..old state, runs: state.runs })
  claim every key: RunKey { is_reviewed(state, old state, key, now) }
  claim every key: RunKey { stays_put(state, old state, key) }

  limits = state.limits()
  live = state.live_runs(now)
  var ledger = Ledger(limits, now)
  for (_, run) in live {
    if run.start <= now and not run.is_withdrawn { ledger.count(run.only_on(limits)) }
  }

  pending = in_order_of_priority(state, live, now)
  prove every (key, run) in pending { identical(state.runs.row(key), some(run)) }
  for done, (key, run) in pending {
    invariant identical(state, State { ..old state, runs: state.runs })
    invariant every other: RunKey { stays_put(state, old state, other) }
    invariant every other: RunKey {
      identical(state.runs.row(other), (old state).runs.row(other))
        or state.runs.row(other)?.is_withdrawn == true
    }

    invariant every other: RunKey {
      is_reviewed(state, old state, other, now)
        or any i in done..pending.size { pending[i].0 == other }
    }

    if run.is_withdrawn { continue }
    (machine, chore, _) = key
    stays =
      is_allowed(state, machine, chore, run) and ledger.reaches(run) and ledger.admit(run) is none
    if not stays { state.runs.put(key, Run { ..run, is_withdrawn: true }) }
  }
}

// Brings back each withdrawn run that's allowed and has room. Those that only limits or strains
// have ruled out don't hold room against each other, since a tighter limit relies on agents
// checking in anyway. Every other run holds its room.
fn bring_back_runs(edit state: State, now: Time) {
  claim every key: RunKey {
    identical(state.runs.row(key), (old state).runs.row(key))
      or is_reviewed(state, old state, key, now)
  }

  claim every key: RunKey { stays_put(state, old state, key) }

  limits = state.limits()
  var ledger = Ledger(limits, now), waiting = List<(RunKey, Run)>()
  for (key, run) in state.live_runs(now) {
    invariant every row in waiting { may_come_back(state, row.0, row.1) }

    (machine, chore, _) = key
    if run.is_withdrawn
        and run.start > now
        and ledger.reaches(run)
        and is_allowed(state, machine, chore, run) {
      waiting.push((key, run))
    } else {
      ledger.count(run.only_on(limits))
    }
  }

  in_order = in_order_of_priority(state, waiting, now)
  prove every row in in_order { may_come_back(state, row.0, row.1) }
  for (key, run) in in_order {
    listed = Run { ..run, is_withdrawn: false }
    spec (machine, chore, _) = key
    prove may_be_listed(old state, machine, chore, run)
    prove may_be_listed(old state, machine, chore, listed)
    if ledger.admit(run) is none { state.runs.put(key, listed) }
  }
}

spec fn may_come_back(state: State, key: RunKey, run: Run) -> Bool {
  (machine, chore, _) = key
  identical(state.runs.row(key), some(run)) and may_be_listed(state, machine, chore, run)
}

spec fn stays_put(state: State, before: State, key: RunKey) -> Bool {
  was = before.runs.row(key) else return state.runs.row(key) is none
  state.runs.row(key) is some(run)
    and run.start == was.start
    and run.minutes == was.minutes
    and run.cycle == was.cycle
}

// If this run is in a timetable, then it's for a chore that the machine has, it's inside that
// chore's hours and days, and by those hours no run was issued for earlier in its cycle. A weekly
// chore's week goes by the hours of either run too. Nor does it share a cycle with a run that was
// only reported.
spec fn is_reviewed(state: State, before: State, key: RunKey, now: Time) -> Bool {
  run = state.runs.row(key) else return true
  (machine, chore, _) = key
  run.start <= now or run.is_withdrawn or may_be_listed(before, machine, chore, run)
}

spec fn may_be_listed(state: State, machine: Text, chore: Text, run: Run) -> Bool {
  schedule = state.chores.row(chore)?.schedule() else return false
  state.assignments.row((machine, chore)) is not none
    and run.is_inside(schedule)
    and is_clear_of_reports(state, machine, chore, run, schedule)
    and (schedule.period is :day or is_clear_of_week(state, machine, chore, run))
    and every earlier: Int {
      if earlier < run.start and state.runs.row((machine, chore, earlier)) is not none {
        are_cycles_apart(schedule, earlier, run.start)
      }
    }
}

spec fn are_cycles_apart(schedule: Schedule, time: Int, other: Int) -> Bool {
  runs.cycle_number(schedule.hours, schedule.period, time)
    != runs.cycle_number(schedule.hours, schedule.period, other)
}

spec fn is_clear_of_week(state: State, machine: Str, chore: Str, run: Run) -> Bool {
  every start: Int {
    if state.runs.row((machine, chore, start)) is some(earlier) and earlier.start < run.start {
      not earlier.repeats(run, :week)
    }
  }
}

spec fn is_clear_of_reports(
  state: State,
  machine: Str,
  chore: Str,
  run: Run,
  schedule: Schedule,
) -> Bool {
  every cycle: Int, time: Int {
    if state.unissued.row((machine, chore, cycle)) is some(reported)
        and reported.first <= time <= reported.last {
      not reported.repeats(run, schedule.period) and are_cycles_apart(schedule, time, run.start)
    }
  }
}

// The runs that haven't begun. Where there isn't room for all, it goes first to those that the plan
// still agrees with.
fn in_order_of_priority(state: State, live: [(RunKey, Run)], now: Time) -> List<(RunKey, Run)> {
  claim every row in result {
    any other in live { other.0 == row.0 }
  }

  claim every row in live {
    row.1.start <= now or any other in result { other.0 == row.0 }
  }

  var pending = live.filter(row => row.1.start > now)
  pending.sort_by((((machine, chore, _), run)) => not is_as_planned(state, machine, chore, run))
  pending
}

fn is_as_planned(state: State, machine: Text, chore: Text, run: Run) -> Bool {
  state.placements.get((machine, chore))?.slot() is some(slot) and run.starts_as(slot)
}

// Whether this run may be in a timetable, if there's room for it.
fn is_allowed(state: State, machine: Text, chore: Text, run: Run) -> Bool {
  claim not result or may_be_listed(state, machine, chore, run)

  if not state.assignments.has((machine, chore)) { return false }

  schedule = state.chore(chore).schedule()
  run.is_inside(schedule)
    and is_first_in_cycle(state, machine, chore, run.start, schedule)
    and (schedule.period is :day or is_first_in_week(state, machine, chore, run))
    and not is_ruled_out_by_reports(state, machine, chore, run, schedule)
}

// New hours, or turning weekly, can put runs that were issued for two cycles into one. The first
// keeps it, even if that one is withdrawn, since an agent with an old list may make it and then
// check in.
fn is_first_in_cycle(
  state: State,
  machine: Str,
  chore: Str,
  start: Time,
  schedule: Schedule,
) -> Bool {
  claim every earlier: Int {
    if result and earlier < start and state.runs.row((machine, chore, earlier)) is not none {
      are_cycles_apart(schedule, earlier, start)
    }
  }

  opened = runs.cycle_start(schedule.hours, start)
  not state.starts_of(machine, chore)
    .any(other => other < start and runs.cycle_has(opened, schedule.period, other))
}

// Runs that were issued while a chore was daily may also share a week by the hours that it had
// then.
fn is_first_in_week(state: State, machine: Str, chore: Str, run: Run) -> Bool {
  claim not result or is_clear_of_week(state, machine, chore, run)

  not state.runs_of(machine, chore)
    .any(other => other.start < run.start and other.repeats(run, :week))
}

// Whether a run that was never issued is in this one's cycle, by these hours or those of either.
pub fn is_ruled_out_by_reports(
  state: State,
  machine: Str,
  chore: Str,
  run: Run,
  schedule: Schedule,
) -> Bool {
  claim result or is_clear_of_reports(state, machine, chore, run, schedule)

  opened = runs.cycle_start(schedule.hours, run.start)
  state.unissued_of(machine, chore).any(reported => {
    reported.is_in(opened, schedule.period) or reported.repeats(run, schedule.period)
  })
}
