// Turns the plan into the dated runs that agents carry out.
import json { Json }
import ./board { Task }
import ./day { Hours, Length }
import ./past_hours
import ./runs { Ledger, Run, Time, Unissued, remembered_minutes }
import ./state { RunKey, State, load_of }
import ./week { Period, Schedule, week_minutes }

// A run that the plan has, but that would collide with runs issued under an earlier plan.
pub data HeldBack is Json { chore: Text, starts_at: Moment, blocked_by: Text }

// No minute has gone past a limit. One that was already past it, as when a limit was lowered under
// runs that had begun, has got no more.
spec fn is_no_worse(state: State, before: State) -> Bool {
  every resource: Text, time: Int {
    state.dated_load(resource, time)
      <= max(before.dated_load(resource, time), before.limit(resource))
  }
}

// Issues the machine's runs that start within `ahead` minutes.
pub fn issue(edit state: State, machine: Str, now: Time, ahead: Length) -> List<HeldBack> {
  claim is_no_worse(state, old state)

  forget_old_runs(edit state, now)
  due = due_runs(state, machine, now, ahead)
  if due.is_empty() { return [] }

  admit_runs(edit state, machine, due, now)
}

// Saves each of these runs that has room beside all the others, and returns the rest.
fn admit_runs(edit state: State, machine: Str, due: [(Text, Run)], now: Time) -> List<HeldBack> {
  claim is_no_worse(state, old state)

  var ledger = live_ledger(state, now), held_back = List<HeldBack>()
  for (chore, run) in due {
    invariant ledger.now == now and covers(ledger, state, old state)
    invariant is_no_worse(state, old state)

    match ledger.admit(run) {
      none => {
        prove every resource: Text, time: Int {
          if run.takes(resource, time) > 0 {
            time >= now
              and ledger.total(resource, time) <= ledger.limit(resource)
              and ledger.limit(resource) > 0
          }
        }

        state.add_run((machine, chore, run.start), run)
      }
      some(resource) => {
        held_back.push(HeldBack {
          chore,
          starts_at: runs.moment_of(run.start),
          blocked_by: resource,
        })
      }
    }
  }

  held_back
}

// The ledger has the declared limits, and from its `now` on it's short of none of the saved load.
spec fn covers(ledger: Ledger, state: State, declared: State) -> Bool {
  (every resource: Text { ledger.limit(resource) == declared.limit(resource) })
    and every resource: Text, time: Int {
      if time >= ledger.now and declared.resources.row(resource) is not none {
        state.dated_load(resource, time) <= ledger.total(resource, time)
      }
    }
}

fn live_ledger(state: State, now: Time) -> Ledger {
  claim result.now == now and covers(result, state, state)

  limits = state.limits()
  live = state.live_runs(now)
  var ledger = Ledger(limits, now)
  for done, (_, run) in live {
    invariant every resource: Text, time: Int {
      if limits.has(resource) {
        ledger.total(resource, time) == load_of(live[..done], resource, time)
      }
    }

    ledger.count(run.only_on(limits))
  }

  ledger
}

fn due_runs(state: State, machine: Str, now: Time, ahead: Length) -> List<(Text, Run)> {
  var due = List<(Text, Run)>()
  for name in state.chores_of(machine) {
    slot = state.placement(machine, name).slot() else continue
    chore = state.chore(name)
    task = Task { schedule: chore.schedule(), minutes: slot.minutes, strains: chore.strains }
    run = runs.next_run(task, slot.start, now)
    if run.start <= now + ahead
        and run.starts_as(slot)
        and is_cycle_free(state, machine, name, run, chore.period) {
      due.push((name, run))
    }
  }

  due
}

// A cycle is used up by an issued run, whether or not it's reported, and by a reported run that was
// never issued.
fn is_cycle_free(state: State, machine: Str, chore: Str, run: Run, period: Period) -> Bool {
  claim if result {
    every start: Int {
      if state.runs.row((machine, chore, start)) is some(earlier) {
        not earlier.repeats(run, period)
      }
    }
  }

  claim if result {
    every cycle: Int {
      if state.unissued.row((machine, chore, cycle)) is some(earlier) {
        not earlier.repeats(run, period)
      }
    }
  }

  not state.runs_of(machine, chore).any(earlier => earlier.repeats(run, period))
    and not state.unissued_of(machine, chore).any(earlier => earlier.repeats(run, period))
}

// Has a reported run use up its cycle, and withdraws any run that would be a second one there.
pub fn count_reported(edit state: State, machine: Str, chore: Str, started_at: Moment, now: Time) {
  save_if_unissued(edit state, machine, chore, started_at, now)
  schedule = state.chore(chore).schedule()
  listed = state.runs_of(machine, chore).filter(run => run.start > now and not run.is_withdrawn)
  if listed.any(run => is_ruled_out_by_reports(state, machine, chore, run, schedule)) {
    review(edit state, now)
  }
}

pub fn save_if_unissued(
  edit state: State,
  machine: Str,
  chore: Str,
  started_at: Moment,
  now: Time,
) {
  forget_old_runs(edit state, now)
  started = runs.time_of(started_at)
  was_issued =
    state.starts_of(machine, chore).any(start => 0 <= started - start <= runs.max_lateness)
  if was_issued or started < now - remembered_minutes { return }

  use_up_cycle(edit state, machine, chore, started, state.chore(chore).hours)
  if past_hours.at(state, chore, started_at) is some(hours) {
    use_up_cycle(edit state, machine, chore, started, hours)
  }
}

fn use_up_cycle(edit state: State, machine: Str, chore: Str, started: Time, hours: Hours) {
  cycle = runs.cycle_start(hours, started)
  known = state.unissued.get((machine, chore, cycle))
  state.unissued.put((machine, chore, cycle), Unissued {
    cycle,
    first: min(known?.first else started, started),
    last: max(known?.last else started, started),
  })
}

// Withdraws each run that hasn't begun and that the declarations no longer allow, and brings back
// any that they allow again and that has room.
pub fn review(edit state: State, now: Time) {
  claim every key: RunKey { is_reviewed(state, old state, key, now) }
  claim every key: RunKey { stays_put(state, old state, key) }

  withdraw_runs(edit state, now)
  bring_back_runs(edit state, now)
}

fn withdraw_runs(edit state: State, now: Time) {
  claim identical(state, State { ..old state, runs: state.runs })
  claim every key: RunKey { is_reviewed(state, old state, key, now) }
  claim every key: RunKey { stays_put(state, old state, key) }

  limits = state.limits()
  live = state.live_runs(now)
  var ledger = Ledger(limits, now)
  for (_, run) in live {
    if run.start <= now and not run.is_withdrawn { ledger.count(run.only_on(limits)) }
  }

  pending = in_order_of_priority(state, live, now)
  prove every (key, run) in pending { identical(state.runs.row(key), some(run)) }
  for done, (key, run) in pending {
    invariant identical(state, State { ..old state, runs: state.runs })
    invariant every other: RunKey { stays_put(state, old state, other) }
    invariant every other: RunKey {
      is_reviewed(state, old state, other, now)
        or any i in done..pending.size { pending[i].0 == other }
    }

    reviewed = review_run(state, key, run, edit ledger)
    if state.runs.get(key) != reviewed { state.runs.put(key, reviewed) }
  }
}

// The runs that only limits or strains have ruled out don't hold room against each other, since a
// tighter limit relies on agents checking in anyway. Every other run holds its room.
fn bring_back_runs(edit state: State, now: Time) {
  claim every key: RunKey {
    identical(state.runs.row(key), (old state).runs.row(key))
      or is_reviewed(state, old state, key, now)
  }

  claim every key: RunKey { stays_put(state, old state, key) }

  limits = state.limits()
  var ledger = Ledger(limits, now), waiting = List<(RunKey, Run)>()
  for (key, run) in state.live_runs(now) {
    invariant every row in waiting { may_come_back(state, row.0, row.1) }

    if run.is_withdrawn
        and run.start > now
        and ledger.reaches(run)
        and is_allowed(state, key, run) {
      waiting.push((key, run))
    } else {
      ledger.count(run.only_on(limits))
    }
  }

  in_order = in_order_of_priority(state, waiting, now)
  prove every row in in_order { may_come_back(state, row.0, row.1) }
  for (key, run) in in_order {
    listed = Run { ..run, is_withdrawn: false }
    prove may_be_listed(old state, key, run)
    prove may_be_listed(old state, key, listed)
    if ledger.admit(run) is none { state.runs.put(key, listed) }
  }
}

spec fn may_come_back(state: State, key: RunKey, run: Run) -> Bool {
  identical(state.runs.row(key), some(run)) and may_be_listed(state, key, run)
}

spec fn stays_put(state: State, before: State, key: RunKey) -> Bool {
  was = before.runs.row(key) else return state.runs.row(key) is none
  state.runs.row(key) is some(run)
    and run.start == was.start
    and run.minutes == was.minutes
    and run.cycle == was.cycle
}

// If this run is in a timetable, then it's for a chore that the machine has, it's inside that
// chore's hours and days, and by those hours no run was issued for earlier in its cycle. A weekly
// chore's week goes by the hours of either run too. Nor does it share a cycle with a run that was
// only reported.
spec fn is_reviewed(state: State, before: State, key: RunKey, now: Time) -> Bool {
  run = state.runs.row(key) else return true
  run.start <= now or run.is_withdrawn or may_be_listed(before, key, run)
}

spec fn may_be_listed(state: State, key: RunKey, run: Run) -> Bool {
  schedule = state.chores.row(key.1)?.schedule() else return false
  state.assignments.row((key.0, key.1)) is not none
    and run.is_inside(schedule)
    and is_clear_of_reports(state, key.0, key.1, run, schedule)
    and (schedule.period is :day or is_clear_of_week(state, key.0, key.1, run))
    and every earlier: Int {
      if earlier < run.start and state.runs.row((key.0, key.1, earlier)) is not none {
        are_cycles_apart(schedule, earlier, run.start)
      }
    }
}

spec fn are_cycles_apart(schedule: Schedule, time: Int, other: Int) -> Bool {
  runs.cycle_number(schedule.hours, schedule.period, time)
    != runs.cycle_number(schedule.hours, schedule.period, other)
}

spec fn is_clear_of_week(state: State, machine: Str, chore: Str, run: Run) -> Bool {
  every start: Int {
    if state.runs.row((machine, chore, start)) is some(earlier) and earlier.start < run.start {
      not earlier.repeats(run, :week)
    }
  }
}

spec fn is_clear_of_reports(
  state: State,
  machine: Str,
  chore: Str,
  run: Run,
  schedule: Schedule,
) -> Bool {
  every cycle: Int, time: Int {
    if state.unissued.row((machine, chore, cycle)) is some(reported)
        and reported.first <= time <= reported.last {
      not reported.repeats(run, schedule.period) and are_cycles_apart(schedule, time, run.start)
    }
  }
}

// The runs that haven't begun. Where there isn't room for all, it goes first to those that the plan
// still agrees with.
fn in_order_of_priority(state: State, live: [(RunKey, Run)], now: Time) -> List<(RunKey, Run)> {
  claim every row in result {
    any other in live { other.0 == row.0 }
  }

  claim every row in live {
    row.1.start <= now or any other in result { other.0 == row.0 }
  }

  var pending = live.filter(row => row.1.start > now)
  pending.sort_by(((key, run)) => not is_as_planned(state, key, run))
  pending
}

fn is_as_planned(state: State, key: RunKey, run: Run) -> Bool {
  state.placements.get((key.0, key.1))?.slot() is some(slot) and run.starts_as(slot)
}

fn review_run(state: State, key: RunKey, take run: Run, edit ledger: Ledger) -> Run {
  claim result.is_withdrawn or may_be_listed(state, key, result)
  claim result.start == (old run).start
    and result.minutes == (old run).minutes
    and result.cycle == (old run).cycle

  // A run outlasts its chore, and then keeps the last strains that were declared.
  if state.chores.get(key.1) is some(chore) { run.strains = chore.strains }
  if run.is_withdrawn { return run }

  stays = is_allowed(state, key, run) and ledger.reaches(run) and ledger.admit(run) is none
  Run { ..run, is_withdrawn: not stays }
}

// Whether this run may be in a timetable, if there's room for it.
fn is_allowed(state: State, key: RunKey, run: Run) -> Bool {
  claim not result or may_be_listed(state, key, run)

  if not state.assignments.has((key.0, key.1)) { return false }

  schedule = state.chore(key.1).schedule()
  run.is_inside(schedule)
    and is_first_in_cycle(state, key.0, key.1, run.start, schedule)
    and (schedule.period is :day or is_first_in_week(state, key.0, key.1, run))
    and not is_ruled_out_by_reports(state, key.0, key.1, run, schedule)
}

// New hours, or turning weekly, can put runs that were issued for two cycles into one. The first
// keeps it, even if that one is withdrawn, since an agent with an old list may make it and then
// check in.
fn is_first_in_cycle(
  state: State,
  machine: Str,
  chore: Str,
  start: Time,
  schedule: Schedule,
) -> Bool {
  claim every earlier: Int {
    if result and earlier < start and state.runs.row((machine, chore, earlier)) is not none {
      are_cycles_apart(schedule, earlier, start)
    }
  }

  opened = runs.cycle_start(schedule.hours, start)
  not state.starts_of(machine, chore)
    .any(other => other < start and runs.cycle_has(opened, schedule.period, other))
}

// Runs that were issued while a chore was daily may also share a week by the hours that it had
// then.
fn is_first_in_week(state: State, machine: Str, chore: Str, run: Run) -> Bool {
  claim not result or is_clear_of_week(state, machine, chore, run)

  not state.runs_of(machine, chore)
    .any(other => other.start < run.start and other.repeats(run, :week))
}

// Whether a run that was never issued is in this one's cycle, by these hours or those of either.
fn is_ruled_out_by_reports(
  state: State,
  machine: Str,
  chore: Str,
  run: Run,
  schedule: Schedule,
) -> Bool {
  claim result or is_clear_of_reports(state, machine, chore, run, schedule)

  opened = runs.cycle_start(schedule.hours, run.start)
  state.unissued_of(machine, chore).any(reported => {
    reported.is_in(opened, schedule.period) or reported.repeats(run, schedule.period)
  })
}

// This removes more than a check-in or a report can add, so the tables don't grow.
fn forget_old_runs(edit state: State, now: Time) {
  claim every resource: Text, time: Int {
    state.dated_load(resource, time) <= (old state).dated_load(resource, time)
  }

  old_runs = state.runs.all_by(it => it.start).before(now - remembered_minutes).limit(500)
  for key in old_runs.keys() { state.runs.remove(key) }
  old_unissued = state.unissued.all_by(it => it.last).before(now - remembered_minutes).limit(500)
  for key in old_unissued.keys() { state.unissued.remove(key) }
}
