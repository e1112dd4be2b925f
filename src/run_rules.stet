// The rules about dated runs. They judge what issuing.stet, reported_runs.stet and withdrawing.stet
// save, so they use none of their code.
import server/saved_state { Tx }
import ./changes { changed_keys, is_unchanged }
import ./day { day_minutes }
import ./load { Limits }
import ./past_hours
import ./runs { Ledger, Run, Time, Unissued }
import ./state { Chore, RunKey, State }
import ./week { Period, week_minutes }

pub fn check(before: State, after: State, edit tx: Tx) {
  now = runs.time_of(tx.now)
  tx.guard_rule("no chore is issued twice in a cycle", no_run_repeats(before, after))
  tx.guard_rule("an issued run stays put", runs_stay_put(before, after, now))
  tx.guard_rule("a new run is the plan's", new_runs_are_as_planned(before, after, now))
  tx.guard_rule("a reported run can have ended", new_reports_have_ended(before, after, tx.now))
  tx.guard_rule("a reported run is remembered", reports_are_remembered(before, after, now))
  tx.guard_rule(
    "a run that hasn't begun has its chore's strains",
    strains_are_current(before, after, now),
  )

  listed = listed_runs_to_check(before, after, now)
  obstacles =
    listed.filter_map((((machine, chore, _), run)) => obstacle_to(after, machine, chore, run))
  tx.guard_rule(
    "a timetable's runs are its own chores, inside their hours and days",
    not obstacles.has(:not_allowed),
  )
  tx.guard_rule(
    "no timetable has a chore twice in a cycle of today's hours",
    not obstacles.has(:second_in_cycle),
  )
  tx.guard_rule(
    "no timetable has a weekly chore twice in a week of earlier hours",
    not obstacles.has(:second_in_week),
  )
  tx.guard_rule(
    "no timetable has a run in a reported run's cycle",
    not obstacles.has(:in_reported_cycle) and no_new_report_is_repeated(before, after, now),
  )

  if obstacles.is_empty() and not listed.is_empty() {
    check_load(before, after, now, listed, edit tx)
  }
}

// A chore that has been removed has no run in a timetable, whatever this says.
fn period_of(state: State, chore: Str) -> Period { state.chores.get(chore)?.period else :day }

// A run that was already saved may be from when its chore was daily.
fn no_run_repeats(before: State, after: State) -> Bool {
  after.runs.all_changes(before.runs, ((machine, chore, start), old_run, new_run) => {
    run = new_run else return true
    period: Period = if old_run is none { period_of(after, chore) } else { :day }
    run.start == start
      and after.runs_of(machine, chore)
        .all(other => other.start == start or not other.repeats(run, period))
  })
}

// An agent may hold any issued run, so none is moved, or forgotten before its week is over.
fn runs_stay_put(before: State, after: State, now: Time) -> Bool {
  after.runs.all_changes(before.runs, (_, old_run, new_run) => {
    was = old_run else return true
    run = new_run else return was.start + week_minutes <= now
    run.minutes == was.minutes and run.cycle == was.cycle
  })
}

// The other rules go by a run's own minutes and cycle, so this ties those to the plan.
fn new_runs_are_as_planned(before: State, after: State, now: Time) -> Bool {
  after.runs.all_changes(before.runs, ((machine, name, _), old_run, new_run) => {
    if old_run is not none { return true }
    run = new_run else return true
    slot = after.placements.get((machine, name))?.slot() else return false
    chore = after.chores.get(name) else return false
    now < run.start <= now + day_minutes
      and not run.is_withdrawn
      and run.starts_as(slot)
      and run.minutes == slot.minutes
      and run.cycle.floor_mod(day_minutes) == chore.hours.opens
  })
}

// An agent's clock may be five minutes fast. Reports that were already saved aren't judged.
fn new_reports_have_ended(before: State, after: State, now: Moment) -> Bool {
  after.assignments.all_changes(before.assignments, (_, was, row) => {
    assignment = row else return true
    assignment.reports.all(report => {
      was?.reports.has(report) == true or report.started_at + 1s * report.seconds <= now + 5m
    })
  })
}

// A run that's reported is an issued one or is saved as unissued, for as long as its week lasts.
fn reports_are_remembered(before: State, after: State, now: Time) -> Bool {
  are_saved = after.assignments.all_changes(before.assignments, ((machine, chore), was, row) => {
    assignment = row else return true
    assignment.reports.all(report => {
      started = runs.time_of(report.started_at)
      was?.reports.has(report) == true
        or started + week_minutes <= now
        or after.starts_of(machine, chore)
          .any(start => start <= started <= start + runs.max_lateness)
        or is_saved_as_unissued(after, machine, chore, report.started_at)
    })
  })

  are_saved and after.unissued.all_changes(before.unissued, (_, old_row, new_row) => {
    was = old_row else return true
    row = new_row else return was.last + week_minutes <= now
    row.cycle == was.cycle and row.first <= was.first and was.last <= row.last
  })
}

// Its cycle has to be used up by today's hours, and by any that its chore had when it began.
fn is_saved_as_unissued(state: State, machine: Str, chore: Str, started_at: Moment) -> Bool {
  started = runs.time_of(started_at)
  saved = state.unissued_of(machine, chore).filter(row => row.first <= started <= row.last)
  today = state.chore(chore).hours
  [today, past_hours.at(state, chore, started_at) else today].all(
    hours => saved.any(row => row.cycle.floor_mod(day_minutes) == hours.opens)
  )
}

// `obstacle_to` judges a run that comes after a report. This judges a report that comes after a
// run.
fn no_new_report_is_repeated(before: State, after: State, now: Time) -> Bool {
  after.unissued.all_changes(before.unissued, ((machine, chore, _), _, row) => {
    reported = row else return true
    after.runs_of(machine, chore)
      .all(run => not (is_listed(run, now) and reported.repeats(run, period_of(after, chore))))
  })
}

// This covers withdrawn runs too, since they hold their room.
fn strains_are_current(before: State, after: State, now: Time) -> Bool {
  if after.chores.all_changes(before.chores, (_, was, chore) => was?.strains == chore?.strains) {
    return true
  }

  after.live_runs(now).all((((_, name, _), run)) => {
    chore = after.chores.get(name) else return true
    run.start <= now or run.strains == chore.strains
  })
}

fn is_listed(run: Run, now: Time) -> Bool { run.start > now and not run.is_withdrawn }

// The runs in timetables that this change could have made wrong. A declaration can affect any.
fn listed_runs_to_check(before: State, after: State, now: Time) -> List<(RunKey, Run)> {
  are_same_declarations = after.resources.all_changes(before.resources, (_, _, row) => row is none)
    and is_unchanged(before.chores, after.chores)
    and after.assignments.all_changes(before.assignments, (_, _, row) => row is not none)

  var found = if are_same_declarations { changed_runs(before, after) } else { after.live_runs(now) }
  found.retain(((_, run)) => is_listed(run, now))
  found
}

// The runs that were added or edited.
fn changed_runs(before: State, after: State) -> List<(RunKey, Run)> {
  changed_keys(before.runs, after.runs).filter_map(key => (key, try after.runs.get(key)))
}

// What rules a run out of its timetable, however much room there is.
type Obstacle = not_allowed | second_in_cycle | second_in_week | in_reported_cycle

fn obstacle_to(state: State, machine: Str, name: Str, run: Run) -> Obstacle? {
  chore = state.chores.get(name) else return :not_allowed
  is_allowed = state.assignments.has((machine, name))
    and run.strains == chore.strains
    and run.is_inside(chore.schedule())
  if not is_allowed { return :not_allowed }

  unissued = state.unissued_of(machine, name)
  if not is_first_in_cycle(chore, run, state.starts_of(machine, name), unissued) {
    return :second_in_cycle
  }

  if chore.period is :week and not is_alone_in_week(run, state.runs_of(machine, name), unissued) {
    return :second_in_week
  }

  if unissued.any(reported => reported.repeats(run, chore.period)) { return :in_reported_cycle }
  none
}

fn is_first_in_cycle(chore: Chore, run: Run, issued_starts: [Int], unissued: [Unissued]) -> Bool {
  var others = issued_starts.filter(start => start < run.start)
  for reported in unissued { others.extend([reported.first, reported.last]) }

  others.all(other => cycle_of(chore, other) != cycle_of(chore, run.start))
}

// 1970 began three days after a Monday.
fn cycle_of(chore: Chore, time: Int) -> Int {
  (time + 3 * day_minutes - chore.hours.opens).floor_div(chore.period.minutes)
}

fn is_alone_in_week(run: Run, issued: [Run], unissued: [Unissued]) -> Bool {
  issued.all(other => other.start >= run.start or not other.repeats(run, :week))
    and unissued.all(reported => not reported.repeats(run, :week))
}

// Judges the minutes and the resources of the listed runs. Others may be past a limit, since a
// lower one doesn't stop the runs that have begun.
//
// Every run that isn't withdrawn holds its room. The three rules differ in which of the withdrawn
// ones do too: none of them, some or all.
fn check_load(before: State, after: State, now: Time, listed: [(RunKey, Run)], edit tx: Tx) {
  limits = strained_limits(after, listed)
  (standing, withdrawn) = split_withdrawn(after.live_runs(now))
  ledger = with_runs(Ledger(limits, now), standing, limits)

  tx.guard_rule("the runs in timetables are within every limit", bears_all(ledger, listed))

  returned = listed.filter(((key, _)) => before.runs.get(key)?.is_withdrawn == true)
  if not returned.is_empty() {
    holding = withdrawn.filter((((machine, chore, _), run)) => {
      not lacks_only_room(after, machine, chore, run, now)
    })

    tx.guard_rule(
      "no run comes back into a withdrawn run's room, unless that one lacks only room too",
      bears_all(with_runs(ledger, holding, limits), returned),
    )
  }

  issued = listed.filter(((key, _)) => not before.runs.has(key))
  if not issued.is_empty() {
    tx.guard_rule(
      "no run is issued into a withdrawn run's room",
      bears_all(with_runs(ledger, withdrawn, limits), issued),
    )
  }
}

// The limits of just the resources that these runs strain.
fn strained_limits(state: State, rows: [(RunKey, Run)]) -> Limits {
  var strained = Set<Text>(), limits = state.limits()
  for (_, run) in rows { strained.extend(run.strains.keys()) }
  limits.retain((resource, _) => strained.has(resource))
  limits
}

// The runs that aren't withdrawn, and those that are.
fn split_withdrawn(take rows: List<(RunKey, Run)>) -> (List<(RunKey, Run)>, List<(RunKey, Run)>) {
  var standing = List<(RunKey, Run)>(), withdrawn = List<(RunKey, Run)>()
  for (key, run) in take rows {
    if run.is_withdrawn { withdrawn.push((key, run)) } else { standing.push((key, run)) }
  }

  (standing, withdrawn)
}

// A ledger that counts these runs too, on the resources in `limits`.
fn with_runs(take ledger: Ledger, take rows: List<(RunKey, Run)>, limits: Limits) -> Ledger {
  for (_, run) in take rows { ledger.count(run.only_on(limits)) }
  ledger
}

fn bears_all(ledger: Ledger, rows: [(RunKey, Run)]) -> Bool {
  rows.all(((_, run)) => ledger.reaches(run) and ledger.bears(run))
}

// Whether nothing but limits and strains keeps this run out of its timetable.
fn lacks_only_room(state: State, machine: Str, chore: Str, run: Run, now: Time) -> Bool {
  run.start > now and obstacle_to(state, machine, chore, run) is none
}
