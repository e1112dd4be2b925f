// Each test breaks a rule on purpose, so that it's noticed if the rule is weakened.
import server/saved_state
import ./day { Hours, Length, Minute, day_minutes }
import ./load { Amount, Strains }
import ./durations { Report, Seconds }
import ./runs { Run, Time, Unissued }
import ./slots { Slot }
import ./state { Assignment, Chore, Machine, PastHours, Placement, Resource }
import ./week { Day, Days, week_minutes }

fn hour_at(start: Minute) -> Placement { :placed(Slot { start, minutes: 60 }) }

fn on_san(amount: Amount) -> Strains { Map.of_pairs([("san", amount)]) }

// The time is 0, which is a midnight, and the scan's hours open an hour before each of those.
fn issue_at(edit state: State, start: Time, machine: Str = "a") {
  cycle = start - (start + 60).floor_mod(day_minutes)
  state.runs.put((machine, "scan", start), Run { start, minutes: 60, cycle, strains: on_san(1) })
}

const tonight = 23 * 60 + 30

fn issue_tonight(edit state: State) { issue_at(edit state, tonight) }

fn edit_tonight(edit state: State, change: fn(edit Run)) {
  expect state.runs.update(("a", "scan", tonight), change)
}

fn set_hours(edit state: State, hours: Str) {
  expect state.chores.update(
    "scan",
    chore => chore.hours = Hours.read(hours) else panic("bad hours"),
  )
}

// Machine a scans from 23:30 to 00:30, and machine b from 01:00 to 02:00.
fn fleet() -> State {
  var state = State {}
  issue_at(edit state, -30)
  state.resources.put("san", Resource { limit: 1 })
  hours = Hours { opens: 23 * 60, closes: 2 * 60 }
  state.chores.put("scan", Chore { hours, minutes: 60, strains: on_san(1) })
  for machine in ["a", "b"] {
    state.machines.put(machine, Machine {})
    state.assignments.put((machine, "scan"), Assignment {})
  }

  state.placements.put(("a", "scan"), hour_at(23 * 60 + 30))
  state.placements.put(("b", "scan"), hour_at(60))
  state
}

// Machine c wants the scan too, and there are only two gaps of half an hour.
fn add_c(edit state: State, placement: Placement = :blocked("san")) {
  state.machines.put("c", Machine {})
  state.assignments.put(("c", "scan"), Assignment {})
  state.placements.put(("c", "scan"), placement)
}

// Has the machine learn this duration, from runs of long ago.
fn teach(edit state: State, machine: Str, minutes: Int) {
  reports = List.filled_by(3, i => Report {
    started_at: runs.moment_of((i - 10) * day_minutes),
    seconds: minutes * 60,
  })

  state.assignments.put((machine, "scan"), Assignment { reports })
}

fn broken_by(change: fn(edit State)) -> Text {
  broken_after(_ => {}, change)
}

fn broken_after(set_up: fn(edit State), change: fn(edit State)) -> Text {
  var before = fleet()
  set_up(edit before)
  var after = copy before, tx = saved_state.fake_tx("", Moment.epoch())
  change(edit after)
  saved_state.run_rules(before, after, edit tx)
  tx.broken_rule.map(broken => "{broken}") else "nothing"
}

test "the saved plan can't go over a limit" {
  expect broken_by(state => state.placements.put(("b", "scan"), hour_at(30))) == "nothing"
  expect broken_by(state => state.placements.put(("b", "scan"), hour_at(29))).contains("limit")
  expect broken_by(state => state.resources.put("san", Resource { limit: 0 })).contains("limit")
}

test "the saved plan can't leave the allowed hours" {
  expect broken_by(state => state.placements.put(("b", "scan"), hour_at(61))).contains("hours")
}

test "a chore can't go unreported" {
  expect broken_by(state => state.placements.remove(("b", "scan"))).contains("reported")
  expect broken_after(state => add_c(edit state), state => state.placements.remove(("c", "scan")))
    .contains("reported")
}

test "the saved plan can't differ from the learned durations" {
  expect broken_by(state => teach(edit state, "a", 60)) == "nothing"
  expect broken_by(state => match each(0..4) {
    0 => state.placements.put(("b", "scan"), :placed(Slot { start: 60, minutes: 59 }))
    1 => teach(edit state, "a", 61)
    2 => teach(edit state, "a", 59)
    else => expect state.chores.update("scan", chore => chore.minutes = 61)
  }).contains("learned")
}

test "a chore is too long only if its hours can't hold it" {
  (minutes, placement, rule) = each(
    (181, Placement.too_long, "nothing"),
    (180, :too_long, "too long"),
    (180, :blocked("san"), "nothing"),
    (181, :blocked("san"), "blocked"),
  )

  expect broken_by(state => {
    add_c(edit state, placement)
    teach(edit state, "c", minutes)
  }).contains(rule)
}

test "a chore can't be left blocked while it has a free start" {
  expect broken_by(state => add_c(edit state)) == "nothing"
  expect broken_after(state => add_c(edit state), state => teach(edit state, "c", 31)) == "nothing"
  expect broken_after(
    state => add_c(edit state),
    state => match each(0..4) {
      0 => teach(edit state, "c", 30)
      1 => state.resources.put("san", Resource { limit: 2 })
      2 => state.unassign("b", "scan")
      else => set_hours(edit state, "22:30-02:00")
    },
  ).contains("blocked")
}

test "a chore can't lose its place to another, unless it or a limit has changed" {
  (cause, rule) = each((0, "loses its place"), (1, "nothing"), (2, "nothing"), (3, "nothing"))
  expect broken_after(
    state => {
      state.resources.put("tape", Resource { limit: 1 })
      add_c(edit state)
    },
    state => {
      state.placements.put(("b", "scan"), :blocked("san"))
      state.placements.put(("c", "scan"), hour_at(60))
      match cause {
        0 => state.resources.put("tape", Resource { limit: each(1, 2) })
        1 => state.resources.put("tape", Resource { limit: 0 })
        2 => set_hours(edit state, "23:01-02:00")
        else => teach(edit state, "b", 61)
      }
    },
  ).contains(rule)
}

test "only the resource that rules out the most starts can be blamed" {
  // The uplink is full for an hour or not at all, and the scan doesn't touch the tape.
  (blamed, rule) = each(
    ("san", "nothing"),
    ("uplink", "blocked"),
    ("tape", "blocked"),
    ("no such thing", "blocked"),
  )

  expect broken_by(state => {
    state.resources.put("tape", Resource { limit: 0 })
    state.resources.put("uplink", Resource { limit: each(2, 3) })
    expect state.chores.update("scan", chore => chore.strains["uplink"] = 1)
    hours = Hours { opens: 60, closes: 120 }
    state.chores.put("sync", Chore {
      hours,
      minutes: 60,
      strains: Map.of_pairs([("uplink", Amount(1))]),
    })

    state.assignments.put(("b", "sync"), Assignment {})
    state.placements.put(("b", "sync"), hour_at(60))
    add_c(edit state, :blocked(blamed))
  }).contains(rule)
}

test "nothing is removed while it's named" {
  expect broken_by(state => state.resources.remove("san")).contains("declared")
  expect broken_by(state => state.chores.remove("scan")).contains("declared")
  expect broken_by(state => state.machines.remove("a")).contains("declared")
}

test "a second run in a cycle can't be saved" {
  expect broken_by(state => issue_at(edit state, tonight)) == "nothing"
  expect broken_by(state => issue_at(edit state, 60)).contains("twice")
}

test "an issued run can't be changed or forgotten" {
  key: state.RunKey = ("a", "scan", -30)
  expect broken_by(after => after.runs.remove(key)).contains("stays put")
  expect broken_by(after => _ = after.runs.update(key, run => run.minutes = 1))
    .contains("stays put")
}

test "a run is remembered for a week, even a daily chore's" {
  (start, rule) = each((Time(1 - week_minutes), "stays put"), (-week_minutes, "nothing"))
  expect broken_after(
    state => issue_at(edit state, start),
    state => state.runs.remove(("a", "scan", start)),
  ).contains(rule)
}

test "a new run can't differ from the plan" {
  expect broken_by(state => issue_at(edit state, tonight + each(-1, 1, day_minutes)))
    .contains("plan's")
  expect broken_by(state => issue_at(edit state, tonight, "b")).contains("plan's")
  expect broken_after(state => add_c(edit state), state => issue_at(edit state, tonight, "c"))
    .contains("plan's")
  expect broken_by(state => {
    issue_tonight(edit state)
    edit_tonight(edit state, run => match each(0..3) {
      0 => run.minutes = 59
      1 => run.cycle += 1
      else => run.is_withdrawn = true
    })
  }).contains("plan's")
}

test "a timetable can't keep a run that its chore no longer allows" {
  is_withdrawn = each(false, true)
  broken = broken_after(issue_tonight, state => {
    edit_tonight(edit state, run => run.is_withdrawn = is_withdrawn)
    match each(0..3) {
      0 => {
        state.unassign("a", "scan")
        state.unassign("b", "scan")
      }
      1 => {
        set_hours(edit state, "23:31-02:00")
        state.placements.put(("a", "scan"), hour_at(23 * 60 + 31))
      }
      else => edit_tonight(edit state, run => run.strains = Map())
    }
  })

  expect if is_withdrawn { broken == "nothing" } else { broken.contains("its own chores") }
}

test "new hours can't put two of a timetable's runs in one cycle" {
  is_withdrawn = each(false, true)
  broken = broken_after(
    state => issue_at(edit state, 23 * 60),
    state => {
      set_hours(edit state, "23:30-23:30")
      expect state.runs.update(("a", "scan", 23 * 60), run => run.is_withdrawn = is_withdrawn)
    },
  )

  expect if is_withdrawn { broken == "nothing" } else { broken.contains("today's hours") }
}

fn save_unissued(edit state: State, machine: Str, cycle: Time, started: Time) {
  state.unissued.put((machine, "scan", cycle), Unissued { cycle, first: started, last: started })
}

fn add_report(edit state: State, started: Time, seconds: Seconds = 60) {
  report = Report { started_at: runs.moment_of(started), seconds }
  expect state.assignments.update(("a", "scan"), row => row.reports.push(report))
}

test "a run that can't have ended can't be saved, but one that was may stay" {
  expect broken_by(state => add_report(edit state, -30, 35 * 60)) == "nothing"
  expect broken_by(state => add_report(edit state, -30, 35 * 60 + 1)).contains("ended")
  expect broken_after(
    state => add_report(edit state, -30, 35 * 60 + 1),
    state => add_report(edit state, -week_minutes),
  ) == "nothing"
}

test "a reported run can't go uncounted, or be forgotten" {
  expect broken_by(state => add_report(edit state, each(-30, 0, -week_minutes))) == "nothing"
  expect broken_by(state => add_report(edit state, each(-31, 1 - day_minutes, 1 - week_minutes)))
    .contains("remembered")
  expect broken_by(state => {
    add_report(edit state, -31)
    save_unissued(edit state, "a", -60, -31)
  }) == "nothing"

  expect broken_after(
    state => save_unissued(edit state, "a", -60, -31),
    state => match each(0..3) {
      0 => state.unissued.remove(("a", "scan", -60))
      1 => save_unissued(edit state, "a", -60, -32)
      else => save_unissued(edit state, "a", -60, -30)
    },
  ).contains("remembered")
}

test "a reported run has to be counted by today's hours, and by those when it began" {
  (by_today, by_earlier) = (each(false, true), each(false, true))
  earlier = PastHours { hours: Hours { opens: 22 * 60, closes: 2 * 60 } }
  expect broken_after(
    state => state.past_hours.put(("scan", runs.moment_of(-10)), earlier),
    state => {
      add_report(edit state, -31)
      if by_today { save_unissued(edit state, "a", -60, -31) }
      if by_earlier { save_unissued(edit state, "a", -120, -31) }
    },
  ).contains(if by_today and by_earlier { "nothing" } else { "remembered" })
}

test "a run can't be issued or brought back in a reported run's cycle" {
  // By the hours when it was reported, the cycle of this run lasts until 23:31 tonight.
  (machine, rule) = each(("a", "reported run's cycle"), ("b", "nothing"))
  expect broken_after(state => save_unissued(edit state, machine, -29, -10), issue_tonight)
    .contains(rule)
  expect broken_after(
    state => {
      save_unissued(edit state, machine, -29, -10)
      issue_tonight(edit state)
      edit_tonight(edit state, run => run.is_withdrawn = true)
    },
    state => edit_tonight(edit state, run => run.is_withdrawn = false),
  ).contains(rule)
}

test "a report can't leave a timetable's run in its cycle" {
  (is_withdrawn, rule) = each((false, "reported run's cycle"), (true, "nothing"))
  expect broken_after(issue_tonight, state => {
    save_unissued(edit state, "a", -29, -10)
    edit_tonight(edit state, run => run.is_withdrawn = is_withdrawn)
  }).contains(rule)
}

test "new hours can't put a timetable's run in a reported run's cycle" {
  expect broken_after(
    state => {
      save_unissued(edit state, "a", -60, 0)
      issue_tonight(edit state)
    },
    state => set_hours(edit state, "00:00-00:00"),
  ).contains("today's hours")
}

// Machine b holds a run from an earlier plan, which strains the storage this much.
fn hold(
  edit state: State,
  start: Time,
  minutes: Length,
  amount: Amount,
  is_withdrawn: Bool = false,
) {
  run = Run { start, minutes, cycle: start, strains: on_san(amount), is_withdrawn }
  state.runs.put(("b", "backup", start), run)
}

test "a run can't be issued into a minute that another holds, even one that's withdrawn" {
  (start, minutes, is_in_the_way) = each(
    (tonight - 60, 60, false),
    (tonight - 60, 61, true),
    (tonight + 59, 1, true),
    (tonight + 60, 1, false),
    (-29, day_minutes, true),
    (-30, day_minutes, false),
  )

  (is_withdrawn, rule) = each((false, "within every limit"), (true, "withdrawn run's room"))
  broken = broken_after(state => hold(edit state, start, minutes, 1, is_withdrawn), issue_tonight)
  expect broken.contains(if is_in_the_way { rule } else { "nothing" })
}

// Tonight's scan takes 1 of the storage, while a run that has begun takes 3.
fn share_tonight(edit state: State) {
  state.resources.put("san", Resource { limit: 4 })
  hold(edit state, 0, day_minutes, 3)
  issue_tonight(edit state)
}

test "a limit can't be lowered under the timetables, but may be under runs that have begun" {
  is_withdrawn = each(false, true)
  expect broken_after(share_tonight, state => {
    state.resources.put("san", Resource { limit: each(1, 3) })
    edit_tonight(edit state, run => run.is_withdrawn = is_withdrawn)
  }).contains(if is_withdrawn { "nothing" } else { "timetables are within" })
}

test "a timetable's run can't grow heavier than the room that's left" {
  expect broken_after(share_tonight, state => {
    expect state.chores.update("scan", chore => chore.strains = on_san(2))
    edit_tonight(edit state, run => run.strains = on_san(2))
  }).contains("timetables are within")
}

test "a withdrawn run can't come back without room" {
  (limit, rule) = each((3, "timetables are within"), (4, "nothing"))
  expect broken_after(
    state => {
      share_tonight(edit state)
      state.resources.put("san", Resource { limit })
      edit_tonight(edit state, run => run.is_withdrawn = true)
    },
    state => edit_tonight(edit state, run => run.is_withdrawn = false),
  ).contains(rule)
}

test "a withdrawn run can't come back into another withdrawn run's room" {
  (start, rule) = each((tonight + 59, "withdrawn run's room"), (tonight + 60, "nothing"))
  expect broken_after(
    state => {
      hold(edit state, start, 1, 1, is_withdrawn: true)
      issue_tonight(edit state)
      edit_tonight(edit state, run => run.is_withdrawn = true)
    },
    state => edit_tonight(edit state, run => run.is_withdrawn = false),
  ).contains(rule)
}

test "a run that lacks only room holds none against one that comes back, but does against a new one" {
  (is_new, obstacle) = (each(false, true), each(0..4))
  broken = broken_after(state => {
    issue_at(edit state, tonight + 30, "b")
    expect state.runs.update(("b", "scan", tonight + 30), run => run.is_withdrawn = true)
    match obstacle {
      0 => {}
      1 => state.unassign("b", "scan")
      2 => set_hours(edit state, "23:00-00:30")
      else => save_unissued(edit state, "b", 1, 1)
    }

    if is_new { return }
    issue_tonight(edit state)
    edit_tonight(edit state, run => run.is_withdrawn = true)
  }, issue_tonight)

  expect broken.contains(if is_new or obstacle > 0 { "withdrawn run's room" } else { "nothing" })
}

test "a withdrawn run can't keep strains that its chore no longer has" {
  (amount, rule) = each((Amount(1), "its chore's strains"), (2, "nothing"))
  expect broken_after(issue_tonight, state => {
    state.resources.put("san", Resource { limit: 2 })
    expect state.chores.update("scan", chore => chore.strains = on_san(2))
    edit_tonight(edit state, run => run.is_withdrawn = true)
    edit_tonight(edit state, run => run.strains = on_san(amount))
  }).contains(rule)
}

// Puts the scan and its plan on one day. The time is Thursday, and b's runs are after midnight.
fn set_day(edit state: State, day: Day) {
  expect state.chores.update("scan", chore => chore.days = Days.only(day))
  place_on(edit state, "a", tonight, Days.only(day))
  place_on(edit state, "b", 60, Days.only((day + 1) % 7))
}

fn place_on(edit state: State, machine: Str, start: Minute, days: Days) {
  state.placements.put((machine, "scan"), :placed(Slot { start, minutes: 60, days }))
}

test "the saved plan can't go over a limit from Sunday into Monday" {
  (start, rule) = each((Minute(29), "limit"), (30, "nothing"))
  expect broken_after(
    state => set_day(edit state, 6),
    state => place_on(edit state, "b", start, Days.only(0)),
  ).contains(rule)
}

test "the saved plan can't leave a chore's days, or skip one" {
  expect broken_after(
    state => set_day(edit state, 4),
    state => place_on(edit state, "b", 60, Days.only(4)),
  ).contains("hours and days")
  expect broken_by(state => place_on(edit state, "b", 60, Days.only(4))).contains("as often")
}

test "a run can't be issued or kept on another day" {
  expect broken_after(state => set_day(edit state, 3), issue_tonight) == "nothing"
  expect broken_after(state => set_day(edit state, each(2, 4)), issue_tonight).contains("plan's")
  expect broken_after(issue_tonight, state => set_day(edit state, 4)).contains("hours and days")
}

// Machine a scans on Thursdays, which is today, and machine b on Fridays.
fn turn_weekly(edit state: State) {
  expect state.chores.update("scan", chore => chore.period = :week)
  place_on(edit state, "a", tonight, Days.only(3))
  place_on(edit state, "b", 60, Days.only(5))
}

// The same, but a's only run so far started at this time.
fn run_once_at(edit state: State, start: Time) {
  turn_weekly(edit state)
  state.runs.remove(("a", "scan", -30))
  issue_at(edit state, start)
}

const monday_opening = -2 * day_minutes - 60

test "the saved plan can't have a weekly chore on more days than one, or on none" {
  expect broken_by(turn_weekly) == "nothing"
  expect broken_after(turn_weekly, state => {
    place_on(edit state, "b", 60, each(Days.named(["mon", "tue"]), Days.named([])))
  }).contains("as often")
}

test "a weekly chore can't be left blocked while any of its days has a free start" {
  (days, rule) = each((Days.named(["thu"]), "nothing"), (Days.named(["thu", "sun"]), "blocked"))
  expect broken_after(turn_weekly, state => {
    place_on(edit state, "b", 60, Days.only(4))
    expect state.chores.update("scan", chore => chore.days = days)
    add_c(edit state)
  }).contains(rule)
}

test "a second run in a week can't be saved" {
  (start, rule) = each((Time(monday_opening), "twice"), (monday_opening - 1, "nothing"))
  expect broken_after(state => run_once_at(edit state, start), issue_tonight).contains(rule)
}

test "a report can't leave a timetable's run in its week" {
  expect broken_after(
    state => {
      run_once_at(edit state, -week_minutes)
      issue_tonight(edit state)
    },
    state => save_unissued(edit state, "a", monday_opening, monday_opening),
  ).contains("reported run's cycle")
}

test "turning weekly can't leave a timetable's run in the week of another, by any hours" {
  expect broken_after(issue_tonight, turn_weekly).contains("today's hours")

  // This one was on Monday morning, under hours that opened then.
  start = monday_opening - 600
  expect broken_after(state => {
    issue_tonight(edit state)
    state.runs.remove(("a", "scan", -30))
    match each(false, true) {
      true => save_unissued(edit state, "a", start, start)
      false => state.runs.put(("a", "scan", start), Run {
        start,
        minutes: 1,
        cycle: start,
        strains: Map(),
      })
    }
  }, turn_weekly).contains("earlier hours")
}

// Machine a has a key, a report of a run that was never issued, and a run in its timetable. A
// machine that was called z has been removed.
fn before_rename(edit state: State) {
  state.machines.put("a", Machine { key_hash: "a's key" })
  add_report(edit state, -day_minutes)
  save_unissued(edit state, "a", -day_minutes - 60, -day_minutes)
  issue_tonight(edit state)
  issue_at(edit state, -day_minutes, "z")
}

fn move_run(edit state: State, start: Time, from: Str, to: Str) {
  state.runs.remove((from, "scan", start))
  issue_at(edit state, start, to)
}

fn rename_a_to_z(edit state: State) {
  move_run(edit state, -day_minutes, "z", "earlier z")
  for start in [-30, tonight] { move_run(edit state, start, "a", "z") }
  state.unissued.remove(("a", "scan", -day_minutes - 60))
  save_unissued(edit state, "z", -day_minutes - 60, -day_minutes)
  state.assignments.put(("z", "scan"), state.assignment("a", "scan"))
  state.placements.put(("z", "scan"), state.placement("a", "scan"))
  state.unassign("a", "scan")
  state.machines.remove("a")
  state.machines.put("z", Machine { key_hash: "a's key" })
}

fn broken_by_rename_and(slip: fn(edit State)) -> Text {
  broken_after(before_rename, state => {
    rename_a_to_z(edit state)
    slip(edit state)
  })
}

test "a renamed machine can't lose anything, or gain another's runs" {
  expect broken_by_rename_and(_ => {}) == "nothing"
  expect broken_by_rename_and(state => match each(0..7) {
    0 => state.machines.put("z", Machine {})
    1 => state.assignments.put(("z", "scan"), Assignment {})
    2 => state.placements.put(("z", "scan"), hour_at(23 * 60))
    3 => state.unassign("z", "scan")
    4 => move_run(edit state, -30, "z", "a")
    5 => state.unissued.remove(("z", "scan", -day_minutes - 60))
    else => move_run(edit state, -day_minutes, "earlier z", "z")
  }).contains("keeps all that it had")
}

test "a rename can't change another machine, or any declaration" {
  expect broken_by_rename_and(state => match each(0..8) {
    0 => state.machines.put("b", Machine { key_hash: "b's key" })
    1 => teach(edit state, "b", 60)
    2 => state.placements.put(("b", "scan"), hour_at(30))
    3 => move_run(edit state, -day_minutes, "earlier z", "b")
    4 => save_unissued(edit state, "b", -60, -31)
    5 => state.resources.put("san", Resource { limit: 0 })
    6 => expect state.chores.update("scan", chore => chore.minutes = 61)
    else => state.past_hours.put(("scan", Moment.epoch()), PastHours { hours: none })
  }).contains("nothing else")
}

test "a rename can't lose or alter a removed machine's run, or leave a copy of its own" {
  key: state.RunKey = ("earlier z", "scan", -day_minutes)
  expect broken_by_rename_and(after => match each(0..3) {
    0 => after.runs.remove(key)
    1 => expect after.runs.update(key, run => run.minutes = 1)
    else => issue_tonight(edit after)
  }).contains("alters no run")
}
