import server/rules
import server/saved_state { Tx }
import server/scenarios { run_command, start }
import server/store
import ./day { Hours, Length, Minute }
import ./durations { Report, Seconds }
import ./load { Amount, Strains }
import ./main
import ./runs { Run, Unissued }
import ./scenes {
  admin, check_in, operator, report, run_times, starts, timetable_of, token_settings,
}
import ./state { Assignment, Chore, Machine, Resource }

with scenarios

// An earlier release had no days.
data EarlierChore { hours: Hours, minutes: Length, strains: Strains }
data EarlierSlot { start: Minute, minutes: Length }
type EarlierPlacement = placed(EarlierSlot) | blocked(Text) | too_long

// Its tables, in which it saved what today's rules would refuse.
type EarlierState {
  resources: store.Table<Text, Resource> = store.Table(),
  chores: store.Table<Text, EarlierChore> = store.Table(),
  machines: store.Table<Text, Machine> = store.Table(),
  assignments: store.Table<(Text, Text), Assignment> = store.Table(),
  placements: store.Table<(Text, Text), EarlierPlacement> = store.Table(),
}

EarlierState is store.Tables

EarlierState is saved_state.Stored {
  fn rules(_before: EarlierState, _after: EarlierState, edit _tx: Tx) {}
}

const earlier_database = saved_state.Database<EarlierState>.new()

fn add_stuck_scan(edit state: EarlierState, now: Moment, seconds: Seconds) {
  hours = Hours { opens: 22 * 60, closes: 4 * 60 }
  hung = Report { started_at: now - 24h * 8 - 11h, seconds }
  state.resources.put("san", Resource { limit: 1 })
  state.chores.put("scan", EarlierChore {
    hours,
    minutes: 60,
    strains: Map.of_pairs([("san", Amount(1))]),
  })

  state.machines.put("a", Machine {})
  state.assignments.put(("a", "scan"), Assignment { reports: [hung] })
  state.placements.put(("a", "scan"), :too_long)

  state.machines.put("b", Machine {})
  state.assignments.put(("b", "scan"), Assignment {})
  state.placements.put(("b", "scan"), :placed(EarlierSlot { start: 150, minutes: 60 }))

  state.machines.put("..", Machine {})
  state.assignments.put(("..", "scan"), Assignment {})
  state.placements.put(("..", "scan"), :placed(EarlierSlot { start: 60, minutes: 60 }))
}

fn earlier_main(seconds: Seconds) {
  with saved_state.Store = earlier_database.open() {
    earlier_database.change(
      rules.no_caller(),
      (state, tx) => add_stuck_scan(edit state, tx.now, seconds),
    )
  }
}

// Given the seconds of a run, this saves its report as the earlier release did, and exits.
fn either_release() -> u8 {
  [seconds] = Env.args() else return main.main()
  earlier_main(seconds.to_int() else panic("not a number")) catch _ { return 1 }
  0
}

test "a chore that one hung run stopped under an earlier release is planned at the start" {
  scenarios.run(either_release, autostart: false, settings: token_settings(), () => {
    expect run_command("36000").exit_code == 0
    start([])
    expect operator().get("/unplaced").int_at("unplaced.size") == 0
    expect timetable_of("a").int_at("daily.0.minutes") == 60
    expect starts(["a"]) == "22:00" and run_times(check_in("a")) == "01T22:00"
  })
}

test "a saved report of a run that can't have ended stays, and others are still taken" {
  scenarios.run(either_release, autostart: false, settings: token_settings(), () => {
    expect run_command("1500000").exit_code == 0
    start([])
    reply = report(admin(), "a", "2027-02-28T22:00:00Z", 90)
    expect reply.int_at("reports.0.seconds") == 1_500_000 and reply.int_at("minutes") == 90
  })
}

test "a chore from an earlier release is daily on all seven days, and keeps its start" {
  scenarios.run(either_release, autostart: false, settings: token_settings(), () => {
    expect run_command("36000").exit_code == 0
    start([])
    expect operator()
      .get("/chores/scan")
      .contains(`"days":["mon","tue","wed","thu","fri","sat","sun"],"every":"day"`)
    expect starts(["b"]) == "02:30" and run_times(check_in("b")) == "02T02:30"
  })
}

test "data with a machine that was renamed to .. still opens, and can be changed" {
  scenarios.run(either_release, autostart: false, settings: token_settings(), () => {
    expect run_command("36000").exit_code == 0
    start([])
    expect operator().get("/machines").json_at("machines.0") == `{"name":"..","chores":["scan"]}`
    expect admin().put("/resources/san", `{"limit":0}`).status() == 200
    expect operator().get("/unplaced").text_at("unplaced.0.machine") == ".."
    expect admin().delete("/chores/scan").status() == 204
  })
}

test "data from an earlier release is brought up to date, once" {
  var state = State {}
  state.chores.put("scan", Chore {
    hours: Hours { opens: 0, closes: 600 },
    minutes: 30,
    strains: Map(),
  })

  state.assignments.put(("a", "scan"), Assignment {
    reports: [Report { started_at: runs.moment_of(10), seconds: 60 }],
  })

  state.assignments.put(("b", "scan"), Assignment {})
  for (start, cycle) in [(Time(100), Time(-1_300)), (200, 200)] {
    state.runs.put(("b", "scan", start), Run { start, minutes: 30, cycle, strains: Map() })
  }

  repair_runs(edit state, 50)
  expect state.runs_of("b", "scan").map(run => run.is_withdrawn) == [false, true]
  expect state.unissued_of("a", "scan") == [Unissued { cycle: 0, first: 10, last: 10 }]

  _ = state.chores.update("scan", chore => chore.hours.opens = 5)
  repair_runs(edit state, 50)
  expect state.unissued.size() == 1
}

test "a report whose run an earlier release forgot still uses up its week" {
  var state = State {}
  state.chores.put("scan", Chore {
    hours: Hours { opens: 0, closes: 600 },
    minutes: 30,
    strains: Map(),
  })

  reports = [9, 10].map(time => Report { started_at: runs.moment_of(time), seconds: 60 })
  state.assignments.put(("a", "scan"), Assignment { reports })
  repair_runs(edit state, week_minutes + 9)
  expect state.unissued_of("a", "scan") == [Unissued { cycle: 0, first: 10, last: 10 }]
}
