// Each test breaks a rule on purpose, so that it's noticed if the rule is weakened.
import server/saved_state
import ./day { Hours, Minute }
import ./load { Amount }
import ./runs { Run }
import ./state { Assignment, Chore, Machine, Placement, Resource, Slot }

fn hour_at(start: Minute) -> Placement { :placed(Slot { start, minutes: 60 }) }

// The time is 0, which is a midnight, and the scan's hours open an hour before each of those.
fn issue_at(edit state: State, start: Time) {
  cycle = start - (start + 60).floor_mod(day_minutes)
  state.runs.put(("a", "scan", start), Run { start, minutes: 60, cycle, strains: Map() })
}

// Machine a scans from 23:30 to 00:30, and machine b is blocked.
fn fleet() -> State {
  var state = State {}
  issue_at(edit state, -30)
  state.resources.put("san", Resource { limit: 1 })
  hours = Hours { opens: 23 * 60, closes: 2 * 60 }
  state.chores.put("scan", Chore {
    hours,
    minutes: 60,
    strains: Map.of_pairs([("san", Amount(1))]),
  })

  for machine in ["a", "b"] {
    state.machines.put(machine, Machine {})
    state.assignments.put((machine, "scan"), Assignment {})
  }

  state.placements.put(("a", "scan"), hour_at(23 * 60 + 30))
  state.placements.put(("b", "scan"), :blocked("san"))
  state
}

fn broken_by(change: fn(edit State)) -> Text {
  before = fleet()
  var after = copy before, tx = saved_state.fake_tx("", Moment.epoch())
  change(edit after)
  saved_state.run_rules(before, after, edit tx)
  tx.broken_rule.map(broken => "{broken}") else "nothing"
}

test "the saved plan can't go over a limit" {
  expect broken_by(state => state.placements.put(("b", "scan"), hour_at(30))) == "nothing"
  expect broken_by(state => state.placements.put(("b", "scan"), hour_at(29))).contains("limit")
  expect broken_by(state => state.resources.put("san", Resource { limit: 0 })).contains("limit")
}

test "the saved plan can't leave the allowed hours" {
  expect broken_by(state => state.placements.put(("b", "scan"), hour_at(61))).contains("hours")
}

test "a chore can't go unreported" {
  expect broken_by(state => state.placements.remove(("b", "scan"))).contains("reported")
}

test "nothing is removed while it's named" {
  expect broken_by(state => state.resources.remove("san")).contains("declared")
  expect broken_by(state => state.chores.remove("scan")).contains("declared")
  expect broken_by(state => state.machines.remove("a")).contains("declared")
}

test "a second run in a cycle can't be saved" {
  expect broken_by(state => issue_at(edit state, 23 * 60)) == "nothing"
  expect broken_by(state => issue_at(edit state, 60)).contains("twice")
}

test "an issued run can't be changed or forgotten" {
  key: state.RunKey = ("a", "scan", -30)
  expect broken_by(after => after.runs.remove(key)).contains("stays put")
  expect broken_by(after => _ = after.runs.update(key, run => run.minutes = 1))
    .contains("stays put")
}
