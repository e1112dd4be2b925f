// Each test breaks a rule on purpose, so that it's noticed if the rule is weakened.
import server/saved_state
import ./day { Hours, Minute }
import ./load { Amount }
import ./state { Assignment, Chore, Machine, Placement, Resource, Slot }

fn hour_at(start: Minute) -> Placement { :placed(Slot { start, minutes: 60 }) }

// Machine a scans from 23:30 to 00:30, and machine b is blocked.
fn fleet() -> State {
  var state = State {}
  state.resources.put("san", Resource { limit: 1 })
  hours = Hours { opens: 23 * 60, closes: 2 * 60 }
  state.chores.put("scan", Chore {
    hours,
    minutes: 60,
    strains: Map.of_pairs([("san", Amount(1))]),
  })

  for machine in ["a", "b"] {
    state.machines.put(machine, Machine {})
    state.assignments.put((machine, "scan"), Assignment {})
  }

  state.placements.put(("a", "scan"), hour_at(23 * 60 + 30))
  state.placements.put(("b", "scan"), :blocked("san"))
  state
}

fn broken_by(change: fn(edit State)) -> Text {
  before = fleet()
  var after = copy before, tx = saved_state.fake_tx("", Moment.epoch())
  change(edit after)
  saved_state.run_rules(before, after, edit tx)
  tx.broken_rule.map(broken => "{broken}") else "nothing"
}

test "the saved plan can't go over a limit" {
  expect broken_by(state => state.placements.put(("b", "scan"), hour_at(30))) == "nothing"
  expect broken_by(state => state.placements.put(("b", "scan"), hour_at(29))).contains("limit")
  expect broken_by(state => state.resources.put("san", Resource { limit: 0 })).contains("limit")
}

test "the saved plan can't leave the allowed hours" {
  expect broken_by(state => state.placements.put(("b", "scan"), hour_at(61))).contains("hours")
}

test "a chore can't go unreported" {
  expect broken_by(state => state.placements.remove(("b", "scan"))).contains("reported")
}

test "nothing is removed while it's named" {
  expect broken_by(state => state.resources.remove("san")).contains("declared")
  expect broken_by(state => state.chores.remove("scan")).contains("declared")
  expect broken_by(state => state.machines.remove("a")).contains("declared")
}
