import ./day { Minute }
import ./state { Chore }

// Declares a chore with hours that open at this minute, or with none removes it.
fn declare(edit state: State, chore: Str, opens: Minute?, now: Int) {
  before = copy state
  match opens {
    some(minute) => state.chores.put(chore, Chore {
      hours: Hours { opens: minute, closes: 0 },
      minutes: 1,
      strains: Map(),
    })
    none => state.chores.remove(chore)
  }

  remember(before, edit state, runs.moment_of(now))
}

fn opens_at(state: State, chore: Str, time: Int) -> Minute? {
  at(state, chore, runs.moment_of(time))?.opens
}

test "hours hold from the moment that they're declared, for their own chore" {
  var state = State {}
  declare(edit state, "scan", 1, now: 10)
  declare(edit state, "scan", 2, now: 20)
  declare(edit state, "scan", none, now: 30)
  declare(edit state, "scan", 3, now: 40)
  declare(edit state, "scan2", 4, now: 50)
  expect [9, 10, 19, 20, 30, 40].map(time => opens_at(state, "scan", time))
    == [none, 1, 1, 2, none, 3]
}

type Few = Int where 0 <= it < 8

test "no change alters the past, even if the clock stands still or goes back" (
  changes: List<(Few?, Few)>,
) {
  var state = State {}
  for (opens, now) in changes {
    before = copy state
    declare(edit state, "scan", opens.map(minute => Minute(minute)), now)
    expect every time in -1..now {
      opens_at(state, "scan", time) == opens_at(before, "scan", time)
    }
  }
}

test "only other hours take a row, and old rows are forgotten" {
  var state = State {}
  for day in 0..17 {
    for minute in 0..3 {
      declare(edit state, "scan", Minute(day), now: day * 1_440 + minute)
    }
  }

  expect state.past_hours.size() == 11
}
