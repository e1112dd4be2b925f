// Gives a machine another name. Nothing is planned or reviewed, since names break the planner's
// ties, and so that could move a start.
import error
import ./state { State }

// `id` has to sort after those of earlier renames.
pub fn rename(edit state: State, from: Text, to: Text, id: Str) {
  claim succeeds
    == ((old state).machines.row(from) is not none
      and (to == from or (old state).machines.row(to) is none))
  claim if fails or to == from { identical(state, old state) }

  // Every machine, under whatever name it now has, has the same key, chores, reports and plan.
  claim if succeeds {
    every name: Text {
      if name == from or name != to {
        is_same_machine(state, if name == from { to } else { name }, old state, name)
      }
    }
  }

  claim if succeeds and to != from { state.machines.row(from) is none }

  // A learned duration goes by the chore too.
  claim identical(state.chores, (old state).chores)

  machine = error.found(state.machines.get(from))
  if to == from { return }
  if state.machines.has(to) {
    taken = error.conflict("Another machine has that name.", code: "name_taken")
    fail error.with_field(taken, "to")
  }

  state.machines.remove(from)
  state.machines.insert(to, machine)
  move_chores(edit state, from, to)

  // A removed machine may have left runs under the new name. They still hold their room, and count
  // if it's declared again, so they're set aside until the name is given up.
  move_runs(edit state, to, aside_prefix(to) + id)
  move_runs(edit state, from, to)
  if last_set_aside(state, from) is some(aside) { move_runs(edit state, aside, from) }
}

spec fn is_same_machine(state: State, name: Text, before: State, was: Text) -> Bool {
  identical(state.machines.row(name), before.machines.row(was)) and every chore: Text {
    before.assignments.row((was, chore)) is none or is_same_chore(state, name, before, was, chore)
  }
}

spec fn is_same_chore(state: State, name: Text, before: State, was: Text, chore: Text) -> Bool {
  identical(state.assignments.row((name, chore)), before.assignments.row((was, chore)))
    and identical(state.placements.row((name, chore)), before.placements.row((was, chore)))
}

fn move_chores(edit state: State, from: Text, to: Text) {
  proved require to != from
  claim identical(state, State {
    ..old state,
    assignments: state.assignments,
    placements: state.placements,
  })

  claim every name: Text, chore: Text {
    if (old state).assignments.row((name, chore)) is not none and name != to {
      is_same_chore(state, if name == from { to } else { name }, old state, name, chore)
    }
  }

  chores = state.chores_of(from)
  for done, chore in chores {
    invariant every name: Text, other: Text {
      if (old state).assignments.row((name, other)) is not none and name != to {
        is_moved = name == from and chores[..done].has(other)
        is_same_chore(state, if is_moved { to } else { name }, old state, name, other)
      }
    }

    state.assignments.insert((to, chore), state.assignment(from, chore))
    state.placements.insert((to, chore), state.placement(from, chore))
    state.unassign(from, chore)
  }
}

// No machine's name has a slash.
fn aside_prefix(name: Str) -> Text { "{name}/" }

// What the runs that were last set aside from this name are saved under.
fn last_set_aside(state: State, name: Str) -> Text? {
  issued = state.runs.all().with_prefix(aside_prefix(name)).reversed().limit(1).keys()
  unissued = state.unissued.all().with_prefix(aside_prefix(name)).reversed().limit(1).keys()
  (issued + unissued).map(((aside, _, _)) => aside).max()
}

// This includes those of chores that the machine no longer has, as it may be given them again.
fn move_runs(edit state: State, from: Str, to: Str) {
  claim identical(state, State { ..old state, runs: state.runs, unissued: state.unissued })

  for ((_, chore, start), run) in state.runs.all().under(from).to_list() {
    state.runs.remove((from, chore, start))
    state.runs.insert((to, chore, start), run)
  }

  for ((_, chore, cycle), unissued) in state.unissued.all().under(from).to_list() {
    state.unissued.remove((from, chore, cycle))
    state.unissued.insert((to, chore, cycle), unissued)
  }
}
