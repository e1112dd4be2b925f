// Gives a machine another name. Nothing is planned or reviewed, since names break the planner's
// ties, and so that could move a start.
import error
import ./state { State }

// `id` has to sort after those of earlier renames.
pub fn rename(edit state: State, from: Text, to: Text, id: Str) {
  machine = error.found(state.machines.get(from))
  if to == from { return }
  if state.machines.has(to) {
    taken = error.conflict("Another machine has that name.", code: "name_taken")
    fail error.with_field(taken, "to")
  }

  state.machines.remove(from)
  state.machines.insert(to, machine)
  for chore in state.chores_of(from) {
    state.assignments.insert((to, chore), state.assignment(from, chore))
    state.placements.insert((to, chore), state.placement(from, chore))
    state.unassign(from, chore)
  }

  // A removed machine may have left runs under the new name. They still hold their room, and count
  // if it's declared again, so they're set aside until the name is given up.
  move_runs(edit state, to, aside_prefix(to) + id)
  move_runs(edit state, from, to)
  if last_set_aside(state, from) is some(aside) { move_runs(edit state, aside, from) }
}

// No machine's name has a slash.
fn aside_prefix(name: Str) -> Text { "{name}/" }

// What the runs that were last set aside from this name are saved under.
fn last_set_aside(state: State, name: Str) -> Text? {
  issued = state.runs.all().with_prefix(aside_prefix(name)).reversed().limit(1).keys()
  unissued = state.unissued.all().with_prefix(aside_prefix(name)).reversed().limit(1).keys()
  (issued + unissued).map(key => key.0).max()
}

// This includes those of chores that the machine no longer has, as it may be given them again.
fn move_runs(edit state: State, from: Str, to: Str) {
  for (key, run) in state.runs.all().under(from).to_list() {
    state.runs.remove(key)
    state.runs.insert((to, key.1, key.2), run)
  }

  for (key, unissued) in state.unissued.all().under(from).to_list() {
    state.unissued.remove(key)
    state.unissued.insert((to, key.1, key.2), unissued)
  }
}
