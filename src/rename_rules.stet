// The rules about renaming a machine. They judge what src/renaming.stet saves, so they use none of
// its code.
import server/saved_state { Tx }
import ./runs { Run, Unissued }
import ./state { Assignment, Machine, Placement, State }

pub data Rename { from: Text, to: Text }

// A change that removes one machine and declares another has to be a rename.
pub fn find(before: State, after: State) -> Rename? {
  var removed = List<Text>(), added = List<Text>()
  _ = after.machines.all_changes(before.machines, (name, was, machine) => {
    if machine is none { removed.push(name) }
    if was is none { added.push(name) }
    true
  })

  [from] = removed else return none
  [to] = added else return none
  Rename { from, to }
}

pub fn check(before: State, after: State, rename: Rename, edit tx: Tx) {
  is_same_machine = held_by(after, rename.to) == held_by(before, rename.from)
  tx.guard_rule("a renamed machine keeps all that it had", is_same_machine)

  names = changed_names(before, after)
  is_rest_same = after.resources.all_changes(before.resources, (_, _, _) => false)
    and after.chores.all_changes(before.chores, (_, _, _) => false)
    and after.past_hours.all_changes(before.past_hours, (_, _, _) => false)
    and names.all(name => name == rename.from or not before.machines.has(name))
  tx.guard_rule("a rename changes nothing else that's declared or planned", is_rest_same)

  // A removed machine's runs may have to make way, but they stay together and as they were.
  (had, has) = (names.map(name => held_by(before, name)), names.map(name => held_by(after, name)))
  are_all_kept = had.all(held => had.count(it => it == held) == has.count(it => it == held))
  tx.guard_rule("a rename adds, loses and alters no run", are_all_kept)
}

// All that's saved under one machine's name, with the rest of each key.
data Held {
  machine: Machine?,
  assignments: List<(Text, Assignment)>,
  placements: List<(Text, Placement)>,
  runs: List<(Text, Int, Run)>,
  unissued: List<(Text, Int, Unissued)>,
}

fn held_by(state: State, name: Str) -> Held {
  Held {
    machine: state.machines.get(name),
    assignments: state.assignments.all().under(name).to_list().map(((key, row)) => (key.1, row)),
    placements: state.placements.all().under(name).to_list().map(((key, row)) => (key.1, row)),
    runs: state.runs.all().under(name).to_list().map(((key, row)) => (key.1, key.2, row)),
    unissued: state.unissued.all().under(name).to_list().map(((key, row)) => (key.1, key.2, row)),
  }
}

// The machines' names under which any row has changed.
fn changed_names(before: State, after: State) -> List<Text> {
  var names = List<Text>()
  _ = after.machines.all_changes(before.machines, (name, _, _) => note(edit names, name))
  _ = after.assignments.all_changes(before.assignments, (key, _, _) => note(edit names, key.0))
  _ = after.placements.all_changes(before.placements, (key, _, _) => note(edit names, key.0))
  _ = after.runs.all_changes(before.runs, (key, _, _) => note(edit names, key.0))
  _ = after.unissued.all_changes(before.unissued, (key, _, _) => note(edit names, key.0))
  names
}

// Returns true, so that `all_changes` goes on.
fn note(edit names: List<Text>, name: Text) -> Bool {
  names.push_unique(name)
  true
}
