// The rules about renaming a machine. They judge what src/renaming.stet saves, so they use none of
// its code.
import server/saved_state { Tx }
import ./changes { changed_keys, is_unchanged }
import ./runs { Run, Unissued }
import ./state { Assignment, Machine, Placement, State }

pub data Rename { from: Text, to: Text }

// A change that removes one machine and declares another has to be a rename.
pub fn find(before: State, after: State) -> Rename? {
  names = changed_keys(before.machines, after.machines)
  [from] = names.filter(name => not after.machines.has(name)) else return none
  [to] = names.filter(name => not before.machines.has(name)) else return none
  Rename { from, to }
}

pub fn check(before: State, after: State, rename: Rename, edit tx: Tx) {
  is_same_machine = held_by(after, rename.to) == held_by(before, rename.from)
  tx.guard_rule("a renamed machine keeps all that it had", is_same_machine)

  names = changed_names(before, after)
  is_rest_same = is_unchanged(before.resources, after.resources)
    and is_unchanged(before.chores, after.chores)
    and is_unchanged(before.past_hours, after.past_hours)
    and names.all(name => name == rename.from or not before.machines.has(name))
  tx.guard_rule("a rename changes nothing else that's declared or planned", is_rest_same)

  // A removed machine's runs may have to make way, but they stay together and as they were.
  (had, has) = (names.map(name => held_by(before, name)), names.map(name => held_by(after, name)))
  are_all_kept = had.all(held => had.count(it => it == held) == has.count(it => it == held))
  tx.guard_rule("a rename adds, loses and alters no run", are_all_kept)
}

// All that's saved under one machine's name, with the rest of each key.
data Held {
  machine: Machine?,
  assignments: List<(Text, Assignment)>,
  placements: List<(Text, Placement)>,
  runs: List<(Text, Int, Run)>,
  unissued: List<(Text, Int, Unissued)>,
}

fn held_by(state: State, name: Str) -> Held {
  Held {
    machine: state.machines.get(name),
    assignments: state.assignments.all().under(name).to_list().map(((key, row)) => (key.1, row)),
    placements: state.placements.all().under(name).to_list().map(((key, row)) => (key.1, row)),
    runs: state.runs.all().under(name).to_list().map(((key, row)) => (key.1, key.2, row)),
    unissued: state.unissued.all().under(name).to_list().map(((key, row)) => (key.1, key.2, row)),
  }
}

// The machines' names under which any row has changed.
fn changed_names(before: State, after: State) -> List<Text> {
  of_chores = changed_keys(before.assignments, after.assignments)
    + changed_keys(before.placements, after.placements)
  of_runs = changed_keys(before.runs, after.runs) + changed_keys(before.unissued, after.unissued)

  var names = changed_keys(before.machines, after.machines)
  for (machine, _) in of_chores { names.push_unique(machine) }
  for (machine, _, _) in of_runs { names.push_unique(machine) }
  names
}
