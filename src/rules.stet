// What every change to the stored data has to pass, whichever route made it. A change that breaks
// one of these is a bug, and saves nothing.
import server/saved_state { Tx }
import ./plan_rules
import ./rename_rules
import ./run_rules
import ./state { State }

pub fn check(before: State, after: State, edit tx: Tx) {
  // A new table won't compile until it's listed here.
  State {
    resources: _,
    chores: _,
    machines: _,
    assignments: _,
    placements: _,
    runs: _,
    unissued: _,
    past_hours: _,
  } = after

  are_declared = strains_are_declared(before, after) and assignments_are_declared(before, after)
  tx.guard_rule("everything that's named is declared", are_declared)

  are_reported = assignments_have_placements(before, after)
  tx.guard_rule("each chore is placed, or reported as not", are_reported)

  // The plan and the runs have passed their rules already, and a rename has to leave them the same.
  if rename_rules.find(before, after) is some(rename) {
    rename_rules.check(before, after, rename, edit tx)
  } else if are_declared and are_reported {
    plan_rules.check(before, after, edit tx)
    run_rules.check(before, after, edit tx)
  }
}

fn strains_are_declared(before: State, after: State) -> Bool {
  are_known = after.chores.all_new_values(
    before.chores,
    chore => chore.strains,
    strains => { strains.all((name, _) => after.resources.has(name)) },
  )

  are_known and after.resources.all_changes(before.resources, (name, _, resource) => {
    resource is not none or after.chore_that_strains(name) is none
  })
}

fn assignments_are_declared(before: State, after: State) -> Bool {
  are_known = after.assignments.all_changes(before.assignments, ((machine, chore), _, row) => {
    row is none or (after.machines.has(machine) and after.chores.has(chore))
  })

  machines_stay = after.machines.all_changes(before.machines, (name, _, machine) => {
    machine is not none or after.assignments.count_under(name) == 0
  })

  chores_stay = after.chores.all_changes(before.chores, (name, _, chore) => {
    chore is not none or after.assignments.all().keys().all(((_, assigned)) => assigned != name)
  })

  are_known and machines_stay and chores_stay
}

fn assignments_have_placements(before: State, after: State) -> Bool {
  after.assignments.all_changes(
    before.assignments,
    (key, _, _) => is_in_both_or_neither(after, key),
  )
    and after.placements.all_changes(
      before.placements,
      (key, _, _) => is_in_both_or_neither(after, key),
    )
}

fn is_in_both_or_neither(state: State, key: (Text, Text)) -> Bool {
  state.assignments.has(key) == state.placements.has(key)
}
