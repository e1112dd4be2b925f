// Turns the plan into the dated runs that agents carry out.
import json { Json }
import ./board { Task }
import ./day { Length }
import ./runs { Ledger, Run, Time }
import ./state { State, load_of }
import ./week { Period }

// A run that the plan has, but that would collide with runs issued under an earlier plan.
pub data HeldBack is Json { chore: Text, starts_at: Moment, blocked_by: Text }

// No minute has gone past a limit. One that was already past it, as when a limit was lowered under
// runs that had begun, has got no more.
spec fn is_no_worse(state: State, before: State) -> Bool {
  every resource: Text, time: Int {
    state.dated_load(resource, time)
      <= max(before.dated_load(resource, time), before.limit(resource))
  }
}

// Issues the machine's runs that start within `ahead` minutes.
pub fn issue(edit state: State, machine: Str, now: Time, ahead: Length) -> List<HeldBack> {
  claim is_no_worse(state, old state)

  state.forget_old_runs(now)
  due = due_runs(state, machine, now, ahead)
  if due.is_empty() { return [] }

  admit_runs(edit state, machine, due, now)
}

// Saves each of these runs that has room beside all the others, and returns the rest.
fn admit_runs(edit state: State, machine: Str, due: [(Text, Run)], now: Time) -> List<HeldBack> {
  claim is_no_worse(state, old state)

  var ledger = live_ledger(state, now), held_back = List<HeldBack>()
  for (chore, run) in due {
    invariant ledger.now == now and covers(ledger, state, old state)
    invariant is_no_worse(state, old state)

    match ledger.admit(run) {
      none => {
        prove every resource: Text, time: Int {
          if run.takes(resource, time) > 0 {
            time >= now
              and ledger.total(resource, time) <= ledger.limit(resource)
              and ledger.limit(resource) > 0
          }
        }

        state.add_run((machine, chore, run.start), run)
      }
      some(resource) => {
        held_back.push(HeldBack {
          chore,
          starts_at: runs.moment_of(run.start),
          blocked_by: resource,
        })
      }
    }
  }

  held_back
}

// The ledger has the declared limits, and from its `now` on it's short of none of the saved load.
spec fn covers(ledger: Ledger, state: State, declared: State) -> Bool {
  (every resource: Text { ledger.limit(resource) == declared.limit(resource) })
    and every resource: Text, time: Int {
      if time >= ledger.now and declared.resources.row(resource) is not none {
        state.dated_load(resource, time) <= ledger.total(resource, time)
      }
    }
}

fn live_ledger(state: State, now: Time) -> Ledger {
  claim result.now == now and covers(result, state, state)

  limits = state.limits()
  live = state.live_runs(now)
  var ledger = Ledger(limits, now)
  for done, (_, run) in live {
    invariant every resource: Text, time: Int {
      if limits.has(resource) {
        ledger.total(resource, time) == load_of(live[..done], resource, time)
      }
    }

    ledger.count(run.only_on(limits))
  }

  ledger
}

fn due_runs(state: State, machine: Str, now: Time, ahead: Length) -> List<(Text, Run)> {
  var due = List<(Text, Run)>()
  for name in state.chores_of(machine) {
    slot = state.placement(machine, name).slot() else continue
    chore = state.chore(name)
    task = Task { schedule: chore.schedule(), minutes: slot.minutes, strains: chore.strains }
    run = runs.next_run(task, slot.start, now)
    if run.start <= now + ahead
        and run.starts_as(slot)
        and is_cycle_free(state, machine, name, run, chore.period) {
      due.push((name, run))
    }
  }

  due
}

// A cycle is used up by an issued run, whether or not it's reported, and by a reported run that was
// never issued.
fn is_cycle_free(state: State, machine: Str, chore: Str, run: Run, period: Period) -> Bool {
  claim if result {
    every start: Int {
      if state.runs.row((machine, chore, start)) is some(earlier) {
        not earlier.repeats(run, period)
      }
    }
  }

  claim if result {
    every cycle: Int {
      if state.unissued.row((machine, chore, cycle)) is some(earlier) {
        not earlier.repeats(run, period)
      }
    }
  }

  not state.runs_of(machine, chore).any(earlier => earlier.repeats(run, period))
    and not state.unissued_of(machine, chore).any(earlier => earlier.repeats(run, period))
}
