import random
import server/rules
import server/saved_state { Tx }
import server/scenarios { run_command, start }
import server/store
import ./day { Hours, Length, Minute }
import ./durations { Report, Seconds }
import ./load { Amount, Strains }
import ./main
import ./scenes {
  admin, check_in, operator, report, run_times, starts, timetable_of, token_settings,
}
import ./state { Assignment, Machine, Resource }
import ./week { Days, day_names }

with scenarios

// An earlier release had no days.
data EarlierChore { hours: Hours, minutes: Length, strains: Strains }
data EarlierSlot { start: Minute, minutes: Length }
type EarlierPlacement = placed(EarlierSlot) | blocked(Text) | too_long

// Its tables, in which it saved what today's rules would refuse.
type EarlierState {
  resources: store.Table<Text, Resource> = store.Table(),
  chores: store.Table<Text, EarlierChore> = store.Table(),
  machines: store.Table<Text, Machine> = store.Table(),
  assignments: store.Table<(Text, Text), Assignment> = store.Table(),
  placements: store.Table<(Text, Text), EarlierPlacement> = store.Table(),
}

EarlierState is store.Tables

EarlierState is saved_state.Stored {
  fn rules(_before: EarlierState, _after: EarlierState, edit _tx: Tx) {}
}

const earlier_database = saved_state.Database<EarlierState>.new()

fn add_stuck_scan(edit state: EarlierState, now: Moment, seconds: Seconds) {
  hours = Hours { opens: 22 * 60, closes: 4 * 60 }
  hung = Report { started_at: now - 24h * 8 - 11h, seconds }
  state.resources.put("san", Resource { limit: 1 })
  state.chores.put("scan", EarlierChore {
    hours,
    minutes: 60,
    strains: Map.of_pairs([("san", Amount(1))]),
  })

  state.machines.put("a", Machine {})
  state.assignments.put(("a", "scan"), Assignment { reports: [hung] })
  state.placements.put(("a", "scan"), :too_long)

  state.machines.put("b", Machine {})
  state.assignments.put(("b", "scan"), Assignment {})
  state.placements.put(("b", "scan"), :placed(EarlierSlot { start: 150, minutes: 60 }))

  state.machines.put("..", Machine {})
  state.assignments.put(("..", "scan"), Assignment {})
  state.placements.put(("..", "scan"), :placed(EarlierSlot { start: 60, minutes: 60 }))
}

fn earlier_main(seconds: Seconds) {
  with saved_state.Store = earlier_database.open() {
    earlier_database.change(
      rules.no_caller(),
      (state, tx) => add_stuck_scan(edit state, tx.now, seconds),
    )
  }
}

// Given the seconds of a run, this saves its report as the earlier release did, and exits.
fn either_release() -> u8 {
  [seconds] = Env.args() else return main.main()
  earlier_main(seconds.to_int() else panic("not a number")) catch _ { return 1 }
  0
}

test "a chore that one hung run stopped under an earlier release is planned at the start" {
  scenarios.run(either_release, autostart: false, settings: token_settings(), () => {
    expect run_command("36000").exit_code == 0
    start([])
    expect operator().get("/unplaced").int_at("unplaced.size") == 0
    expect timetable_of("a").int_at("daily.0.minutes") == 60
    expect starts(["a"]) == "22:00" and run_times(check_in("a")) == "01T22:00"
  })
}

test "a saved report of a run that can't have ended stays, and others are still taken" {
  scenarios.run(either_release, autostart: false, settings: token_settings(), () => {
    expect run_command("1500000").exit_code == 0
    start([])
    reply = report(admin(), "a", "2027-02-28T22:00:00Z", 90)
    expect reply.int_at("reports.0.seconds") == 1_500_000 and reply.int_at("minutes") == 90
  })
}

test "a chore from an earlier release is daily on all seven days, and keeps its start" {
  scenarios.run(either_release, autostart: false, settings: token_settings(), () => {
    expect run_command("36000").exit_code == 0
    start([])
    expect operator()
      .get("/chores/scan")
      .contains(`"days":["mon","tue","wed","thu","fri","sat","sun"],"every":"day"`)
    expect starts(["b"]) == "02:30" and run_times(check_in("b")) == "02T02:30"
  })
}

test "data with a machine that was renamed to .. still opens, and can be changed" {
  scenarios.run(either_release, autostart: false, settings: token_settings(), () => {
    expect run_command("36000").exit_code == 0
    start([])
    expect operator().get("/machines").json_at("machines.0") == `{"name":"..","chores":["scan"]}`
    expect admin().put("/resources/san", `{"limit":0}`).status() == 200
    expect operator().get("/unplaced").text_at("unplaced.0.machine") == ".."
    expect admin().delete("/chores/scan").status() == 204
  })
}

// The rest draws edits of chores that crowd a few midnights, and compares the plans around each.
fn any_chore(edit rng: random.Rng) -> Chore {
  (opens, length) = (22 + rng.below(4), 1 + rng.below(2))
  Chore {
    hours: Hours { opens: opens % 24 * 60, closes: (opens + length + rng.below(4)) % 24 * 60 },
    minutes: length * 60,
    strains: Map.of_pairs([("san", Amount(1 + rng.below(4) / 3))]),
    days: Days.named(day_names[..3].filter(name => name == "mon" or rng.below(2) == 0)),
    period: if rng.below(2) == 0 { :day } else { :week },
  }
}

fn any_edit(edit rng: random.Rng, take chore: Chore) -> Chore {
  other = any_chore(edit rng)
  if rng.below(4) > 0 { chore.hours = other.hours }
  if rng.below(2) == 0 { chore.minutes = other.minutes }
  if rng.below(6) == 0 { chore.strains = other.strains }
  if rng.below(6) == 0 { chore.days = other.days }
  if rng.below(6) == 0 { chore.period = other.period }
  chore
}

// What one machine's chore takes of the storage.
data Booking { key: (Text, Text), slot: Slot, amount: Int }

fn booking(state: State, key: (Text, Text), slot: Slot) -> Booking {
  Booking { key, slot, amount: state.chore(key.1).strains.get("san") else panic("no strain") }
}

fn bookings(state: State) -> List<Booking> {
  state.placements.all()
    .to_list()
    .filter_map(((key, placement)) => { booking(state, key, try placement.slot()) })
}

fn do_all_fit(state: State, booked: [Booking]) -> Bool {
  var used = Map<Int, Int>()
  for Booking { slot, amount, .. } in booked {
    for day in slot.days.list() {
      for minute in slot.start..slot.start + slot.minutes {
        used.get_or_insert((day * 1_440 + minute) % 10_080, 0) += amount
      }
    }
  }

  used.all((_, total) => total <= (state.resources.get("san")?.limit else panic("no storage")))
}

fn has_free_start(state: State, wanting: Booking, others: [Booking]) -> Bool {
  schedule = state.chore(wanting.key.1).schedule()
  task = Task { schedule, minutes: wanting.slot.minutes, strains: Map() }
  schedule.choices().any(day => any hour in 0..24 {
    start = Start { minute: hour * 60, day }
    schedule.allows(start, task.minutes)
      and do_all_fit(state, others + [Booking { ..wanting, slot: task.slot(start) }])
  })
}

// The edited chore's bookings as they'd be if they stayed put on the calendar, where that's
// allowed.
fn kept_in_place(before: State, after: State, name: Text) -> List<Booking> {
  (was, chore) = (before.chore(name), after.chore(name))
  if chore.period != was.period or (chore.period is :day and chore.days != was.days) { return [] }
  bookings(before).filter_map(held => {
    slot = Slot { ..held.slot, minutes: chore.minutes }
    is_allowed =
      slot.days.list().all(day => chore.schedule().allows_run(day, slot.start, slot.minutes))
    if held.key.1 == name and is_allowed { booking(after, held.key, slot) } else { none }
  })
}

fn check_edit(before: State, after: State, name: Text) {
  booked = bookings(after)
  others = bookings(before).filter(held => held.key.1 != name)
  everyone = others + kept_in_place(before, after, name)
  staying = if do_all_fit(after, everyone) { everyone } else { others }
  expect staying.all(held => booked.any(now => now.key == held.key))

  // Two that each have a free start may not have one apiece, so that case isn't judged.
  wanting = booked.filter(now => not staying.any(held => held.key == now.key))
  if wanting.size <= 1 and wanting.all(one => has_free_start(after, one, staying)) {
    expect staying.all(held => booked.has(held))
  }
}

test "an edit unplaces nothing that still fits, and moves it only for a chore with no free start" {
  var rng = random.new(each(0..300)), state = State {}
  names = ["backup", "dump", "scan"]
  state.resources.put("san", Resource { limit: 1 + rng.below(2) })
  for name in names { state.chores.put(name, any_chore(edit rng)) }
  for _ in 0..40 {
    (machine, name) = ("m{rng.below(3)}", names[rng.below(names.size)])
    if state.assignments.has((machine, name)) {
      state.unassign(machine, name)
    } else {
      state.assignments.put((machine, name), Assignment {})
    }

    replan(edit state, Moment.epoch())
    before = copy state
    state.chores.put(name, any_edit(edit rng, before.chore(name)))
    replan(edit state, Moment.epoch(), Edited { name, was: before.chore(name) })
    check_edit(before, state, name)
  }
}
