import random
import server/scenarios { move_clock }
import ./day { Hours }
import ./load { Amount }
import ./scenes {
  admin, check_in, put_chore, put_machine, put_resource, put_scan, run_times, starts, with_server,
}
import ./state { Assignment, Resource }
import ./week { Days, day_names }

with scenarios

test "a chore that turns weekly keeps its time, and its day then moves only forward, when it must" {
  with_server(() => {
    _ = put_resource("san", 2)
    _ = put_chore("scan")
    for machine in ["a", "b"] { _ = put_machine(machine, ["scan"]) }
    expect starts(["a", "b"]) == "22:00 22:00"
    put_scan(period: "week")
    expect starts(["a", "b"]) == "22:00/mon 22:00/tue"
    put_scan(days: ["wed"], period: "week")
    expect starts(["a", "b"]) == "22:00/wed 22:00/wed"
    put_scan(days: ["tue", "sat"], period: "week")
    expect starts(["a", "b"]) == "22:00/sat 22:00/sat"
    put_scan(period: "week")
    expect starts(["a", "b"]) == "22:00/sat 22:00/sat"
  })
}

// Machine a gets a weekly scan at 01:00 on Saturday, in Friday's hours, since b holds the rest.
fn set_up_scan_after_midnight() {
  _ = put_resource("san", 1)
  _ = put_chore("hold", "22:00-01:00", 180)
  _ = put_machine("b", ["hold"])
  put_scan("22:00-04:00", days: ["fri"], period: "week")
  _ = put_machine("a", ["scan"])
  expect starts(["a"]) == "01:00/sat"
}

test "a weekly chore after midnight keeps its place on the calendar, or else the day that it had" {
  with_server(() => {
    set_up_scan_after_midnight()
    (hours, moved) = each(("00:00-04:00", "01:00/sat"), ("02:00-05:00", "02:00/fri"))
    put_scan(hours, period: "week")
    expect starts(["a"]) == moved
  })
}

test "a weekly chore keeps its day when its hours and estimate are edited together" {
  with_server(() => {
    _ = put_resource("san", 1)
    _ = put_chore("scan", "22:00-04:00", 180, days: ["thu", "fri"], period: "week")
    for machine in ["a", "b"] { _ = put_machine(machine, ["scan"]) }
    expect starts(["a", "b"]) == "22:00/thu 01:00/fri"
    move_clock(24h * 3)
    put_scan("00:00-03:00", days: ["thu", "fri"], period: "week")
    expect starts(["b"]) == "01:00/fri" and run_times(check_in("b")) == "05T01:00"
  })
}

test "a weekly chore keeps its day when it's shortened and its hours come to open the day before" {
  with_server(() => {
    _ = put_resource("san", 1)
    _ = put_chore("scan", "00:00-04:00", 180, period: "week")
    for machine in ["a", "b", "c"] { _ = put_machine(machine, ["scan"]) }
    expect starts(["a", "b", "c"]) == "00:00/mon 00:00/tue 00:00/wed"
    put_scan("22:00-02:00", period: "week")
    expect starts(["a", "b", "c"]) == "00:00/mon 00:00/tue 00:00/wed"
  })
}

test "a weekly chore too long for its place in new hours has its old day, in one edit or two" {
  with_server(() => {
    set_up_scan_after_midnight()
    if each(false, true) {
      _ = put_chore("scan", "22:00-04:00", 120, days: ["fri"], period: "week")
    }

    _ = admin().delete("/machines/b")
    expect put_chore("scan", "00:00-02:00", 120, period: "week").status() == 200
    expect starts(["a"]) == "00:00/fri"
  })
}

// The rest draws edits of chores that crowd a few midnights, and compares the plans around each.
fn any_chore(edit rng: random.Rng) -> Chore {
  (opens, length) = (22 + rng.below(4), 1 + rng.below(2))
  Chore {
    hours: Hours { opens: opens % 24 * 60, closes: (opens + length + rng.below(4)) % 24 * 60 },
    minutes: length * 60,
    strains: Map.of_pairs([("san", Amount(1 + rng.below(4) / 3))]),
    days: Days.named(day_names[..3].filter(name => name == "mon" or rng.below(2) == 0)),
    period: if rng.below(2) == 0 { :day } else { :week },
  }
}

fn any_edit(edit rng: random.Rng, take chore: Chore) -> Chore {
  other = any_chore(edit rng)
  if rng.below(4) > 0 { chore.hours = other.hours }
  if rng.below(2) == 0 { chore.minutes = other.minutes }
  if rng.below(6) == 0 { chore.strains = other.strains }
  if rng.below(6) == 0 { chore.days = other.days }
  if rng.below(6) == 0 { chore.period = other.period }
  chore
}

// What one machine's chore takes of the storage.
data Booking { key: (Text, Text), slot: Slot, amount: Int }

fn booking(state: State, key: (Text, Text), slot: Slot) -> Booking {
  Booking { key, slot, amount: state.chore(key.1).strains.get("san") else panic("no strain") }
}

fn bookings(state: State) -> List<Booking> {
  state.placements.all()
    .to_list()
    .filter_map(((key, placement)) => { booking(state, key, try placement.slot()) })
}

fn do_all_fit(state: State, booked: [Booking]) -> Bool {
  var used = Map<Int, Int>()
  for Booking { slot, amount, .. } in booked {
    for day in slot.days.list() {
      for minute in slot.start..slot.start + slot.minutes {
        used.get_or_insert((day * 1_440 + minute) % 10_080, 0) += amount
      }
    }
  }

  used.all((_, total) => total <= (state.resources.get("san")?.limit else panic("no storage")))
}

fn has_free_start(state: State, wanting: Booking, others: [Booking]) -> Bool {
  schedule = state.chore(wanting.key.1).schedule()
  task = Task { schedule, minutes: wanting.slot.minutes, strains: Map() }
  schedule.choices().any(day => any hour in 0..24 {
    start = Start { minute: hour * 60, day }
    schedule.allows(start, task.minutes)
      and do_all_fit(state, others + [Booking { ..wanting, slot: task.slot(start) }])
  })
}

// The edited chore's bookings as they'd be if they stayed put on the calendar, where that's
// allowed.
fn kept_in_place(before: State, after: State, name: Text) -> List<Booking> {
  (was, chore) = (before.chore(name), after.chore(name))
  if chore.period != was.period or (chore.period is :day and chore.days != was.days) { return [] }
  bookings(before).filter_map(held => {
    slot = Slot { ..held.slot, minutes: chore.minutes }
    is_allowed =
      slot.days.list().all(day => chore.schedule().allows_run(day, slot.start, slot.minutes))
    if held.key.1 == name and is_allowed { booking(after, held.key, slot) } else { none }
  })
}

fn check_edit(before: State, after: State, name: Text) {
  booked = bookings(after)
  others = bookings(before).filter(held => held.key.1 != name)
  everyone = others + kept_in_place(before, after, name)
  staying = if do_all_fit(after, everyone) { everyone } else { others }
  expect staying.all(held => booked.any(now => now.key == held.key))

  // Two that each have a free start may not have one apiece, so that case isn't judged.
  wanting = booked.filter(now => not staying.any(held => held.key == now.key))
  if wanting.size <= 1 and wanting.all(one => has_free_start(after, one, staying)) {
    expect staying.all(held => booked.has(held))
  }
}

test "an edit unplaces nothing that still fits, and moves it only for a chore with no free start" {
  var rng = random.new(each(0..300)), state = State {}
  names = ["backup", "dump", "scan"]
  state.resources.put("san", Resource { limit: 1 + rng.below(2) })
  for name in names { state.chores.put(name, any_chore(edit rng)) }
  for _ in 0..40 {
    (machine, name) = ("m{rng.below(3)}", names[rng.below(names.size)])
    if state.assignments.has((machine, name)) {
      state.unassign(machine, name)
    } else {
      state.assignments.put((machine, name), Assignment {})
    }

    replan(edit state, Moment.epoch())
    before = copy state
    state.chores.put(name, any_edit(edit rng, before.chore(name)))
    replan(edit state, Moment.epoch(), Edited { name, was: before.chore(name) })
    check_edit(before, state, name)
  }
}
