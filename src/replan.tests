import random
import ./day { Hours }
import ./load { Amount }
import ./state { Assignment, Resource }
import ./week { Days, day_names }

// This draws edits of chores that crowd a few midnights, and compares the plans around each.
fn any_chore(edit rng: random.Rng) -> Chore {
  (opens, length) = (22 + rng.below(4), 1 + rng.below(2))
  Chore {
    hours: Hours { opens: opens % 24 * 60, closes: (opens + length + rng.below(4)) % 24 * 60 },
    minutes: length * 60,
    strains: Map.of_pairs([("san", Amount(1 + rng.below(4) / 3))]),
    days: Days.named(day_names[..3].filter(name => name == "mon" or rng.below(2) == 0)),
    period: if rng.below(2) == 0 { :day } else { :week },
  }
}

fn any_edit(edit rng: random.Rng, take chore: Chore) -> Chore {
  other = any_chore(edit rng)
  if rng.below(4) > 0 { chore.hours = other.hours }
  if rng.below(2) == 0 { chore.minutes = other.minutes }
  if rng.below(6) == 0 { chore.strains = other.strains }
  if rng.below(6) == 0 { chore.days = other.days }
  if rng.below(6) == 0 { chore.period = other.period }
  chore
}

// What one machine's chore takes of the storage.
data Booking { key: (Text, Text), slot: Slot, amount: Int }

fn booking(state: State, key: (Text, Text), slot: Slot) -> Booking {
  Booking { key, slot, amount: state.chore(key.1).strains.get("san") else panic("no strain") }
}

fn bookings(state: State) -> List<Booking> {
  state.placements.all()
    .to_list()
    .filter_map(((key, placement)) => { booking(state, key, try placement.slot()) })
}

fn do_all_fit(state: State, booked: [Booking]) -> Bool {
  var used = Map<Int, Int>()
  for Booking { slot, amount, .. } in booked {
    for day in slot.days.list() {
      for minute in slot.start..slot.start + slot.minutes {
        used.get_or_insert((day * 1_440 + minute) % 10_080, 0) += amount
      }
    }
  }

  used.all((_, total) => total <= (state.resources.get("san")?.limit else panic("no storage")))
}

fn has_free_start(state: State, wanting: Booking, others: [Booking]) -> Bool {
  schedule = state.chore(wanting.key.1).schedule()
  task = Task { schedule, minutes: wanting.slot.minutes, strains: Map() }
  schedule.choices().any(day => any hour in 0..24 {
    start = Start { minute: hour * 60, day }
    schedule.allows(start, task.minutes)
      and do_all_fit(state, others + [Booking { ..wanting, slot: task.slot(start) }])
  })
}

// The edited chore's bookings as they'd be if they stayed put on the calendar, where that's
// allowed.
fn kept_in_place(before: State, after: State, name: Text) -> List<Booking> {
  (was, chore) = (before.chore(name), after.chore(name))
  if chore.period != was.period or (chore.period is :day and chore.days != was.days) { return [] }
  bookings(before).filter_map(held => {
    slot = Slot { ..held.slot, minutes: chore.minutes }
    is_allowed =
      slot.days.list().all(day => chore.schedule().allows_run(day, slot.start, slot.minutes))
    if held.key.1 == name and is_allowed { booking(after, held.key, slot) } else { none }
  })
}

fn check_edit(before: State, after: State, name: Text) {
  booked = bookings(after)
  others = bookings(before).filter(held => held.key.1 != name)
  everyone = others + kept_in_place(before, after, name)
  staying = if do_all_fit(after, everyone) { everyone } else { others }
  expect staying.all(held => booked.any(now => now.key == held.key))

  // Two that each have a free start may not have one apiece, so that case isn't judged.
  wanting = booked.filter(now => not staying.any(held => held.key == now.key))
  if wanting.size <= 1 and wanting.all(one => has_free_start(after, one, staying)) {
    expect staying.all(held => booked.has(held))
  }
}

test "an edit unplaces nothing that still fits, and moves it only for a chore with no free start" {
  var rng = random.new(each(0..300)), state = State {}
  names = ["backup", "dump", "scan"]
  state.resources.put("san", Resource { limit: 1 + rng.below(2) })
  for name in names { state.chores.put(name, any_chore(edit rng)) }
  for _ in 0..40 {
    (machine, name) = ("m{rng.below(3)}", names[rng.below(names.size)])
    if state.assignments.has((machine, name)) {
      state.unassign(machine, name)
    } else {
      state.assignments.put((machine, name), Assignment {})
    }

    replan(edit state, Moment.epoch())
    before = copy state
    state.chores.put(name, any_edit(edit rng, before.chore(name)))
    replan(edit state, Moment.epoch(), Edited { name, was: before.chore(name) })
    check_edit(before, state, name)
  }
}
