// The stored data. Every change to it has to pass the rules in rules.stet.
import server/saved_state { Tx }
import server/store
import ./access
import ./day { Hours, Length, day_minutes }
import ./durations { Report }
import ./load { Limit, Limits, Load, Strains, amount_of }
import ./past_hours
import ./rules
import ./runs { Run, Time, Unissued, remembered_minutes }
import ./slots { Slot, used_at }
import ./week { Days, Period, Schedule, every_day, week_minutes }

const name_bytes = ascii_set_where(c => c is 'a'..='z' | '0'..='9' | '.' | '_' | '-')

// Names are lower case, so that one host or disk can't be declared twice under two spellings.
// Each has to work in a path, which "." and ".." don't.
pub type Name = Text
  where 1 <= it.size <= 253 and it.skip(0, name_bytes) == it.size,
    "must be 1 to 253 of a-z, 0-9, '.', '_' and '-'",
    it != "." and it != "..", "can't be '.' or '..'"

pub data Resource { limit: Limit }

// `minutes` is the administrator's estimate. `strains` is how much of each resource a run takes.
pub data Chore {
  hours: Hours,
  minutes: Length,
  strains: Strains,
  days: Days = every_day,
  period: Period = :day,
}

pub fn Chore.schedule(self) -> Schedule { Schedule { hours: @hours, days: @days, period: @period } }

// `key_hash` is the hash of its agent's key, once one has been issued.
pub data Machine { key_hash: Text? = none }
pub data MachineIndexes { key_hash: store.Index<Text> }

pub MachineIndexes is store.Indexes<Text, Machine> {
  fn add_keys(edit self, _name: Text, machine: Machine) {
    if machine.key_hash is some(hash) { @key_hash.add_unique(hash) }
  }
}

// One machine's having one chore.
pub data Assignment { reports: List<Report> = [] }

pub fn Assignment.minutes(self, chore: Chore) -> Int {
  // One report alone never makes a chore too long for its hours.
  claim result <= chore.hours.length()
    or chore.minutes > chore.hours.length()
    or @reports.count(report => report.seconds > chore.hours.length() * 60) >= 2

  durations.planned_minutes(@reports, chore.minutes, chore.hours.length())
}

// `blocked` names a resource, and `too_long` means longer than the chore's hours.
pub type Placement = placed(Slot) | blocked(Text) | too_long

pub fn Placement.slot(self) -> Slot? {
  if self is :placed(slot) { slot } else { none }
}

// The machine, the chore and the start.
pub type RunKey = (Text, Text, Int)

// The machine, the chore and the cycle, which is when the chore's hours opened.
pub type UnissuedKey = (Text, Text, Int)

pub data RunIndexes { start: store.Index<Int> }

pub RunIndexes is store.Indexes<RunKey, Run> {
  fn add_keys(edit self, _key: RunKey, run: Run) { @start.add(run.start) }
}

pub data UnissuedIndexes { last: store.Index<Int> }

pub UnissuedIndexes is store.Indexes<UnissuedKey, Unissued> {
  fn add_keys(edit self, _key: UnissuedKey, unissued: Unissued) { @last.add(unissued.last) }
}

// `hours` is none for a time when the chore wasn't declared.
pub data PastHours { hours: Hours? }
pub data PastHoursIndexes { until: store.Index<Moment> }

pub PastHoursIndexes is store.Indexes<(Text, Moment), PastHours> {
  fn add_keys(edit self, key: (Text, Moment), _past: PastHours) { @until.add(key.1) }
}

pub type State {
  pub resources: store.Table<Text, Resource> = store.Table(),
  pub chores: store.Table<Text, Chore> = store.Table(),
  pub machines: store.Table<Text, Machine, store.InMemory, MachineIndexes> = store.Table(),

  // Both are by machine and chore. The placements are the week's plan.
  pub assignments: store.Table<(Text, Text), Assignment> = store.Table(),
  pub placements: store.Table<(Text, Text), Placement> = store.Table(),

  // The runs that have been issued. They outlast their machine and chore, so that removing one and
  // declaring it again doesn't begin a new cycle. While another machine has a removed one's name,
  // they're under a name that can't be declared (renaming.stet).
  pub runs: store.Table<RunKey, Run, store.InMemory, RunIndexes> = store.Table(),

  // The reported runs that were never issued. They outlast the reports that told of them, for the
  // same reason.
  pub unissued: store.Table<UnissuedKey, Unissued, store.InMemory, UnissuedIndexes> = store.Table(),

  // By chore, and the moment until which it had them. These outlast their chore too.
  pub past_hours: store.Table<(Text, Moment), PastHours, store.InMemory, PastHoursIndexes> =
    store.Table(),
}

pub State is store.Tables

pub const database = saved_state.Database<State>.new()

pub State is saved_state.Stored {
  fn add_to_change(before: State, edit after: State, edit tx: Tx) {
    past_hours.remember(before, edit after, tx.now)
  }

  fn rules(before: State, after: State, edit tx: Tx) { rules.check(before, after, edit tx) }

  fn check_caller(self, user: saved_state.AppUser, _now: Moment) {
    if user.key_hash is some(hash) { access.check_key(self, user.id, hash) }
  }
}

pub fn State.machine_with_key(self, hash: Str) -> Text? {
  @machines.find(it => it.key_hash, hash).map(((name, _)) => name)
}

pub fn State.chore_that_strains(self, resource: Str) -> Text? {
  for row in @chores.all() {
    if row.value().strains.has(resource) { return row.key() }
  }

  none
}

pub spec fn State.limit(self, resource: Text) -> Int { @resources.row(resource)?.limit else 0 }

pub fn State.limits(self) -> Limits {
  claim every resource: Text { result.get(resource) == @resources.row(resource)?.limit }

  Map.of(@resources.all().to_list(), ((name, resource)) => (name, resource.limit))
}

pub fn State.chore(self, name: Str) -> Chore {
  @chores.get(name) else panic("only declared chores are assigned")
}

pub fn State.assignment(self, machine: Str, chore: Str) -> Assignment {
  @assignments.get((machine, chore)) else panic("the machine has this chore")
}

pub fn State.placement(self, machine: Str, chore: Str) -> Placement {
  @placements.get((machine, chore)) else panic("every assignment has a placement")
}

pub fn State.chores_of(self, machine: Str) -> List<Text> {
  @assignments.all().under(machine).keys().map(((_, chore)) => chore)
}

pub fn State.unassign(edit self, machine: Str, chore: Str) {
  @assignments.remove((machine, chore))
  @placements.remove((machine, chore))
}

// The load that the saved plan puts on each resource.
pub fn State.planned_load(self) -> Load {
  claim result.size == day_minutes or result.size == week_minutes
  claim every resource: Text { result.limit(resource) == @limit(resource) }
  claim every resource: Text {
    every minute in 0..week_minutes {
      used_at(result, resource, minute)
        == @placements.entries().sum(row => @takes(row.0.1, row.1, resource, minute))
    }
  }

  rows = @placements.all().to_list()
  are_days_alike = rows.all(row => (row.1.slot()?.days else every_day) == every_day)
  var load = slots.empty_load(@limits(), are_days_alike)
  for done, ((_, chore), placement) in rows {
    invariant every resource: Text {
      every minute in 0..week_minutes {
        used_at(load, resource, minute)
          == rows[..done].sum(row => @takes(row.0.1, row.1, resource, minute))
      }
    }

    if placement is :placed(slot) { slot.add_to(edit load, @chore(chore).strains) }
  }

  load
}

// What a chore that's placed like this takes of a resource in one minute of the week.
spec fn State.takes(self, chore: Text, placement: Placement, resource: Text, minute: Int) -> Int {
  :placed(slot) = placement else return 0
  strains = @chores.row(chore)?.strains else return 0
  is_running = (minute - slot.start).floor_mod(day_minutes) < slot.minutes
    and slot.days.flags[(minute - slot.start).floor_div(day_minutes).floor_mod(7)]
  if is_running { amount_of(strains, resource) } else { 0 }
}

pub fn State.runs_of(self, machine: Str, chore: Str) -> List<Run> {
  @runs.all().under((machine, chore)).values()
}

pub fn State.starts_of(self, machine: Str, chore: Str) -> List<Int> {
  @runs.all().under((machine, chore)).keys().map(((_, _, start)) => start)
}

pub fn State.unissued_of(self, machine: Str, chore: Str) -> List<Unissued> {
  @unissued.all().under((machine, chore)).values()
}

// The issued runs that haven't ended, in the order of their starts.
pub fn State.live_runs(self, now: Time) -> List<(RunKey, Run)> {
  claim every (key, run) in result { identical(@runs.row(key), some(run)) and run.end() > now }
  claim every key: RunKey {
    if @runs.row(key) is some(run) and run.end() > now {
      any found in result { found.0 == key }
    }
  }

  claim every resource: Text, time: Int {
    if time >= now {
      @dated_load(resource, time) <= load_of(result, resource, time)
    }
  }

  var live = @runs.all_by(it => it.start).after(now - day_minutes).to_list()
  live.retain(((_, run)) => run.end() > now)
  prove every row in @runs.entries() {
    row.1.end() <= now or any found in live { found.0 == row.0 and identical(found.1, row.1) }
  }

  prove every resource: Text, time: Int {
    if time >= now { @dated_load(resource, time) <= load_of(live, resource, time) }
  } by {
    no_load_is_missed(@runs.entries(), live, now, resource, time)
  }

  live
}

// What all the saved runs take of a resource in one minute, withdrawn or not.
pub spec fn State.dated_load(self, resource: Text, time: Int) -> Int {
  load_of(@runs.entries(), resource, time)
}

pub spec fn load_of(rows: [(RunKey, Run)], resource: Text, time: Int) -> Int {
  rows.sum(row => row.1.takes(resource, time))
}

spec fn has_all_live(found: [(RunKey, Run)], rows: [(RunKey, Run)], now: Int) -> Bool {
  (every i in 0..rows.size {
    every j in 0..i { rows[i].0 != rows[j].0 }
  })
    and every row in rows {
      row.1.end() <= now or any other in found { other.0 == row.0 and identical(other.1, row.1) }
    }
}

proof fn no_load_is_missed(
  rows: [(RunKey, Run)],
  found: [(RunKey, Run)],
  now: Int,
  resource: Text,
  time: Int,
) {
  claim if time >= now and has_all_live(found, rows, now) {
    load_of(rows, resource, time) <= load_of(found, resource, time)
  }

  last = rows.last() else return
  rest = rows[..rows.size - 1]
  match found.find_where(other => other.0 == last.0 and identical(other.1, last.1)) {
    some(at) => {
      no_load_is_missed(rest, found.without(at), now, resource, time)

      // Taking that row out of `found` takes just its load from the sum.
      sum_without(found, at, row => row.1.takes(resource, time))
    }
    none => no_load_is_missed(rest, found, now, resource, time)
  }
}

pub fn State.add_run(edit self, key: RunKey, run: Run) {
  claim identical(self, State { ..old self, runs: @runs })
  claim @runs.differs_only_at(old @runs, key)
    and identical(@runs.row(key), some(run))
    and (old @runs).row(key) is none
  claim every resource: Text, time: Int {
    @dated_load(resource, time) == (old self).dated_load(resource, time) + run.takes(resource, time)
  }

  @runs.insert(key, run)
}

// This removes more than a check-in or a report can add, so the tables don't grow.
pub fn State.forget_old_runs(edit self, now: Time) {
  claim every resource: Text, time: Int {
    @dated_load(resource, time) <= (old self).dated_load(resource, time)
  }

  old_runs = @runs.all_by(it => it.start).before(now - remembered_minutes).limit(500)
  for key in old_runs.keys() { @runs.remove(key) }
  old_unissued = @unissued.all_by(it => it.last).before(now - remembered_minutes).limit(500)
  for key in old_unissued.keys() { @unissued.remove(key) }
}
