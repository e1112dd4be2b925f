// A plain model of what the server has been told and what it has answered, and the random actions
// that main.tests plays. It uses none of the server's own code. Times are minutes since 1970.
import json
import random
import server/scenarios { Reply, checkpoint, kill, move_clock, start }
import ./scenes { admin, operator, put_machine, put_resource, rename_machine, timetable_of }

pub const day = 1_440
pub const week = 7 * day
pub const first_monday = 4 * day
const names: List<Text> = ["mon", "tue", "wed", "thu", "fri", "sat", "sun"]

pub fn day_name(time: Int) -> Text { names[(time - first_monday).floor_mod(week) / day] }

// A `simple` fleet has one chore, of which the storage can bear one at a time, and a `varied` one
// has more of everything. A `restless` one has one machine, whose hours keep changing. In a
// `crowded` one, many runs overlap, and the limits keep changing.
pub type Kind = simple | varied | restless | crowded

// `opens` is a minute of the day.
pub data Chore {
  opens: Int,
  open_for: Int,
  estimate: Int,
  strains: Map<Text, Int>,
  days: List<Text> = names,
  is_weekly: Bool = false,
}

// A chore was declared with hours that open at this minute, or with none it was removed.
pub data Declaration { at_ms: Int, chore: Text, opens: Int? }

// `opens` is that of the chore's hours when the server first told of the run, or was told of it.
pub data Run {
  machine: Text,
  chore: Text,
  start: Int,
  minutes: Int,
  opens: Int,
  strains: Map<Text, Int>,
}

pub fn Run.end(self) -> Int { @start + @minutes }

pub fn Run.is_sibling(self, other: Run) -> Bool {
  @machine == other.machine and @chore == other.chore
}

pub fn Run.is_same(self, other: Run) -> Bool { @is_sibling(other) and @start == other.start }

pub data World {
  kind: Kind,
  rng: random.Rng,

  // Without this, every chore stays daily on all seven days.
  uses_week: Bool,
  fleet: List<Text> = [],
  limits: Map<Text, Int> = Map(),
  chores: Map<Text, Chore> = Map(),
  declarations: List<Declaration> = [],

  // For each machine and chore that's assigned, the minutes of each reported run, by its start.
  assigned: Map<(Text, Text), Map<Int, Int>> = Map(),

  // Every run that an agent was once told of, and so may carry out.
  told: List<Run> = [],

  // The reported runs that were never issued. Each is here again with the hours when it began.
  unissued: List<Run> = [],

  // The runs in timetables at the last look, and those that were in one until they began.
  listed: List<Run> = [],
  begun: List<Run> = [],

  // The names that were last given out by a rename, and so may also be a removed machine's.
  lent: Set<Text> = Set(),
}

pub fn now() -> Int { checkpoint().at / 60_000 }

fn clock(minute: Int) -> Text {
  "{(minute / 60 % 24).zero_pad(2)}:{(minute % 60).zero_pad(2)}"
}

pub fn World.chore(self, name: Str) -> Chore { @chores.get(name) else panic("no such chore") }

pub fn World.run(self, machine: Text, chore: Text, at: Int, minutes: Int) -> Run {
  Chore { opens, strains, .. } = @chore(chore)
  Run { machine, chore, start: at, minutes, opens, strains }
}

pub fn minute_at(reply: Reply, path: Str) -> Int {
  moment = json.decode<Moment>(reply.json_at(path)) catch _ { panic("bad time") }
  moment.seconds() / 60
}

pub fn World.runs_in(self, machine: Text, timetable: Reply) -> List<Run> {
  List.filled_by(timetable.int_at("runs.size"), i => {
    at = minute_at(timetable, "runs.{i}.starts_at")
    @run(machine, timetable.text_at("runs.{i}.chore"), at, timetable.int_at("runs.{i}.minutes"))
  })
}

fn World.set_limit(edit self, resource: Text, limit: Int) {
  @limits[resource] = limit
  expect put_resource(resource, limit).status() < 300
}

fn World.declare(edit self, name: Text, chore: Chore) {
  @chores[name] = chore
  hours = "{clock(chore.opens)}-{clock(chore.opens + chore.open_for)}"
  body = json.object()
    .put("hours", hours)
    .put("minutes", chore.estimate)
    .put("strains", chore.strains)
    .put("days", chore.days)
    .put("every", if chore.is_weekly { "week" } else { "day" })
  expect admin().put("/chores/{name}", body.finish()).status() < 300
  @declarations.push(Declaration { at_ms: checkpoint().at, chore: name, opens: chore.opens })
}

fn World.assign(edit self, machine: Text, chores: List<Text>) {
  @assigned.retain((key, _) => key.0 != machine or chores.has(key.1))
  for chore in chores { _ = @assigned.get_or_insert((machine, chore), Map()) }
  expect put_machine(machine, chores).status() < 300
}

pub fn World.set_up(edit self) {
  @fleet = if @kind is :restless { ["a"] } else { ["a", "b", "c", "d"] }
  @set_limit("san", if @kind is :simple { 1 } else { 3 })
  scan = Chore {
    opens: 22 * 60,
    open_for: if @kind is :crowded { 2 * 60 } else { 6 * 60 },
    estimate: 90,
    strains: Map.of_pairs([("san", 1)]),
  }

  @declare("scan", scan)
  if @kind is :varied | :crowded {
    @set_limit("net", 2)
    @declare("sync", Chore {
      ..scan,
      estimate: 45,
      strains: Map.of_pairs([("san", 2), ("net", 1)]),
    })
  }

  for machine in copy @fleet { @assign(machine, @chores.keys()) }
}

fn World.pick<T: Copy>(edit self, choices: [T]) -> T { choices[@rng.below(choices.size)] }

pub fn World.any_machine(edit self) -> Text { @fleet[@rng.below(@fleet.size)] }

// Today's and tomorrow's runs are the ones that are issued, so those days come up most.
fn World.any_days(edit self) -> List<Text> {
  if @rng.below(4) == 0 { return names }
  [day_name(now() + day * @rng.below(2))] + names.filter(_ => @rng.below(4) == 0)
}

// Changes one declaration.
pub fn World.administer(edit self) {
  (machine, name) = (@any_machine(), @pick(@chores.keys()))
  var chore = @chore(name)
  if @kind is :crowded and @rng.below(3) > 0 {
    return @set_limit("san", @pick([0, 2, 3, 5, 8, 12, 12]))
  }

  if @uses_week and @rng.below(2) == 0 {
    if @rng.below(3) > 0 { chore.is_weekly = @rng.below(3) > 0 }
    if @rng.below(3) > 0 { chore.days = @any_days() }
    if @rng.below(4) > 0 { return @declare(name, chore) }
  }

  if @kind is :restless and @rng.below(4) > 0 {
    chore.opens = (now() + 30 * (@rng.below(16) - 6)) % day
    chore.open_for = @pick([chore.estimate, 8 * 60, day])
    return @declare(name, chore)
  }

  match @rng.below(8) {
    0 | 1 => @set_limit(@pick(@limits.keys()), @rng.below(3 * @chores.size))
    2 | 3 => {
      chore.opens = @pick([(20 + @rng.below(7)) * 60, now() + 1 + @rng.below(20)]) % day
      chore.open_for = @pick([3, 6, 8, 24]) * 60
      @declare(name, chore)
    }
    4 => {
      for resource in @limits.keys() { chore.strains[resource] = @rng.below(2 + @chores.size) }
      chore.strains.retain((_, amount) => amount > 0)
      @declare(name, chore)
    }
    5 => @assign(machine, @chores.keys().filter(_ => @rng.below(4) > 0))
    6 => {
      expect admin().delete("/machines/{machine}").status() == 204
      @assigned.retain((key, _) => key.0 != machine)
      @assign(machine, @chores.keys())
    }
    else => {
      expect admin().delete("/chores/{name}").status() == 204
      @declarations.push(Declaration { at_ms: checkpoint().at, chore: name, opens: none })
      @assigned.retain((key, _) => key.1 != name)
      @declare(name, Chore { ..chore, estimate: @pick([30, 90, 200]) })
      for each_machine in copy @fleet { @assign(each_machine, @chores.keys()) }
    }
  }
}

const machine_names: List<Text> = ["0", "a", "a1", "b", "c", "d", "z"]

fn World.relabel(edit self, from: Text, to: Text) {
  for edit name in @fleet {
    if name == from { name = to }
  }

  @assigned = Map.of(@assigned.entry_list(), entry => {
    ((if entry.key.0 == from { to } else { entry.key.0 }, entry.key.1), entry.value)
  })

  relabel_runs(edit @told, from, to)
  relabel_runs(edit @unissued, from, to)
  relabel_runs(edit @listed, from, to)
  relabel_runs(edit @begun, from, to)
}

fn relabel_runs(edit runs: List<Run>, from: Text, to: Text) {
  for edit run in runs {
    if run.machine == from { run.machine = to }
  }
}

// Each machine's timetable, without its name.
fn World.timetables(self) -> List<Text> {
  @fleet.map(machine => {
    timetable = timetable_of(machine)
    timetable.json_at("daily") + timetable.json_at("runs")
  })
}

// The model keeps one removed machine for each name. renaming.tests has several.
pub fn World.rename(edit self) {
  from = @any_machine()
  to = @pick(machine_names.filter(name => @fleet.has(name) or not @lent.has(name)))
  before = @timetables()
  expect rename_machine(from, to).status() == if to != from and @fleet.has(to) { 409 } else { 200 }
  if not @fleet.has(to) {
    @relabel(to, "the removed {to}")
    @relabel(from, to)
    @relabel("the removed {from}", from)
    @lent.add(to)
    _ = @lent.swap_remove(from)
  }

  expect @timetables() == before
}

// Removes a machine and declares one under any free name, so that names are left with old runs.
pub fn World.replace_machine(edit self) {
  machine = @any_machine()
  expect admin().delete("/machines/{machine}").status() == 204
  @assigned.retain((key, _) => key.0 != machine)
  @fleet.retain(name => name != machine)
  name = @pick(machine_names.filter(free => not @fleet.has(free)))
  @fleet.push(name)
  @assign(name, @chores.keys())
}

fn report_body(started: Int, minutes: Int) -> Text {
  started_at = Moment.from_seconds(started * 60)
  json.object().put("started_at", "{started_at}").put("seconds", minutes * 60).finish()
}

// Reports a run that ends more than five minutes from now. The model learns nothing from it.
pub fn World.report_unended(edit self) {
  path = "/machines/{@any_machine()}/chores/{@pick(@chores.keys())}/reports"
  (started, ended) = (now() + 6 - @rng.below(@pick([3, 3_000])), now() + @pick([6, 200, 600_000]))
  refused = admin().post(path, report_body(started, ended - started))
  expect refused.status() == 400 and refused.text_at("error") == "future_run"
  expect refused.text_at("field") == if started > now() + 5 { "started_at" } else { "seconds" }
}

// Reports a run that ends at most five minutes from now, or forgets a chore's reports.
pub fn World.report(edit self) {
  (machine, chore) = (@any_machine(), @pick(@chores.keys()))
  path = "/machines/{machine}/chores/{chore}/reports"
  (is_long, forgets) = (@rng.below(5) == 0, @rng.below(6) == 0)
  drawn = if is_long { @pick([0, 1, 240]) + @chore(chore).open_for } else { 1 + @rng.below(200) }
  issued = @told.filter(run => run.machine == machine and run.chore == chore).map(run => run.start)
  started = match (@rng.below(4), issued.last_where(at => at < now() - 70)) {
    (0, some(at)) => at + @pick([0, 1, 60, 61])
    (1, _) => now() - @rng.below(200)
    else => now() - @rng.below(if @uses_week { @pick([3_000, 12 * day]) } else { 3_000 })
  }

  minutes = min(drawn, now() + 5 - started)
  status = if forgets {
    admin().delete(path).status()
  } else {
    admin().post(path, report_body(started, minutes)).status()
  }

  edit reports = @assigned.get((machine, chore)) else {
    expect status == 404
    return
  }

  expect status == if forgets { 204 } else { 200 }
  if forgets { return reports.clear() }
  reports[started] = minutes
  if not issued.any(at => at <= started <= at + 60) {
    @add_unissued(@run(machine, chore, started, 0))
  }
}

fn World.add_unissued(edit self, run: Run) {
  @unissued.push(run)
  then =
    @declarations.last_where(made => made.chore == run.chore and made.at_ms <= run.start * 60_000)
  if then?.opens is some(opens) { @unissued.push(Run { ..run, opens }) }
}

pub fn World.pass_time(edit self) {
  match @rng.below(12) {
    0 => {
      kill()
      start([])
    }
    // What happens while runs are under way is easy to get wrong, and would seldom come by chance.
    1..=6 if @listed.min_by(run => run.start) is some(next) => {
      move_clock(1m * (next.start + @rng.below(next.minutes) - now()))
    }
    7..=9 if @uses_week => move_clock(1m * @rng.below(4 * day))
    else => move_clock(1m * @rng.below(500))
  }
}
