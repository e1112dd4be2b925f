// Plays generated days of edits, reports and check-ins against the whole server, and looks for the
// harms in NOTES.md in what it answers. This uses none of the server's own code to judge them.
import random
import time
import server/scenarios { Reply, move_clock }
import ./scenes { check_in, operator, timetable_of, with_server }
import ./world { Kind, Run, World, day, day_name, first_monday, minute_at, now, week }

with scenarios

// The most of a resource that these runs take in any one minute from `from` up to `to`.
fn peak(runs: [Run], resource: Str, from: Int, to: Int) -> Int {
  during = runs.filter(run => run.start < to and from < run.end())
  rises = during.map(run => max(run.start, from))
  rises
      .map(at => during.sum(run => if run.start <= at < run.end() {
        run.strains.get(resource) else 0
      } else {
        0
      }))
      .max()
    else 0
}

// Whether `run` would take this resource past its limit, on top of the others.
fn World.is_short(self, run: Run, others: [Run], resource: Str) -> Bool {
  amount = run.strains.get(resource) else return false
  peak(others, resource, run.start, run.end()) + amount > (@limits.get(resource) else 0)
}

fn World.fits(self, run: Run, runs: [Run]) -> Bool {
  others = runs.filter(other => not other.is_same(run))
  not @limits.any((resource, _) => @is_short(run, others, resource))
}

// Its first and last minutes have to be in hours that opened on one of its days.
fn World.is_inside_hours(self, run: Run) -> Bool {
  chore = @chore(run.chore)
  (chore.open_for == day
      or (run.start - chore.opens).floor_mod(day) + run.minutes <= chore.open_for)
    and [run.start, run.end() - 1].all(at => chore.days.has(day_name(at - chore.opens)))
}

fn World.share_cycle(self, a: Run, b: Run, opens: Int) -> Bool {
  (from, length) = (first_monday + opens, if @chore(a.chore).is_weekly { week } else { day })
  a.is_sibling(b) and (a.start - from).floor_div(length) == (b.start - from).floor_div(length)
}

fn World.learned_minutes(self, machine: Text, chore: Text) -> Int {
  reports = @assigned.get((machine, chore)) else panic("the machine doesn't have this chore")
  kept = reports
    .map((started, minutes) => (started, minutes))
    .sorted()
    .last_items(7)
    .map(report => report.1)
  fitting = kept.filter(minutes => minutes <= @chore(chore).open_for)
  recent = if kept.size < 5 and fitting.size == kept.size - 1 { fitting } else { kept }
  longest_first = recent.sorted().reversed()
  match recent.size {
    0..=2 => max(recent.max() else 0, @chore(chore).estimate)
    3 | 4 => longest_first[0]
    else => longest_first[1]
  }
}

// The line's runs that start from `from` up to `to`, of which there are none if it isn't placed.
fn World.planned_runs(
  self,
  machine: Text,
  timetable: Reply,
  line: Int,
  from: Int,
  to: Int,
) -> List<Run> {
  if timetable.text_at("daily.{line}.status") != "placed" { return [] }
  at = time.TimeOfDay.parse(timetable.text_at("daily.{line}.start")) else panic("bad start")
  first = from + (at.hour * 60 + at.minute - from).floor_mod(day)
  (chore, shown) = (timetable.text_at("daily.{line}.chore"), timetable.json_at("daily.{line}"))
  List
    .filled_by((to - first).ceil_div(day), days => first + days * day)
    .filter(start => not shown.contains(`"days"`) or shown.contains("\"{day_name(start)}\""))
    .map(start => @run(machine, chore, start, timetable.int_at("daily.{line}.minutes")))
}

// The run at this time of day in each of its chore's days, in the first week.
fn World.on_each_day(self, run: Run, time: Int) -> List<Run> {
  chore = @chore(run.chore)
  List
    .filled_by(7, days => first_monday + days * day)
    .filter(midnight => chore.days.has(day_name(midnight)))
    .map(midnight => Run {
      ..run,
      start: midnight + chore.opens + (time - chore.opens).floor_mod(day),
    })
}

fn World.check_blocked(self, run: Run, blamed: Str, plan: [Run]) {
  chore = @chore(run.chore)

  // If any start is free, then so is the opening or the end of another run.
  for time in Set.of([chore.opens] + plan.map(other => other.end().floor_mod(day))) {
    are_free = @on_each_day(run, time).map(tried => @is_inside_hours(tried) and @fits(tried, plan))
    expect if chore.is_weekly { not are_free.has(true) } else { are_free.has(false) }
  }

  whole_days = @on_each_day(Run { ..run, minutes: chore.open_for }, chore.opens)
  expect whole_days.any(whole => @is_short(whole, plan, blamed))
}

fn World.check_plan(self, timetables: [(Text, Reply)]) {
  var plan = List<Run>(), blocked = List<(Run, Text)>(), unplaced = 0
  for (machine, timetable) in timetables {
    expect timetable.int_at("daily.size") == @assigned.count((key, _) => key.0 == machine)
    for line in 0..timetable.int_at("daily.size") {
      chore = timetable.text_at("daily.{line}.chore")
      minutes = timetable.int_at("daily.{line}.minutes")
      expect minutes == @learned_minutes(machine, chore)
      is_too_long = timetable.text_at("daily.{line}.status") == "too_long"
      expect is_too_long == (minutes > @chore(chore).open_for)
      if timetable.text_at("daily.{line}.status") == "placed" {
        plan.append(
          @planned_runs(machine, timetable, line, first_monday - day, first_monday + 9 * day)
        )
        times = if @chore(chore).is_weekly { 1 } else { Set.of(@chore(chore).days).size }
        expect @planned_runs(machine, timetable, line, 0, week).size == times
        continue
      }

      unplaced += 1
      if not is_too_long {
        at_opening = @run(machine, chore, @chore(chore).opens, minutes)
        blocked.push((at_opening, timetable.text_at("daily.{line}.blocked_by")))
      }
    }
  }

  expect plan.all(run => @is_inside_hours(run))
  expect operator().get("/unplaced").int_at("unplaced.size") == unplaced
  shown = operator().get("/resources")
  for i, resource in @limits.keys().sorted() {
    highest = peak(plan, resource, first_monday, first_monday + week)
    expect shown.int_at("resources.{i}.peak") == highest <= (@limits.get(resource) else 0)
  }

  for (run, blamed) in blocked { @check_blocked(run, blamed, plan) }
}

// Whether a run that was never issued is in this one's cycle, by today's hours or those of either.
fn World.has_run_unissued(self, run: Run) -> Bool {
  as_told = @told.first_where(known => known.is_same(run)) else panic("the run was never told of")
  @unissued.any(
    reported => [run.opens, as_told.opens, reported.opens].any(
      opens => @share_cycle(run, reported, opens)
    )
  )
}

// Whether a run that an agent was told of may be in its timetable, if there's room.
fn World.is_allowed(self, as_told: Run) -> Bool {
  run = Run { ..as_told, opens: @chore(as_told.chore).opens }
  is_second = @told.any(known => {
    known.start < run.start
      and [run.opens, known.opens, as_told.opens].any(opens => @share_cycle(run, known, opens))
  })

  @assigned.has((run.machine, run.chore))
    and @is_inside_hours(run)
    and not is_second
    and not @has_run_unissued(run)
}

fn World.check_runs(edit self, timetables: [(Text, Reply)], may_withdraw: Bool) {
  listed = timetables.flat_map(((machine, timetable)) => @runs_in(machine, timetable))
  at = now()
  for run in copy @listed {
    if run.start <= at {
      @begun.push(run)
    } else if not may_withdraw {
      expect listed.has(run) or @has_run_unissued(run)
    }
  }

  for edit run in @told {
    if run.start > at {
      run.strains = @chores.get(run.chore)?.strains else panic("no such chore")
    }
  }

  // Runs that only limits or strains rule out don't hold room against each other.
  allowed = @told.filter(run => run.start > at and @is_allowed(run))
  holding = listed + @told.filter(run => not allowed.has(run))
  for run in listed {
    expect allowed.any(known => known.is_same(run) and known.minutes == run.minutes)
    expect @fits(run, listed + @begun)
    expect @listed.any(known => known.is_same(run)) or @fits(run, holding)
  }

  for run in allowed {
    expect listed.any(known => known.is_same(run)) or not @fits(run, holding)
  }

  @listed = listed
}

fn World.check(edit self, may_withdraw: Bool) {
  timetables = @fleet.map(machine => (machine, timetable_of(machine)))
  @check_plan(timetables)
  @check_runs(timetables, may_withdraw)
}

fn World.is_cycle_used(self, run: Run) -> Bool {
  @told.any(known => known.is_sibling(run) and known.start < run.end() and run.start < known.end())
    or (@told + @unissued).any(
      known => @share_cycle(run, known, run.opens) or @share_cycle(run, known, known.opens)
    )
}

fn World.check_in(edit self, machine: Text, hours: Int) -> Reply {
  timetable = check_in(machine, hours)
  at = now()

  // These hold even if no agent ever hears that a run was withdrawn.
  for run in @runs_in(machine, timetable) {
    if @told.any(known => known.is_same(run)) { continue }
    expect @fits(run, @told) and not @is_cycle_used(run)
    @told.push(run)
  }

  // A run that's due is missing only if its cycle is used, or it's held back for a true reason.
  for line in 0..timetable.int_at("daily.size") {
    [due] = @planned_runs(machine, timetable, line, at + 1, at + 1 + hours * 60) else continue
    if @is_cycle_used(due) { continue }
    expect any i in 0..timetable.int_at("held_back.size") {
      timetable.text_at("held_back.{i}.chore") == due.chore
        and minute_at(timetable, "held_back.{i}.starts_at") == due.start
        and @is_short(due, @told, timetable.text_at("held_back.{i}.blocked_by"))
    }
  }

  timetable
}

fn World.act(edit self) {
  action = @rng.below(15)
  match action {
    0..=3 => @administer()
    4..=6 => @report()
    7..=9 => @pass_time()
    10 => for machine in copy @fleet { _ = @check_in(machine, 2) }
    11 => @report_unended()
    else => _ = @check_in(@any_machine(), 1 + @rng.below(24))
  }

  @check(may_withdraw: action <= 3)
  if @kind is :restless | :crowded {
    _ = @check_in(@any_machine(), 24)
    @check(may_withdraw: false)
  }
}

fn World.change_names(edit self) {
  is_replaced = @rng.below(4) == 0
  if is_replaced { @replace_machine() } else { @rename() }
  @check(may_withdraw: is_replaced)
}

// Refusing every run would pass those checks, so once things are quiet, every placed chore has to
// run as planned.
fn World.check_settles(edit self) {
  move_clock(if @uses_week { 24h * 9 } else { 72h })
  for _ in 0..if @uses_week { 8 } else { 2 } {
    for machine in copy @fleet {
      timetable = @check_in(machine, 24)
      planned = List.filled_by(timetable.int_at("daily.size"), line => {
        @planned_runs(machine, timetable, line, now() + 1, now() + 1 + day).size
      })

      expect timetable.int_at("runs.size") == planned.sum()
    }

    move_clock(24h)
  }
}

fn play(kind: Kind, seed: Int, uses_week: Bool, renames: Bool = false) {
  var world = World { kind, rng: random.new(seed), uses_week }
  with_server(() => {
    world.set_up()
    for _ in 0..80 {
      world.act()
      if renames and world.rng.below(2) == 0 { world.change_names() }
    }

    world.check_settles()
  })
}

test "no history overloads a resource, repeats a chore or hides one" {
  set_time_limit(300s)
  play(each(Kind.all), each(0..20), uses_week: false)
}

test "no history with weekly chores or chosen days overloads a resource, repeats or hides a chore" {
  set_time_limit(300s)
  play(each(Kind.all), each(0..20), uses_week: true)
}

test "no history of renamed and replaced machines overloads a resource, repeats or hides a chore" {
  set_time_limit(300s)
  play(each(Kind.all), each(0..10), uses_week: each(false, true), renames: true)
}
