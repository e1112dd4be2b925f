// Plays generated days of edits, reports and check-ins against the whole server, and looks for the
// harms in NOTES.md in what it answers. This uses none of the server's own code to judge them.
import random
import time
import server/scenarios { Reply, move_clock }
import ./scenes { check_in, operator, with_server }
import ./world { Kind, Run, World, day, minute_at, now }

with scenarios

// The most of a resource that these runs take in any one minute from `from` up to `to`.
fn peak(runs: [Run], resource: Str, from: Int, to: Int) -> Int {
  rises = runs.map(run => max(run.start, from)).filter(at => at < to)
  rises
      .map(at => runs.sum(run => if run.start <= at < run.end() {
        run.strains.get(resource) else 0
      } else {
        0
      }))
      .max()
    else 0
}

// Whether `run` would take this resource past its limit, on top of the others.
fn World.is_short(self, run: Run, others: [Run], resource: Str) -> Bool {
  amount = run.strains.get(resource) else return false
  peak(others, resource, run.start, run.end()) + amount > (@limits.get(resource) else 0)
}

fn World.fits(self, run: Run, runs: [Run]) -> Bool {
  others = runs.filter(other => not other.is_same(run))
  not @limits.any((resource, _) => @is_short(run, others, resource))
}

fn World.is_inside_hours(self, run: Run) -> Bool {
  chore = @chore(run.chore)
  chore.open_for == day or (run.start - chore.opens).floor_mod(day) + run.minutes <= chore.open_for
}

fn share_cycle(a: Run, b: Run, opens: Int) -> Bool {
  a.is_sibling(b) and (a.start - opens).floor_div(day) == (b.start - opens).floor_div(day)
}

fn World.learned_minutes(self, machine: Text, chore: Text) -> Int {
  reports = @assigned.get((machine, chore)) else panic("the machine doesn't have this chore")
  kept = reports
    .map((started, minutes) => (started, minutes))
    .sorted()
    .last_items(7)
    .map(report => report.1)
  fitting = kept.filter(minutes => minutes <= @chore(chore).open_for)
  recent = if kept.size < 5 and fitting.size == kept.size - 1 { fitting } else { kept }
  longest_first = recent.sorted().reversed()
  match recent.size {
    0..=2 => max(recent.max() else 0, @chore(chore).estimate)
    3 | 4 => longest_first[0]
    else => longest_first[1]
  }
}

// The line's run on the day that begins at time 0, or none if it isn't placed.
fn World.planned_run(self, machine: Text, timetable: Reply, line: Int) -> Run? {
  if timetable.text_at("daily.{line}.status") != "placed" { return none }
  at = time.TimeOfDay.parse(timetable.text_at("daily.{line}.start")) else panic("bad start")
  chore = timetable.text_at("daily.{line}.chore")
  @run(machine, chore, at.hour * 60 + at.minute, timetable.int_at("daily.{line}.minutes"))
}

fn World.check_plan(self, timetables: [(Text, Reply)]) {
  var plan = List<Run>(), blocked = List<(Run, Text)>(), unplaced = 0
  for (machine, timetable) in timetables {
    expect timetable.int_at("daily.size") == @assigned.count((key, _) => key.0 == machine)
    for line in 0..timetable.int_at("daily.size") {
      chore = timetable.text_at("daily.{line}.chore")
      minutes = timetable.int_at("daily.{line}.minutes")
      expect minutes == @learned_minutes(machine, chore)
      is_too_long = timetable.text_at("daily.{line}.status") == "too_long"
      expect is_too_long == (minutes > @chore(chore).open_for)
      if @planned_run(machine, timetable, line) is some(run) {
        for days in -1..=1 { plan.push(Run { ..run, start: run.start + days * day }) }
        continue
      }

      unplaced += 1
      if not is_too_long {
        at_opening = @run(machine, chore, @chore(chore).opens, minutes)
        blocked.push((at_opening, timetable.text_at("daily.{line}.blocked_by")))
      }
    }
  }

  expect plan.all(run => @is_inside_hours(run))
  expect operator().get("/unplaced").int_at("unplaced.size") == unplaced
  shown = operator().get("/resources")
  for i, resource in @limits.keys().sorted() {
    expect shown.int_at("resources.{i}.peak") == peak(plan, resource, 0, day)
    expect peak(plan, resource, 0, day) <= (@limits.get(resource) else 0)
  }

  for (run, blamed) in blocked {
    // If any start is free, then so is the opening or the end of another run.
    tries = [run] + plan.map(other => Run { ..run, start: other.end().floor_mod(day) })
    expect not tries.any(other => @is_inside_hours(other) and @fits(other, plan))
    expect @is_short(Run { ..run, minutes: @chore(run.chore).open_for }, plan, blamed)
  }
}

// Whether a run that was never issued is in this one's cycle, by today's hours or those of either.
fn World.has_run_unissued(self, run: Run) -> Bool {
  as_told = @told.first_where(known => known.is_same(run)) else panic("the run was never told of")
  @unissued.any(
    reported => [run.opens, as_told.opens, reported.opens].any(
      opens => share_cycle(run, reported, opens)
    )
  )
}

fn World.check_runs(edit self, timetables: [(Text, Reply)], may_withdraw: Bool) {
  listed = timetables.flat_map(((machine, timetable)) => @runs_in(machine, timetable))
  at = now()
  for run in copy @listed {
    if run.start <= at {
      @begun.push(run)
    } else if not may_withdraw {
      expect listed.has(run) or @has_run_unissued(run)
    }
  }

  for edit run in @told {
    if run.start > at {
      run.strains = @chores.get(run.chore)?.strains else panic("no such chore")
    }
  }

  for run in listed {
    expect run.start > at and @assigned.has((run.machine, run.chore)) and @is_inside_hours(run)
    expect @told.any(known => known.is_same(run) and known.minutes == run.minutes)
    expect @fits(run, listed + @begun)

    // `run.opens` is that of today's hours.
    expect not @told.any(known => known.start < run.start and share_cycle(run, known, run.opens))
    expect not @has_run_unissued(run)
    expect @listed.any(known => known.is_same(run)) or @fits(run, @told)
  }

  @listed = listed
}

fn World.check(edit self, may_withdraw: Bool) {
  timetables = @fleet.map(machine => (machine, operator().get("/machines/{machine}/timetable")))
  @check_plan(timetables)
  @check_runs(timetables, may_withdraw)
}

fn World.is_cycle_used(self, run: Run) -> Bool {
  @told.any(known => known.is_sibling(run) and known.start < run.end() and run.start < known.end())
    or (@told + @unissued).any(
      known => share_cycle(run, known, run.opens) or share_cycle(run, known, known.opens)
    )
}

fn World.check_in(edit self, machine: Text, hours: Int) -> Reply {
  timetable = check_in(machine, hours)
  at = now()

  // These hold even if no agent ever hears that a run was withdrawn.
  for run in @runs_in(machine, timetable) {
    if @told.any(known => known.is_same(run)) { continue }
    expect @fits(run, @told) and not @is_cycle_used(run)
    @told.push(run)
  }

  // A run that's due is missing only if its cycle is used, or it's held back for a true reason.
  for line in 0..timetable.int_at("daily.size") {
    var due = @planned_run(machine, timetable, line) else continue
    due.start = at + 1 + (due.start - at - 1).floor_mod(day)
    if due.start > at + hours * 60 or @is_cycle_used(due) { continue }
    expect any i in 0..timetable.int_at("held_back.size") {
      timetable.text_at("held_back.{i}.chore") == due.chore
        and minute_at(timetable, "held_back.{i}.starts_at") == due.start
        and @is_short(due, @told, timetable.text_at("held_back.{i}.blocked_by"))
    }
  }

  timetable
}

fn World.act(edit self) {
  action = @rng.below(15)
  match action {
    0..=3 => @administer()
    4..=6 => @report()
    7..=9 => @pass_time()
    10 => for machine in copy @fleet { _ = @check_in(machine, 2) }
    11 => @report_unended()
    else => _ = @check_in(@any_machine(), 1 + @rng.below(24))
  }

  @check(may_withdraw: action <= 3)
  if @kind is :restless {
    _ = @check_in(@any_machine(), 24)
    @check(may_withdraw: false)
  }
}

// Refusing every run would pass those checks, so once things are quiet, every placed chore has to
// run.
fn World.check_settles(edit self) {
  move_clock(72h)
  for _ in 0..2 {
    for machine in copy @fleet {
      timetable = @check_in(machine, 24)
      placed = timetable.body.count(`"status":"placed"`)
      expect timetable.int_at("runs.size") == placed
    }

    move_clock(24h)
  }
}

test "no history overloads a resource, repeats a chore or hides one" {
  set_time_limit(300s)
  var world = World { kind: each(Kind.all), rng: random.new(each(0..20)) }
  with_server(() => {
    world.set_up()
    for _ in 0..80 { world.act() }
    world.check_settles()
  })
}
