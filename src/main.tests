// Plays generated days of edits, reports and check-ins against the whole server, and looks for the
// harms in NOTES.md in what it answers. This uses none of the server's own code to judge them.
import json
import random
import time
import server/scenarios { Reply, checkpoint, kill, move_clock, start }
import ./scenes {
  admin, check_in, operator, put_chore, put_machine, put_resource, report, with_server,
}

with scenarios

const fleet: List<Text> = ["a", "b", "c", "d"]

// A run that an agent was once told of, and so may carry out. Times are minutes since 1970, and
// `opens` is the minute of the day at which the chore's hours opened when it was first told.
data Told { machine: Text, start: Int, minutes: Int, opens: Int }

type World {
  rng: random.Rng,
  limit: Int = 1,
  highest_limit: Int = 1,
  opens: Int = 22 * 60,
  open_for: Int = 6 * 60,
  told: List<Told> = [],
}

fn now() -> Int { checkpoint().at / 60_000 }

fn clock(minute: Int) -> Text {
  "{(minute / 60 % 24).zero_pad(2)}:{(minute % 60).zero_pad(2)}"
}

fn World.declare_scan(self) {
  hours = "{clock(@opens)}-{clock(@opens + @open_for)}"
  expect put_chore("scan", hours, 90, [("san", 1)]).status() < 300
}

fn World.listed(self, machine: Text, timetable: Reply) -> List<Told> {
  List.filled_by(timetable.int_at("runs.size"), i => {
    starts_at = json.decode<Moment>(timetable.json_at("runs.{i}.starts_at")) catch _ {
      panic("bad time")
    }

    Told {
      machine,
      start: starts_at.seconds() / 60,
      minutes: timetable.int_at("runs.{i}.minutes"),
      opens: @opens,
    }
  })
}

fn World.check_in(edit self, machine: Text, hours: Int) {
  for run in @listed(machine, check_in(machine, hours)) {
    if not @told.any(known => known.machine == machine and known.start == run.start) {
      @told.push(run)
    }
  }
}

fn World.act(edit self) {
  machine = fleet[@rng.below(fleet.size)]
  match @rng.below(14) {
    0 => {
      @limit = @rng.below(3)
      @highest_limit = max(@highest_limit, @limit)
      expect put_resource("san", @limit).status() == 200
    }
    1 => {
      @opens = (20 + @rng.below(7)) % 24 * 60
      @open_for = [3, 6, 8, 24][@rng.below(4)] * 60
      @declare_scan()
    }
    2 => {
      expect admin().delete("/machines/{machine}").status() == 204
      expect put_machine(machine, ["scan"]).status() == 201
    }
    3 | 4 | 5 => {
      started_at = Moment.from_seconds((now() - @rng.below(3_000)) * 60)
      expect report(admin(), machine, "{started_at}", 1 + @rng.below(200)).status() == 200
    }
    6 | 7 | 8 => move_clock(1m * @rng.below(500))
    9 => if @rng.below(4) == 0 {
      kill()
      start([])
    }
    else => @check_in(machine, 1 + @rng.below(24))
  }
}

// Every run takes one unit, so the peak is at some run's start.
fn peak(told: [Told]) -> Int {
  told.map(run => told.count(other => other.start <= run.start < other.start + other.minutes)).max()
    else 0
}

fn World.is_inside_hours(self, run: Told) -> Bool {
  @open_for == 1_440 or (run.start - @opens).floor_mod(1_440) + run.minutes <= @open_for
}

fn World.check(self) {
  var upcoming = List<Told>(), two_days = List<Told>(), unplaced = 0
  for machine in fleet {
    timetable = operator().get("/machines/{machine}/timetable")
    upcoming.append(@listed(machine, timetable))
    minutes = timetable.int_at("daily.0.minutes")
    match timetable.text_at("daily.0.status") {
      "placed" => {
        time_of_day =
          time.TimeOfDay.parse(timetable.text_at("daily.0.start")) else panic("bad start")
        minute = time_of_day.hour * 60 + time_of_day.minute
        for day in 0..2 {
          two_days.push(Told { machine, start: day * 1_440 + minute, minutes, opens: @opens })
        }
      }
      "blocked" => {
        expect timetable.text_at("daily.0.blocked_by") == "san"
        unplaced += 1
      }
      else => {
        expect minutes > @open_for
        unplaced += 1
      }
    }
  }

  expect operator().get("/unplaced").int_at("unplaced.size") == unplaced
  expect operator().get("/resources").int_at("resources.0.peak") == peak(two_days)
  expect peak(two_days) <= @limit and peak(upcoming) <= @limit
  expect (two_days + upcoming).all(run => @is_inside_hours(run))

  // These hold even if no agent ever hears that a run was withdrawn.
  expect peak(@told) <= @highest_limit
  for run in @told {
    cycle = (run.start - run.opens).floor_div(1_440)
    expect @told.count(
      other => other.machine == run.machine and (other.start - run.opens).floor_div(1_440) == cycle
    ) == 1
  }
}

// Refusing every run would pass those checks, so once things are quiet, every placed chore has to
// run.
fn World.check_settles(edit self) {
  move_clock(72h)
  for _ in 0..2 {
    for machine in fleet {
      timetable = check_in(machine)
      is_placed = timetable.text_at("daily.0.status") == "placed"
      expect timetable.int_at("runs.size") == if is_placed { 1 } else { 0 }
    }

    move_clock(24h)
  }
}

test "no history overloads the storage, repeats a chore or hides one" {
  set_time_limit(120s)
  var world = World { rng: random.new(each(0..20)) }
  with_server(() => {
    _ = put_resource("san", world.limit)
    world.declare_scan()
    for machine in fleet { _ = put_machine(machine, ["scan"]) }
    for _ in 0..80 {
      world.act()
      world.check()
    }

    world.check_settles()
  })
}
