import random
import server/scenarios { checkpoint, move_clock }
import ./scenes {
  operator, put_chore, put_machine, run_times, set_up_scans, timetable_of, with_server,
}

with scenarios

test "operators see each chore that couldn't be fitted, and why" {
  with_server(() => {
    set_up_scans("00:00-01:00", ["a", "b"])
    _ = put_chore("backup", "00:00-01:00", 90)
    _ = put_machine("c", ["backup"])
    reply = operator().get("/unplaced")
    expect reply.int_at("unplaced.size") == 2
    expect reply.json_at("unplaced.0")
      == `{"machine":"b","chore":"scan","status":"blocked","minutes":60,"blocked_by":"san"}`
    expect reply.json_at("unplaced.1")
      == `{"machine":"c","chore":"backup","status":"too_long","minutes":90}`
  })
}

// Moves the clock to this time on 1 March.
fn set_clock(time: Str) {
  moment = json.decode<Moment>("\"2027-03-01T{time}Z\"") catch _ { panic("bad time") }
  move_clock(moment - Moment.from_ms(checkpoint().at))
}

test "a check-in is the timetable, what's held back, and the time by which its runs were picked" {
  with_server(() => {
    set_up_scans("22:00-23:00", ["a"])
    set_clock("09:00:01")  // A scene is already a little past 09:00:00.
    daily = `"daily":[{"chore":"scan","status":"placed","minutes":60,"start":"22:00"}]`
    listed = `"runs":[{"chore":"scan","starts_at":"2027-03-01T22:00:00.000Z","minutes":60}]`
    timetable = `{"machine":"a",` + "{daily},{listed}"
    expect scenes.check_in("a").body
      == timetable + `,"held_back":[],"now":"2027-03-01T09:00:01.000Z"}`
    expect timetable_of("a").body == timetable + "}"

    for (time, left) in [("21:59:59", "01T22:00"), ("22:00:01", "")] {
      set_clock(time)
      reply = scenes.check_in("a", hours: 6)
      expect reply.text_at("now") == "2027-03-01T{time}.000Z" and run_times(reply) == left
    }
  })
}

// An agent that follows README.md. `made` has the `starts_at` of each run that it has started.
data Agent { list: List<Moment> = [], made: List<Moment> = [] }

fn Agent.start_due(edit self, by: Moment) {
  for starts_at in @list {
    if starts_at <= by { @made.push_unique(starts_at) }
  }
}

// Returns the runs that it's told of.
fn Agent.check_in(edit self, hours: Int) -> List<Moment> {
  reply = scenes.check_in("a", hours)
  @start_due(json.decode<Moment>(reply.json_at("now")))
  @list = List.filled_by(reply.int_at("runs.size"), i => {
    json.decode<Moment>(reply.json_at("runs.{i}.starts_at"))
  })

  @list
}

test "an agent makes every run that it's told of, however wrong its clock and whenever it checks in" {
  (error, hours) = (each(-10m, -2s, -1ms, 0s, 2s, 10m), each(1, 24))
  var rng = random.new(each(0..5)), agent = Agent {}, told = List<Moment>()
  with_server(() => {
    set_up_scans("22:00-23:00", ["a"])
    for time in [
      "21:30:00", "21:59:58", "21:59:59.999", "22:00:00", "22:00:01", "22:01:00", "22:30:00",
    ] {
      set_clock(time)
      agent.start_due(Moment.from_ms(checkpoint().at) + error)
      if told.is_empty() or rng.below(3) == 0 { told.append(agent.check_in(hours)) }
    }

    expect agent.made == told[..1]
    expect told.all(starts_at => agent.made.has(starts_at) or agent.list.has(starts_at))
  })
}
