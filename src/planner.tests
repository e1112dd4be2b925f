import ./day { Hours, Minute }
import ./week { Day, Days, Schedule, day_names, every_day }

fn wish(
  hours: Str,
  minutes: Int,
  strains: [(Text, Int)] = [("san", 1)],
  held: Minute? = none,
) -> Wish {
  task = Task {
    schedule: Schedule { hours: Hours.read(hours) else panic("bad hours") },
    minutes,
    strains: Map.of_pairs(strains.map(((name, amount)) => (name, load.Amount(amount)))),
  }

  Wish { task, held: held.map(minute => Start { minute }) }
}

fn limits(san: load.Limit) -> Limits { Map.of_pairs([("san", san), ("uplink", load.Limit(1))]) }

// Each task's start, with its day if it's weekly, or else the resource that blocked it.
fn starts(wishes: [Wish], san: load.Limit = 1) -> Text {
  board = plan(wishes, limits(san))
  outcomes = board.entries.map(entry => match entry.start {
    some(start) => (start.day.map(on => "{day_names[on]}@") else "") + day.clock_text(start.minute)
    none => search.main_blocker(board.load, entry.task) else "nothing"
  })

  outcomes.join(" ")
}

test "tasks are spread out even when the limit would let them all start together" {
  expect starts(List.filled(4, wish("23:00-02:00", 60)), san: 10) == "23:00 00:00 01:00 23:00"
}

test "the task with the tighter hours is placed first" {
  expect starts([wish("00:00-04:00", 60), wish("00:00-01:00", 60)]) == "01:00 00:00"
}

test "a newcomer goes around the starts that are held" {
  expect starts([wish("00:00-04:00", 60), wish("00:00-04:00", 60, held: 30)]) == "01:30 00:30"
}

test "a task that outgrows its place moves as little as it can, and its neighbor stays" {
  grown = Wish { ..wish("00:00-04:00", 70, held: 60), change: :new_needs }
  expect starts([grown, wish("00:00-04:00", 60, held: 120)]) == "00:50 02:00"
}

test "a task that has to move is placed before one that was waiting" {
  moving = wish("00:00-01:00", 30, held: 300)
  expect starts([wish("00:00-01:00", 60), moving]) == "san 00:30"
}

test "the resource that's full is blamed, and not the one with room" {
  both = wish("23:30-00:30", 60, [("san", 1), ("uplink", 1)])
  expect starts([both, both], san: 5) == "23:30 uplink"
}

test "a task that needs more than the limit is blocked on an empty day" {
  expect starts([wish("00:00-00:00", 5, [("san", 3)])], san: each(0, 2)) == "san"
}

test "a task with wide hours steps aside for one with narrow hours, and no other moves" {
  wide = List.filled_by(3, i => wish("00:00-04:00", 60, held: i * 60))
  expect starts(wide + [wish("00:00-01:00", 60)]) == "03:00 01:00 02:00 00:00"
}

test "small gaps are joined up, by moving only as many tasks as it takes" {
  gappy = List.filled_by(6, i => wish("00:00-03:00", 20, held: i * 30))
  expect starts(gappy + [wish("00:00-03:00", 30)]) == "00:00 00:30 01:00 01:30 01:50 02:10 02:30"
}

test "a task that has grown keeps running if its neighbors can shift" {
  grown = Wish { ..wish("00:00-03:00", 70, held: 60), change: :new_needs }
  neighbors = [wish("00:00-03:00", 55, held: 5), wish("00:00-03:00", 55, held: 120)]
  expect not starts(neighbors + [grown]).contains("san")
}

test "at most eight tasks move to place one" {
  // Each of these has a free minute after it, so each minute after the first costs a move.
  gappy = List.filled_by(12, i => wish("00:00-02:00", 9, held: i * 10))
  expect starts(gappy + [wish("00:00-02:00", 9)]).ends_with(" 01:51")
  expect starts(gappy + [wish("00:00-02:00", 10)]) == "{starts(gappy)} san"
}

test "the moves that one resource needs aren't charged to another" {
  one_move = [wish("00:00-04:00", 60, held: 0), wish("00:00-01:00", 60)]
  gappy = List.filled_by(24, i => wish("00:00-04:00", 9, [("uplink", 1)], held: i * 10))
  too_many_moves = wish("00:00-04:00", each(20, 14), [("uplink", 1)])
  expect starts(one_move + gappy + [too_many_moves]) == "01:00 00:00 {starts(gappy)} uplink"
}

test "nothing moves for a task that still wouldn't fit" {
  gappy = List.filled_by(2, i => wish("00:00-01:00", 20, held: 5 + i * 30))
  expect starts(gappy + [wish("00:00-01:00", 21)]) == "00:05 00:35 san"
}

fn Wish.on(take self, days: [Text]) -> Wish {
  @task.schedule.days = Days.named(days)
  self
}

// It holds its time on this day, or with none it has just turned weekly.
fn Wish.weekly(take self, day: Str? = none) -> Wish {
  @task.schedule.period = :week
  if edit @held is some(held) and day is some(name) {
    held.day = day_names.find_where(known => known == name) else panic("bad day")
  }

  self
}

test "tasks on different nights share a time, unless one goes on into the other's" {
  late = wish("23:30-00:30", 60).on(["sun"])
  expect starts([late, late.on(["mon", "sat"])]) == "23:30 23:30"
  expect starts([late, wish("00:00-02:00", 60).on(["mon"])]) == "23:30 00:30"
}

test "a daily task needs a start that's free on all its days, and goes by the busiest" {
  others = [wish("01:00-02:00", 60).on(["mon"]), wish("02:00-03:00", 60).on(["tue"])]
  expect starts(others + [wish("01:00-03:00", 60)]) == "01:00 02:00 san"
  expect starts(others + [wish("01:00-04:00", 60)], san: each(1, 5)) == "01:00 02:00 03:00"
}

test "new weekly tasks take the quietest start, and of equals the earliest from Monday's opening" {
  scan = wish("23:00-01:00", 60).on(["tue", "sun"]).weekly()
  expect starts(List.filled(5, scan), san: 9) == "tue@23:00 tue@00:00 sun@23:00 sun@00:00 tue@23:00"
}

test "a weekly task that no longer fits stays on its day if it can, or goes forward round the week" {
  scan = wish("01:00-04:00", 60, held: 120).on(["tue", "thu", "fri"]).weekly("fri")
  moving = Wish { ..scan, change: :new_needs }
  expect starts([moving, wish("01:30-03:00", 90, held: 90).on(["fri"])]) == "fri@03:00 01:30"
  expect starts([moving, wish("01:00-04:00", 180, held: 60).on(["fri"])]) == "tue@02:00 01:00"
}

test "the two ends of a weekly task's day aren't near each other" {
  scan = Wish { ..wish("00:00-00:00", 60, held: 23 * 60).weekly("wed"), change: :new_needs }
  expect starts([scan, wish("21:00-01:00", 240, held: 21 * 60).on(["wed"])]) == "wed@20:00 21:00"
}

test "a task that turns weekly keeps its time, or else the nearest, on the quietest day" {
  scan = Wish { ..wish("01:00-05:00", 60, held: each(60, 30)).weekly(), change: :new_needs }
  busy = wish("01:00-02:00", 60, held: 60).on(["mon", "wed"])
  expect starts([scan, scan, busy], san: each(1, 5)) == "tue@01:00 thu@01:00 01:00"
}

test "a weekly task is blocked by the resource that rules out the most starts on all its days" {
  hour = wish("01:00-02:00", 60, held: 60)
  others = [hour.on(["mon"]), wish("01:00-02:00", 60, [("uplink", 1)], held: 60).on(["tue", "wed"])]
  both = wish("01:00-02:00", 60, [("san", 1), ("uplink", 1)]).on(["mon", "tue", "wed"]).weekly()
  expect starts(others + [both]) == "01:00 01:00 uplink"
}

test "a weekly task gives up its day for one that needs it, and no other moves" {
  (needed, free) = (each(0..7), each(0..7))
  if needed == free { return }

  taken = day_names.filter(name => name != day_names[free])
  scans = taken.map(name => wish("22:00-23:00", 60, held: 22 * 60).weekly(name))
  dump = wish("22:00-23:00", 60).on([day_names[needed]])
  expect starts(scans + [dump])
    == "{starts(scans).replace(day_names[needed], day_names[free])} 22:00"
}

test "a weekly task gives up a night by the calendar, whichever day's hours that's in" {
  scan = wish("23:00-01:00", 120, held: 23 * 60).on(["mon", "sun"]).weekly("sun")
  expect starts([scan, wish("00:00-01:00", 60).on(["mon"])]) == "mon@23:00 00:00"
}

test "weekly tasks that fill one night spread out for a daily one" {
  scans = List.filled_by(3, i => wish("00:00-03:00", 60, held: i * 60).weekly("mon"))
  expect starts(scans + [wish("00:00-03:00", 60)]) == "mon@00:00 mon@01:00 tue@01:00 02:00"
}

test "short weekly tasks share a night to leave one for a long task" {
  scans = day_names.map(name => wish("00:00-02:00", 60, held: 0).weekly(name))
  expect starts(scans + [wish("00:00-02:00", 120).weekly()])
    == "{starts(scans).replace("fri@00:00", "sat@01:00")} fri@00:00"
}

// The rest is checked against a plain model, on a coarse grid so that tasks often collide.
type Step = Int where 0 <= it < 12
type Steps = Int where 1 <= it <= 4
type Units = Int where 0 <= it <= 2
const step_minutes = 120

// With no `days` it has all seven. A weekly task may hold a day as well as a time.
data Drawn {
  opens: Step,
  slack: Step,
  length: Steps,
  san: Units,
  uplink: Bool,
  held: Step?,
  days: FewDays? = none,
  is_weekly: Bool = false,
  held_day: Day? = none,
}

type FewDays = List<Day> where 1 <= it.size <= 4
type Draws = List<Drawn> where it.size <= 8

fn Drawn.wish(self) -> Wish {
  var strains = load.Strains()
  if @san > 0 { strains["san"] = @san }
  if @uplink { strains["uplink"] = 1 }
  hours = Hours {
    opens: @opens * step_minutes,
    closes: (@opens + min(@length + @slack, 12)) % 12 * step_minutes,
  }

  days = @days.map(few => Days.named(few.map(on => day_names[on]))) else every_day
  schedule = Schedule { hours, days, period: if @is_weekly { :week } else { :day } }
  held_day = if @is_weekly { @held_day } else { none }
  Wish {
    task: Task { schedule, minutes: @length * step_minutes, strains },
    held: @held.map(step => Start { minute: step * step_minutes, day: held_day }),
  }
}

// The minutes from Monday 00:00 at which the task's runs begin.
fn run_starts(task: Task, start: Start) -> List<Int> {
  opens = task.schedule.hours.opens
  days = start.day.map(on => List.filled(1, on)) else task.schedule.days.list()
  days.map(on => on * 1_440 + opens + (start.minute - opens).floor_mod(1_440))
}

// Whether some minute of a run from `start` would find too little of the resource left by the
// others.
fn is_short(board: Board, i: Int, start: Start, resource: Text, limit: Int) -> Bool {
  task = board.entries[i].task
  amount = task.strains.get(resource) else return false
  var others = List<(Int, Int, Int)>()
  for j, other in board.entries {
    if j == i { continue }
    for from in run_starts(other.task, other.start else continue) {
      others.push((from, other.task.minutes, other.task.strains.get(resource) else 0))
    }
  }

  run_starts(task, start).any(begins => any minute in begins..begins + task.minutes {
    amount + others.sum(((from, minutes, used)) => {
      if (minute - from).floor_mod(10_080) < minutes { used } else { 0 }
    }) > limit
  })
}

fn allowed_starts(task: Task) -> List<Start> {
  task.schedule.choices()
    .flat_map(on => List.filled_by(12, i => Start { minute: i * step_minutes, day: on }))
    .filter(start => task.schedule.allows(start, task.minutes))
}

test "a task is left out only if no start fits, and its blocker is short" (
  draws: Draws,
  san: Units,
) {
  board = plan(draws.map(drawn => drawn.wish()), limits(san))
  for i, entry in board.entries {
    if entry.start is not none { continue }
    allowed = allowed_starts(entry.task)
    expect allowed.all(
      start => limits(san).any((name, limit) => is_short(board, i, start, name, limit))
    )

    blocker = search.main_blocker(board.load, entry.task) else panic("no blocker")
    blocked_starts = limits(san).map((name, limit) => {
      (name, allowed.count(start => is_short(board, i, start, name, limit)))
    })

    expect blocked_starts.any(((name, count)) => name == blocker and count > 0)
    if blocked_starts.any(((_, count)) => count == allowed.size) {
      expect blocked_starts.has((blocker, allowed.size))
    }
  }
}

test "a task is moved only from a start that it couldn't have now" (draws: Draws, san: Units) {
  wishes = draws.map(drawn => drawn.wish())
  board = plan(wishes, limits(san))
  for i, entry in board.entries {
    held = wishes[i].held else continue
    kept = allowed_starts(entry.task)
      .filter(start => start.minute == held.minute and (held.day is none or start.day == held.day))
    if entry.start is some(start) and kept.has(start) { continue }
    expect kept.all(
      start => limits(san).any((name, limit) => is_short(board, i, start, name, limit))
    )
  }
}

test "a start that's off the grid can be what moves a task" {
  draws = [
    Drawn { opens: 6, slack: 8, length: 4, san: 1, uplink: false, held: 2 },
    Drawn { opens: 1, slack: 8, length: 4, san: 0, uplink: true, held: 6 },
    Drawn { opens: 0, slack: 9, length: 3, san: 1, uplink: true, held: none },
    Drawn { opens: 0, slack: 1, length: 1, san: 1, uplink: false, held: none },
  ]

  board = plan(draws.map(drawn => drawn.wish()), limits(1))
  expect board.entries.any(entry => entry.start is some(start) and start.minute % step_minutes != 0)
  expect board.entries[0].start?.minute == 240
    or is_short(board, 0, Start { minute: 240 }, "san", 1)
  expect board.entries[1].start?.minute == 720
    or is_short(board, 1, Start { minute: 720 }, "uplink", 1)
}

fn placed_count(board: Board) -> Int { board.entries.count(entry => entry.start is not none) }

test "newcomers cost nobody their place, and nothing moves unless that places more" (
  draws: Draws,
  newcomers: Draws,
  san: Units,
) {
  first = plan(draws.map(drawn => drawn.wish()), limits(san))
  staying = first.entries.map(entry => Wish { task: entry.task, held: entry.start })
  second = plan(staying + newcomers.map(drawn => Wish { task: drawn.wish().task }), limits(san))
  for i, entry in first.entries {
    if entry.start is not none { expect second.entries[i].start is not none }
    if placed_count(second) == placed_count(first) { expect second.entries[i] == entry }
  }
}

type Count = Int where 1 <= it <= 24
type Counts = List<Count> where 1 <= it.size <= 3

// Half-hour places that are each held but for a gap, and the lengths of tasks that want those gaps.
data Crowd { places: Count, gap: Steps, newcomers: Counts }

fn Crowd.wishes(self, resource: Text) -> List<Wish> {
  hours = "00:00-{day.clock_text(@places * 30)}"
  List.filled_by(@places, i => wish(hours, 30 - @gap, [(resource, 1)], held: i * 30))
    + @newcomers.map(minutes => wish(hours, minutes, [(resource, 1)]))
}

test "tasks that share no resource get the starts that they would get alone" (
  first: Crowd,
  second: Crowd,
) {
  (on_san, on_uplink) = (first.wishes("san"), second.wishes("uplink"))
  expect starts(on_san + on_uplink) == "{starts(on_san)} {starts(on_uplink)}"
}
