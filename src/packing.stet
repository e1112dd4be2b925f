// Makes room for tasks that fit nowhere, by moving others. Durations that shrink leave the night
// full of gaps too small to use, and a task with wide hours may hold the only place that one with
// narrow hours could have. This is a heuristic, and can miss an arrangement that exists.
import ./board { Board, Task }
import ./day { day_minutes }
import ./search { Edge }
import ./week { Day, Start, week_minutes }

// On a crowded night, a minute or two can be scraped together by nudging half the fleet. That isn't
// worth it.
const max_moves_per_gain = 8

// Places what it can of `wanted`, in that order. Nothing moves unless one of them is placed, and no
// task loses its place.
pub fn make_room(edit board: Board, wanted: [Size]) {
  claim board.is_like(old board)

  for edge in Edge.all { pack_toward(edit board, wanted, edge) }
}

fn pack_toward(edit board: Board, wanted: [Size], edge: Edge) {
  claim board.is_like(old board)

  waiting = wanted.filter(i => board.entries[i].start is none)
  rivals = rivals_of(board, waiting, edge)
  if rivals.is_empty() { return }

  // Push the rivals to one end of their hours, and fill the other end.
  var packed = copy board
  for i in rivals { _ = place_at_edge(edit packed, i, edge) }
  for i in waiting { _ = place_at_edge(edit packed, i, edge.opposite()) }

  // That leaves every day about as full, so for those still waiting, empty the days that they want.
  left_out = waiting.filter(i => packed.entries[i].start is none)
  weekly = rivals.filter(i => packed.start_of(i).day is not none)
  if not left_out.is_empty() and not weekly.is_empty() {
    clear_days(edit packed, weekly, demand_of(packed, left_out), edge)
    for i in left_out { _ = place_at_edge(edit packed, i, edge.opposite()) }
  }

  gained = waiting.filter(i => packed.entries[i].start is not none)
  if gained.is_empty() { return }

  // That moved far more than it had to. It's often enough to move those that are in the way, and
  // failing that, each rival comes back as far as it can.
  var proposed = copy board
  if not push_aside(edit proposed, board, rivals, gained.map(i => (i, packed.start_of(i)))) {
    for i in reverse rivals { _ = place_near(edit packed, i, board.start_of(i)) }
    proposed = packed
  }

  moves = rivals.count(i => proposed.start_of(i) != board.start_of(i))
  if moves <= gained.size * max_moves_per_gain { board = proposed }
}

// For each minute from Monday 00:00, how many of these tasks have it in their hours. It goes on for
// an eighth day, so that Sunday's hours are in one piece.
fn demand_of(board: Board, tasks: [Size]) -> List<Int> {
  var demand = List.filled(week_minutes, 0)
  for i in tasks {
    schedule = board.entries[i].task.schedule
    for day in schedule.days.list() {
      opens = day * day_minutes + schedule.hours.opens
      for minute in opens..opens + schedule.hours.length() { demand[minute % week_minutes] += 1 }
    }
  }

  demand + demand[..day_minutes]
}

fn demand_on(demand: [Int], task: Task, day: Day) -> Int {
  hours = task.schedule.hours
  demand[day * day_minutes + hours.opens..][..hours.length()].sum()
}

// Moves each of these weekly tasks to the least wanted of its days that has room.
fn clear_days(edit board: Board, weekly: [Size], demand: [Int], edge: Edge) {
  claim board.is_like(old board)

  for i in reverse weekly {
    board.lift(i)
    task = board.entries[i].task
    for day in task.schedule.days.list().sorted_by(each_day => demand_on(demand, task, each_day)) {
      board.place_found(i, search.start_at_edge(board.load, task, day, edge) else continue)
      break
    }
  }
}

// Gives the newcomers these starts, and moves just the rivals that they displace. Returns false if
// one of those has nowhere to go.
fn push_aside(
  edit board: Board,
  original: Board,
  rivals: [Size],
  newcomers: [(Size, Start)],
) -> Bool {
  claim board.is_like(old board)

  for i in rivals { board.lift(i) }
  for (i, start) in newcomers { board.place_found(i, start) }
  for i in rivals { _ = board.place(i, original.start_of(i)) }
  for i in rivals {
    if board.entries[i].start is none and not place_near(edit board, i, original.start_of(i)) {
      return false
    }
  }

  true
}

// The placed tasks that share a resource with a waiting one, with those nearest the edge first.
fn rivals_of(board: Board, waiting: [Size], edge: Edge) -> List<Size> {
  var contested = Set<Text>(), rivals = List<Size>()
  for i in waiting {
    for resource, _ in board.entries[i].task.strains { contested.add(resource) }
  }

  for i, entry in board.entries {
    if entry.start is not none
        and entry.task.strains.any((resource, _) => contested.has(resource)) {
      rivals.push(i)
    }
  }

  rivals.sort_by(i => edge.distance(board.entries[i].task, board.start_of(i)))
  rivals
}

// These two return whether there was room. There always is for a task that was already placed.
fn place_at_edge(edit board: Board, i: Size, edge: Edge) -> Bool {
  claim board.is_like(old board)

  // A weekly task keeps its day, unless it can get nearer the edge on another.
  days = board.entries[i].task.schedule.choices(first: board.entries[i].start?.day else 0)
  board.lift(i)
  task = board.entries[i].task
  found = days.filter_map(day => search.start_at_edge(board.load, task, day, edge))
  start = found.min_by(each_start => edge.distance(task, each_start)) else return false
  board.place_found(i, start)
  true
}

fn place_near(edit board: Board, i: Size, wanted: Start) -> Bool {
  claim board.is_like(old board)

  board.lift(i)
  start = search.nearest_start(board.load, board.entries[i].task, wanted) else return false
  board.place_found(i, start)
  true
}
