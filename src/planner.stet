// Fits tasks into the week, and moves the starts that they already hold only when it has to.
import graph
import ./board { Board, Task }
import ./giving_way { Change }
import ./load { Limits }
import ./packing
import ./search
import ./week { Start }

// A task that has just turned weekly holds a time, but no day.
pub data Wish { task: Task, held: Start? = none, change: Change = :unchanged }
  where task.minutes <= task.schedule.hours.length()

// Returns a board with an entry for each wish, in the same order.
pub fn plan(wishes: [Wish], limits: Limits) -> Board {
  claim result.is_for(wishes.map(wish => wish.task), limits)

  var board = Board(wishes.map(wish => wish.task), limits)
  for group in independent_groups(wishes) {
    planned = plan_group(group.map(i => wishes[i]), limits)
    for at, entry in planned.entries {
      if entry.start is some(start) { board.place_found(group[at], start) }
    }
  }

  board
}

// The wishes' positions, in groups that share no resource. Each is planned by itself, so that what
// it costs to make room in one has no bearing on another.
fn independent_groups(wishes: [Wish]) -> List<List<Size>> {
  var linked = graph.UnionFind(), first_to_strain = Map<Text, Size>()
  for i, wish in wishes {
    for resource, _ in wish.task.strains {
      _ = linked.union(i, first_to_strain.get_or_insert(resource, i))
    }
  }

  labels = linked.labels(wishes.size)
  List.filled_by(wishes.size, i => Size(i)).group_by(i => labels[i]).values()
}

// A board has a profile for each of its limits, so a group's gets only those that it needs.
fn strained_limits(wishes: [Wish], limits: Limits) -> Limits {
  var strained = Limits()
  for wish in wishes {
    for resource, _ in wish.task.strains {
      strained[resource] = limits.get(resource) else panic("only declared resources are strained")
    }
  }

  strained
}

fn plan_group(wishes: [Wish], limits: Limits) -> Board {
  var board = Board(wishes.map(wish => wish.task), strained_limits(wishes, limits))
  keep_held_starts(edit board, wishes, giving_way.keeping_order(wishes))

  // Those that were running get what room there is before those that weren't.
  order = giving_way.placing_order(wishes)
  for turn in [
    order.filter(i => wishes[i].held is not none),
    order.filter(i => wishes[i].held is none),
  ] {
    fit_in(edit board, wishes, turn)
    packing.make_room(edit board, turn)
  }

  return_to_held_starts(edit board, wishes)

  // The moves may have opened new gaps. After this, whatever is left out has no free start.
  fit_in(edit board, wishes, order)
  board
}

fn keep_held_starts(edit board: Board, wishes: [Wish], order: [Size]) {
  claim board.is_like(old board)

  for i in order {
    if wishes[i].held is some(held) { _ = keep(edit board, i, held) }
  }
}

// Returns false if the task can't have what it held.
fn keep(edit board: Board, i: Size, held: Start) -> Bool {
  claim board.is_like(old board)

  task = board.entries[i].task
  if held.day is not none or task.schedule.period is :day { return board.place(i, held) }
  board.place_found(i, search.quietest_day(board.load, task, held.minute) else return false)
  true
}

// Gives a start to each of these tasks that has none, wherever there's room.
fn fit_in(edit board: Board, wishes: [Wish], order: [Size]) {
  claim board.is_like(old board)

  for i in order {
    if board.entries[i].start is not none { continue }
    found = match wishes[i].held {
      some(held) => search.nearest_start(board.load, wishes[i].task, held)
      none => search.quietest_start(board.load, wishes[i].task)
    }

    if found is some(start) { board.place_found(i, start) }
  }
}

// A start that was given up along the way may be free again by the end.
fn return_to_held_starts(edit board: Board, wishes: [Wish]) {
  claim board.is_like(old board)

  var has_changed = true
  while has_changed {
    has_changed = false
    for i, wish in wishes {
      held = wish.held else continue
      start = board.entries[i].start else continue
      if start.minute == held.minute and (held.day is none or start.day == held.day) { continue }
      board.lift(i)
      if keep(edit board, i, held) { has_changed = true } else { board.place_found(i, start) }
    }
  }
}
