// Who gives way to whom, when there isn't room for every task to have the start that it wants.
//
// The planner goes round twice. First each task keeps the start that it holds, if that still fits,
// and then the rest are placed wherever there's room. Each time, a task gives way to those that
// come before it in the order.
import ./planner { Wish }
import ./slots { Slot }
import ./state { Chore }

// What has become of a task since it got the start that it holds, and its turn in each round.
//
// A task with new needs is the likely cause of a clash, so it's the one to move. A start on new
// days of the calendar held no room there, so it's kept last of all. That's no reason to place it
// any later, though.
pub table Change     | keeping_turn: Int | placing_turn: Int {
  unchanged          | 0                 | 0
  new_needs          | 1                 | 1
  new_days           | 2                 | 0
  new_needs_and_days | 3                 | 1
}

// `had` is the task's slot in the last plan, when its chore was `was`. `wanted` is the slot that
// the same start would give it now.
pub fn change_of(had: Slot, was: Chore, wanted: Slot, chore: Chore) -> Change {
  // Any edit of these three counts, even one that makes the chore easier to place.
  has_new_needs = wanted.minutes > had.minutes
    or chore.strains != was.strains
    or chore.days != was.days
    or chore.period != was.period

  match (has_new_needs, wanted.days != had.days) {
    (false, false) => :unchanged
    (true, false) => :new_needs
    (false, true) => :new_days
    (true, true) => :new_needs_and_days
  }
}

// The wishes' positions, in the order in which they keep the starts that they hold.
pub fn keeping_order(wishes: [Wish]) -> List<Size> {
  in_turns(wishes, change => change.keeping_turn)
}

// The wishes' positions, in the order in which they're given new starts.
pub fn placing_order(wishes: [Wish]) -> List<Size> {
  in_turns(wishes, change => change.placing_turn)
}

// Within a turn, the hardest to place go first: those with the least slack in their hours, and of
// those the longest.
fn in_turns(wishes: [Wish], turn: fn(Change) -> Int) -> List<Size> {
  ranks = wishes.map(wish => {
    slack = wish.task.schedule.hours.length() - wish.task.minutes
    (turn(wish.change), slack, -wish.task.minutes)
  })

  List.filled_by(wishes.size, i => Size(i)).sorted_by(i => ranks[i])
}
