# Notes

README.md explains the terms, and gives the rules that aren't here or in SPEC.md.

## What must always hold
1. No resource is planned past its limit in any minute of the week, even by chores that cross midnight
   or go from Sunday into Monday, and even on the night that the timetable changes.
2. A changed timetable never makes a chore run twice in one cycle, or a weekly chore twice in its week,
   whatever is changed, renamed, or removed and declared again. That goes by today's hours and by those
   when the first run was issued, or if it never was, both those when it began and those when it was
   reported.
3. A chore that can't be placed is reported, with the resource that blocked it. One that's longer
   than its hours is `too_long`, which names no resource.
4. A chore is planned to start and finish inside its allowed hours, and no timetable has a run outside
   its chore's days.
5. A start time, and a weekly chore's day, stay put unless they no longer fit or moving them lets
   another chore run. Editing one chore never costs another its place, and moves it only to place a
   chore that has no free start.
6. An agent can read and report only for its own machine, and only administrators declare things.
7. One report alone never makes a chore `too_long`.
8. Once a limit or a strain is eased, no run stays withdrawn that is otherwise allowed and has room.
9. A rename changes no planned start, day or learned duration on any machine, and leaves no machine out
   of reach. A refused one changes nothing.

## Other rules

### Declaring things
- A name has up to 253 of a-z, 0-9, ".", "_" and "-". A path with any other name gets 404. "." and ".."
  aren't names, and get 400 in a path too.
- The quotas are 500 resources, 2,000 chores, 5,000 machines, 8 resources for a chore, 100 chores for
  a machine, and 10,000 pairs of machine and chore. Limits and amounts go up to 1,000,000,000.
- Hours that open and close at the same time, or are 00:00-24:00, allow a run at any time of their
  days. It may go on into the next day's only if that's one of its days too.
- Removing a chore takes it from every machine. A resource can't be removed while a chore strains it.

### Placing chores
- A new chore starts where its resources are least busy, on any of its days if it's weekly. Of equals,
  it takes the earliest from Monday's opening.
- When not all can keep their starts, a chore that takes longer than it did, or whose strains, `days` or
  `every` were edited, gives way to the others. One whose start an edit puts on other days of the
  calendar gives way even to those. Otherwise, as when a limit is lowered, the chores with the least
  slack in their hours keep their starts first.
- A chore that no longer fits takes the nearest free start. A weekly one looks on its own day, and then
  on each of its others, going forward round the week. The two ends of one day's hours aren't near each
  other for it, even if they last all day.
- When a weekly chore's hours change, it stays where it is on the calendar if the new hours and days
  allow that, at the length that it has after the edit. Otherwise its day is the one whose old hours
  it ran in. So 01:00 on Saturday, in Friday's 22:00-04:00, stays put under 00:00-04:00, but under
  02:00-05:00 it becomes 02:00 on Friday.
- A chore that turns weekly keeps its time, or else takes the nearest that's free on any of its days,
  on the day when that time is quietest. One that turns daily keeps its time if it fits.
- To place a chore that has no free start, others may be moved, up to eight for each one placed, but
  none loses its place. A weekly one may be moved to another day. The search can miss an arrangement
  that exists. Chores that are linked by shared resources are judged as one lot, so one that needs too
  many moves can keep out another that needs few. Chores that aren't linked are planned apart.
- A weekly chore is blocked only if none of its days has a free start, and a daily one if no start is
  free on all its days. In finding the resource that rules out the most starts, a weekly chore's count
  once for each day. A blocked chore is tried again whenever the plan changes.

### Cycles
- A cycle is used up by an issued run, even a withdrawn one, and by a reported run, even one that was
  made by hand. Forgetting the reports doesn't undo that. A run that's reported as starting up to an hour
  after an issued start is taken to be that issued run. While a chore is weekly, its runs from when it
  was daily use up their week too, and once it's daily again, only 24-hour cycles count.
- If a report, new hours or turning weekly leaves an issued run in a cycle that another has used up, it's
  withdrawn. Of two issued runs, that's the later one.
- A chore misses a cycle sooner than run twice. It also misses one if its run is withdrawn or held back,
  or its start moves to a time that has passed before it was issued. Only held-back runs are listed, and
  only to the agent.
- Runs and earlier hours are remembered for a week and three days, so the server's clock mustn't jump
  ahead by more than three days and then back. If it's set back past a change of hours, the time before
  that change keeps the hours that it had. A run that began while its chore wasn't declared has no
  earlier hours to be judged by.

### Issued runs, and their room
- An issued run keeps its length, even if a longer duration is learned meanwhile. That withdraws no run,
  so it may overlap the next machine's for one night, sooner than one be lost.
- A run that has begun is never stopped, and counts with the strains that it began with. Any other
  counts with its chore's latest.
- A withdrawn run holds its room, since an agent that hasn't checked in will still make it. The one
  exception is that runs which only limits or strains rule out hold no room against each other, until
  their starts have passed.
- Runs come back by the same rule after any change, so the order of two corrections doesn't matter.
  Where there isn't room for all, it goes first to those that the plan still agrees with.

### Reports and check-ins
- Reports don't expire, but taking the chore from the machine forgets them.
- The field of a `future_run` is `started_at` if the run starts more than five minutes from now, and
  otherwise `seconds`. Any other run of over 366 days is refused as `bad_request`.
- Reports and check-ins ignore an `idempotency-key` header, and take effect each time they're sent.

### Names that change hands
- If a removed machine's name is given to another by a rename, its runs still hold their room, but the
  other doesn't take over its cycles. Those count again if it's declared after the other has been
  renamed away. If the other is removed too, declaring the name means that one.
- An agent's request that's under way when its machine is renamed never reaches the next machine to
  have the old name. It gets 403 instead, or 503 if it was slow to send.

### Data from earlier releases
- A chore that was saved without days is daily on all seven. One that a hung run left `too_long` is
  planned at startup. A saved report stays, even if it would now be a `future_run`.
- A run that was never issued is judged without its chore's earlier hours if they were replaced under a
  release that didn't keep them. Hours in data that doesn't say when they were set count for any run
  that began before they were next changed.
- In the week of an upgrade from a release that forgot runs after three days, an older run uses up its
  week only if its report is kept. Otherwise a chore that turns weekly can run again that week.
- A machine that's saved as "." or ".." is still listed and planned, but no path reaches it.
