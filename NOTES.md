# Notes

## What must always hold
1. No resource is planned past its limit in any minute of the week, even by chores that cross midnight
   or go from Sunday into Monday, and even on the night that the timetable changes.
2. A changed timetable never makes a chore run twice in one cycle, even if the hours change between
   a run and its report. That goes by today's hours and by those when the first run was issued, or
   if it never was, both those when it began and those when it was reported. A weekly chore
   never runs twice in its week, whatever is changed. Renaming its machine begins no new cycle.
3. A chore that can't be placed is reported, with the resource that blocked it. One that's longer
   than its hours is `too_long`, which names no resource.
4. A chore is planned to start and finish inside its allowed hours, and no timetable has a run outside
   its chore's days.
5. My start time, and a weekly chore's day, stay put unless they no longer fit or moving them lets
   another chore run.
6. An agent can read and report only for its own machine, and only administrators declare things.
7. One report alone never makes a chore `too_long`.
8. A rename changes no planned start, day or learned duration, on any machine.
9. A refused rename changes nothing.
10. Editing one chore never costs another chore its place, and moves it only to place a chore that has
    no free start.
11. Once a limit or a strain is eased, no run stays withdrawn that is otherwise allowed and has room.
12. No rename leaves a machine out of reach.

## Other rules
- A daily chore runs on each of its days, at one start time, and a weekly one on one of them. A day
  means the hours that open on it. With all-day hours, a run may go on into the next day's only if
  that's one of its days too. Chores that were saved without days are daily on all seven.
- A daily chore's cycle is the 24 hours from when its hours open, so 23:00 and 01:00 are one cycle of
  a chore that's allowed from 22:00 to 04:00. Times are UTC, with no daylight saving.
- A weekly chore's cycle is the seven days from when its hours open on Monday. While it's weekly, any
  issued or reported run uses that up, even one from when it was daily, and every rule below about
  cycles goes by the week. Once it's daily again, only 24-hour cycles count.
- A chore misses a night, or a week, sooner than run twice. It also misses one if its run is withdrawn
  or held back, or its start moves to a time that has passed before it was issued. Only held-back runs
  are listed, and only to the agent.
- A new chore starts where its resources are least busy, on any of its days if it's weekly. Of equals,
  it takes the earliest from Monday's opening. One that no longer fits takes the nearest free start.
  A chore that has grown, or whose strains, `days` or `every` were edited, gives way to the others.
  One whose start an edit puts on other days of the calendar gives way even to those.
- A weekly chore that no longer fits takes the nearest free time on its day, or else on the next of
  its days that has one, going forward round the week. The two ends of one day's hours aren't near
  each other, even if they last all day.
- When a weekly chore's hours change, it stays where it is on the calendar if the new hours and days
  allow that, at the length that it has after the edit. Otherwise its day is the one whose old hours
  it ran in. So 01:00 on Saturday, in Friday's 22:00-04:00, stays put under 00:00-04:00, but under
  02:00-05:00 it becomes 02:00 on Friday.
- A chore that turns weekly keeps its time, or else takes the nearest that's free on any of its days,
  on the day when that time is quietest. One that turns daily keeps its time if it fits.
- To place a chore that has no free start, others may be moved, up to eight for each one placed, but
  none loses its place. A weekly one may be moved to another day. The search can miss an arrangement
  that exists. Chores that are linked by shared resources are judged as one lot, so one that needs too
  many moves can keep out another that needs few. Chores that aren't linked are planned apart.
- When a limit is lowered, the chores with the least slack in their hours keep their starts first.
- A weekly chore is blocked only if none of its days has a free start, and a daily one if no start is
  free on all its days. It's reported with the resource that rules out the most starts, where a weekly
  chore's count for each day, and is tried again whenever the plan changes.
- A duration is learned for each machine and chore: the longest of its last seven runs, rounded up to
  a minute, or the second longest once there are five. It can't go below the estimate until there
  are three. Reports don't expire, but taking the chore from the machine forgets them.
- While there are fewer than five reports, if exactly one, rounded up to a minute, is longer than
  the chore's present hours, the duration is learned without it. It's still kept and shown, counts
  toward the five and uses up its cycle. Saved chores that this frees are planned at startup.
- Reports and check-ins ignore an `idempotency-key` header, and take effect each time they're sent.
- A report is refused as `future_run` if its run starts or ends more than five minutes from now. The
  field is `started_at` if it starts that late, and otherwise `seconds`. Such reports that are already
  saved stay. Any other run of over 366 days is refused as `bad_request`.
- A reported run uses up its cycle even if it was never issued, and forgetting the reports doesn't
  undo that. An issued run in that cycle is withdrawn, even for a run that was made by hand, and so
  is one that new hours put there.
- A run that was never issued is judged without earlier hours if its chore wasn't declared when it
  began, or if they were replaced under a release that didn't keep them. Hours in data that doesn't
  say when they were set count for any run that began before they were next changed.
- A run that's reported up to an hour after an issued start is taken to be that issued run.
- An issued run keeps its start and its length, even if a longer duration is learned meanwhile. That
  withdraws no run, so it may overlap the next machine's for one night, sooner than one be lost.
- A run that hasn't begun is withdrawn if its chore is taken away, or new hours, days, strains or
  limits rule it out, and comes back if they allow it again. An agent that doesn't check in first
  will still run it, so no new run is issued into its room. A run that has begun is never stopped,
  and counts with the strains that it began with. Any other counts with its chore's latest.
- A tighter limit relies on agents checking in: a lower limit or heavier strains withdraw only enough
  runs for the timetables to fit. Runs that only limits or strains rule out hold no room against each
  other. After any change, they come back until no more fit, first those that the plan still agrees
  with, so the order of two corrections doesn't matter. A withdrawn run that anything else rules out
  holds its room against them. So does one whose start has passed, since its agent may be making it.
- If the hours change, the next run has to be outside the last one's cycle by both the old hours and
  the new. Removing a machine or a chore and declaring it again doesn't begin a new cycle.
- If new hours, or turning weekly, put two issued runs in one cycle, the later one is withdrawn.
  That's so even if the earlier one is withdrawn too, since an agent with an old list may still make it.
- Issued and reported runs, and earlier hours, are remembered for a week and three days, so the
  server's clock mustn't jump ahead by more than three days and then back. If it's set back past a
  change of hours, the time before that change keeps the hours that it had.
- In the week of an upgrade from a release that forgot runs after three days, an older run uses up its
  week only if its report is kept. Otherwise a chore that turns weekly can run again that week.
- Hours that open and close at the same time, or are 00:00-24:00, allow a run at any time of their
  days.
- Removing a chore takes it from every machine. A resource can't be removed while a chore strains it.
- A renamed machine takes its issued runs and used cycles with it, and leaves none to the next machine
  that has its old name.
- If a removed machine's name is given to another by a rename, its runs still hold their room, but the
  other doesn't take over its cycles. Those count again if it's declared after the other has been
  renamed away. If the other is removed too, declaring the name means that one.
- An agent's request that's under way when its machine is renamed never reaches the next machine to
  have the old name. It gets 403 instead, or 503 if it was slow to send.
- A name has up to 253 of a-z, 0-9, ".", "_" and "-". A path with any other name gets 404. "." and ".."
  aren't names, and get 400 in a path too. A machine that's already saved under one is still listed and
  planned, but no path reaches it.
- The quotas are 500 resources, 2,000 chores, 5,000 machines, 8 resources for a chore, 100 chores for
  a machine, and 10,000 pairs of machine and chore. Limits and amounts go up to 1,000,000,000.
