# Notes

## Open questions for the owner
- **Do the hours in older data count for a run from before the upgrade?** That data doesn't say when
  they were set. Here they count for any run that began before they were next changed, since a chore
  misses a night sooner than run twice. That matters only on the first day after the upgrade.

## What must always hold
1. No resource is planned past its limit in any minute, even by chores that cross midnight, and
   even on the night that the timetable changes.
2. A changed timetable never makes a chore run twice in one cycle, even if the hours change between
   a run and its report. That goes by today's hours and by those when the first run was issued, or
   if it never was, both those when it began and those when it was reported.
3. A chore that can't be placed is reported, with the resource that blocked it. One that's longer
   than its hours is `too_long`, which names no resource.
4. A chore is planned to start and finish inside its allowed hours.
5. My start time stays put, unless it no longer fits or moving it lets another chore run.
6. An agent can read and report only for its own machine, and only administrators declare things.
7. One report alone never makes a chore `too_long`.

## Other rules
- Every chore is daily. A cycle is the 24 hours from when its hours open, so 23:00 and 01:00 are one
  cycle of a chore that's allowed from 22:00 to 04:00. Times are UTC, with no daylight saving.
- A chore misses a night sooner than run twice. It also misses one if its run is withdrawn or held
  back, or its start moves to a time that has passed before it was issued. Only held-back runs are
  listed, and only to the agent.
- A new chore starts where its resources are least busy. One that no longer fits takes the nearest
  free start. A chore that has grown, or whose strains were edited, gives way to the others.
- To place a chore that has no free start, others may be moved, up to eight for each one placed, but
  none loses its place. The search can miss an arrangement that exists. Chores that are linked by
  shared resources are judged as one lot, so one that needs too many moves can keep out another
  that needs few. Chores that aren't linked are planned apart.
- When a limit is lowered, the chores with the least slack in their hours keep their starts first.
- A blocked chore is reported with the resource that rules out the most starts, and is tried again
  whenever the plan changes.
- A duration is learned for each machine and chore: the longest of its last seven runs, rounded up to
  a minute, or the second longest once there are five. It can't go below the estimate until there
  are three. Reports don't expire, but taking the chore from the machine forgets them.
- While there are fewer than five reports, if exactly one, rounded up to a minute, is longer than
  the chore's present hours, the duration is learned without it. It's still kept and shown, counts
  toward the five and uses up its cycle. Saved chores that this frees are planned at startup.
- Reports and check-ins ignore an `idempotency-key` header, and take effect each time they're sent.
- A report is refused as `future_run` if its run starts or ends more than five minutes from now. The
  field is `started_at` if it starts that late, and otherwise `seconds`. Such reports that are already
  saved stay. Any other run of over 366 days is refused as `bad_request`.
- A reported run uses up its cycle even if it was never issued, and forgetting the reports doesn't
  undo that. An issued run in that cycle is withdrawn, even for a run that was made by hand, and so
  is one that new hours put there.
- A run that was never issued is judged without earlier hours if its chore wasn't declared when it
  began, or if they were replaced under a release that didn't keep them.
- A run that's reported up to an hour after an issued start is taken to be that issued run.
- An issued run keeps its start and its length, even if a longer duration is learned meanwhile. That
  withdraws no run, so it may overlap the next machine's for one night, sooner than one be lost.
- A run that hasn't begun is withdrawn if its chore is taken away, or new hours, strains or limits
  rule it out, and comes back if they allow it again. An agent that doesn't check in first will
  still run it, so no run is issued or brought back into its room. A run that has begun is never
  stopped, and counts with the strains that it began with. Any other counts with its chore's latest.
- A tighter limit relies on agents checking in: a lower limit or heavier strains withdraw only enough
  runs for the timetables to fit. If a limit goes from 100 to 0 to 80, though, no run comes back in a
  minute where they all add up to more than 80.
- If the hours change, the next run has to be outside the last one's cycle by both the old hours and
  the new. Removing a machine or a chore and declaring it again doesn't begin a new cycle.
- If new hours put two issued runs in one cycle, the later one is withdrawn. That's so even if the
  earlier one is withdrawn too, since an agent with an old list may still make it.
- Issued and reported runs, and earlier hours, are remembered for three days, so the server's clock
  mustn't jump ahead by more than that and then back. If it's set back past a change of hours, the
  time before that change keeps the hours that it had.
- Hours that open and close at the same time, or are 00:00-24:00, allow a run at any time.
- Removing a chore takes it from every machine. A resource can't be removed while a chore strains it.
- A name has up to 253 of a-z, 0-9, ".", "_" and "-". A path with any other name gets 404.
- The quotas are 500 resources, 2,000 chores, 5,000 machines, 8 resources for a chore, 100 chores for
  a machine, and 10,000 pairs of machine and chore. Limits and amounts go up to 1,000,000,000.
