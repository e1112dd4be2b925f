# Notes

## Open questions for the owner
- **What is a cycle?** The spec doesn't say. Here it's the 24 hours from when a chore's allowed
  hours open, so 23:00 and 01:00 are one cycle of a chore that's allowed from 22:00 to 04:00. Every
  chore is daily.
- **Whose midnight?** All times are UTC, so every day has the same 1,440 minutes. Allowed hours
  don't follow daylight saving time.
- **Twice, or not at all?** Where a change leaves only those two choices for a cycle, the chore
  misses that cycle.
- **Which resource blocks a chore that's longer than its allowed hours?** None does, so it's
  reported as `too_long`, with no resource.

## What must always hold
1. No resource is planned past its limit in any minute, even by chores that cross midnight, and
   even on the night that the timetable changes.
2. A changed timetable never makes a chore run twice in one cycle.
3. A chore that can't be placed is reported, with the resource that blocked it.
4. A chore is planned to start and finish inside its allowed hours.
5. My start time stays put, unless it no longer fits or moving it lets another chore run.
6. An agent can read and report only for its own machine, and only administrators declare things.
