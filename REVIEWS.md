# Reviews

## 2027-01-07, of ef95fdb

Tried on the built server: about 670 random histories of 120 steps, with the load added up by hand
and every start compared after each change; odd names, times and JSON; strangers, operators and other
machines' agents; repeated and racing renames and check-ins; kills and restarts; a rename and new hours
during a run; and crowded plans of 3,000 and 10,000 pairs, where a change took up to 0.3 s and 3.5 s.
No limit was passed in a plan or timetable, no run was repeated, and nothing got a 5xx. All of it was
on the real clock, so nothing here followed a fleet over several nights.

Below, `san` has limit 1, and a chore takes 60 minutes and strains `san` by 1 unless it says otherwise.

### Bugs

**1. Editing one chore's hours can take another chore's place, and leave that one blocked.**

    PUT /resources/san  {"limit": 1}
    PUT /chores/backup  {"hours": "00:00-02:00", "days": ["fri"], "minutes": 60, "strains": {"san": 1}}
    PUT /machines/db1   {"chores": ["backup"]}      gets Friday 00:00
    PUT /machines/db2   {"chores": ["backup"]}      gets Friday 01:00
    PUT /chores/scan    {"hours": "23:00-01:00", "days": ["fri"], "minutes": 60, "strains": {"san": 1}}
    PUT /machines/a     {"chores": ["scan"]}        gets Friday 23:00
    PUT /machines/b     {"chores": ["scan"]}        gets Saturday 00:00
    DELETE /machines/a
    PUT /chores/scan    {"hours": "00:00-01:00", "days": ["fri"], "minutes": 60, "strains": {"san": 1}}

- Right: `db1` and `db2` keep their starts, and `b` is blocked by `san`. Nothing about the backups
  changed, and NOTES.md says that when others are moved to place a chore, "none loses its place".
  That's the answer when `scan` reaches the same hour by an edit of its `days`.
- Seen: `b` gets Friday 00:00, and `db1`'s backup is `blocked`, so it no longer runs. It's the same if
  `scan` is weekly.
- It also moves starts for nothing. Leave out `db2`, give `backup` 00:00-06:00, and make the last
  hours 00:00-05:00. Friday 01:00 is free for `b`, so by rule 5 `db1` stays at 00:00. Instead `b` gets
  00:00, and `db1` is moved to 01:00.

**2. A machine that's renamed to `.` or `..` can never be reached, renamed back or removed.**

Give `a` and then `b` a `scan` with the hours 22:00-23:00, and send `POST /machines/a/rename` with
`{"to": ".."}`.

- Right: 400, naming `to`, with nothing changed. Or else the new name works, since the ticket has the
  reply be what `GET` now shows, and the key work on the new name's routes at once.
- Seen: 200. From then on `GET`, `DELETE`, rename, timetable and check-in under `/machines/..` get
  400, `odd_path`, even after a restart, and `%2e%2e` fares no better. Its agent is issued no runs,
  yet it holds 22:00, and `b` stays blocked. Removing `scan` from the whole fleet frees the hour, but
  the machine is still listed.

### For the owner to decide

README.md or NOTES.md allows each of these. Each was seen, and could hurt a user.

1. **One slightly slow run can stop a chore for good.** `a`, `b` and `c` fill 22:00-01:00, and `a`
   reports 61 minutes once. It's blocked, so it never runs or reports again until someone steps in.
2. **A small edit can cost a weekly chore its week, and operators aren't told.** Thursday's 22:00 run
   is issued, and the hours go from 22:00-23:00 to 22:30-23:30. The chore shows as placed at 22:30,
   but `runs`, `held_back` and `/unplaced` are all empty.
3. **Closing a resource for a moment forgets every start on it.** `d`, `c` and `b` have 22:00, 23:00
   and 00:00, and `a` is blocked. After limits of 0 and then 1, all three have changed: `a`, `b` and
   `c` have those starts, and `d` is blocked.
4. **A chore can be blocked when one move would place it.** Forty 10-minute chores with the hours
   00:00-12:00 fill 00:00-06:40. A new one of 10 minutes in 06:00-06:10 is blocked, though five hours
   are free. If the forty may run all day, it's placed, but not once a 300-minute chore in 00:00-05:00
   is waiting too.
5. **Three runs that fail at once teach a one-minute duration.** After three reports of 2 seconds, `a`
   has one minute at 22:00, and `b` is planned at 22:01. A real hour's run then overloads `san`.
6. **An overlap that the service knows of is left in the timetables.** `a` and `b` are issued 22:00 and
   23:00, and `a` then reports a run of two hours from an earlier night. Both runs stay, and the peak
   shows 1.
7. **A lower limit doesn't reach an agent that's out of touch.** Two runs are issued for 22:00 at limit
   2, which then goes to 1. One is withdrawn and the peak shows 1, whether or not its agent has heard.
8. **A name can run twice in a night**, as in NOTES.md's open question. `web1` reports a run and is
   removed, and another machine is renamed `web1`. It's issued a run in the same cycle.

## 2027-01-07, of 5c105d0

The code is as it was in the review above, so its two bugs stand. This one looked where that one didn't.

- On a copy whose only change was a clock that can be set: 30 agents that follow README.md for 28
  nights, four times over; 10,000 pairs for 11 nights, with a restart after each; and 600 random
  histories of 150 steps, with edits of several fields at once, and the clock set back as well as on.
  No agent ran a chore twice in a cycle, and no change in a history was refused. A fleet that was 85%
  full missed up to 3 of its 840 nightly runs.
- On the built server: 48 sets of data from four earlier releases; data files that were cut short,
  altered or missing; a second server on the same data; idempotency keys; 10,000 pairs in one crowded
  group, and with the longest names; and up to 540 reports at once. No start moved in an upgrade unless
  a stuck chore was freed, and a damaged journal was refused.

All that follows was seen on the built server, on a Thursday morning. As above, `san` has limit 1, and
a chore takes 60 minutes and strains `san` by 1 unless it says otherwise.

### Bugs

**1. Editing a weekly chore's hours and its estimate together moves it to another day for nothing, and
can cost it its week.**

    PUT /resources/san  {"limit": 1}
    PUT /chores/scan    {"hours": "22:00-04:00", "minutes": 180, "strains": {"san": 1}, "every": "week", "days": ["thu", "fri"]}
    PUT /machines/a     {"chores": ["scan"]}        gets Thursday 22:00
    PUT /machines/b     {"chores": ["scan"]}        gets Friday 01:00
    PUT /chores/scan    {"hours": "00:00-03:00", "minutes": 60, "strains": {"san": 1}, "every": "week", "days": ["thu", "fri"]}
    POST /machines/b/check-in?hours=24

- Right: `b` keeps Friday 01:00, and is issued that run. The new hours and days allow it, and nothing
  else wants it. NOTES.md says that a weekly chore "stays where it is on the calendar if the new hours
  and days allow that", and so does rule 5. That's the answer when the estimate is edited first, and
  the hours in a second request.
- Seen: `b` is moved to Thursday 01:00, which has passed, so it doesn't run this week. `runs`,
  `held_back` and `/unplaced` are all empty.
- It goes the other way too, and for every machine at once. A weekly `scan` on any day, of 180 minutes
  in 00:00-04:00, gives `a`, `b` and `c` 00:00 on Monday, Tuesday and Wednesday. Make it 60 minutes in
  22:00-02:00, and they have 00:00 on Tuesday, Wednesday and Thursday. With two requests, none moves.

### For the owner to decide

README.md or NOTES.md allows each of these. Each was seen, and could hurt a user.

1. **An agent whose clock is a little slow can drop a run.** A check-in one second after an issued
   start no longer lists that run, just as if it were withdrawn. By a clock that's two seconds slow it
   isn't due yet, so an agent that follows README.md replaces its list and never makes it. Nobody is
   told, and README.md doesn't say how right an agent's clock has to be.
2. **A daily chore that's slow once a week is never planned for.** `a` has 22:00 and `b` 23:00. `a`
   reports 180 minutes each Sunday, and 60 on other nights. After each of 23 nights it still has 60,
   since the longest of seven is passed over. So `san` is overloaded every Sunday, and its peak shows 1.
3. **An administrator can't warn of a longer run by raising the estimate.** With seven reports of 60
   minutes, an estimate of 180 leaves `a` at 60. It takes two long nights to change that, unless the
   reports are forgotten, a machine at a time.
4. **Closing a resource and opening it a little lower costs every machine the night.** Ten runs are
   issued for 22:00-23:00 at limit 10, which goes to 0 and then 9. The peak shows 9, and only one chore
   is unplaced, but no machine has a run or a held-back one, even after all have checked in.
5. **Placing a new chore can cost another machine its week.** `a` has Thursday 22:00 for a weekly `scan`
   on `mon` or `thu`, in 22:00-23:00, and isn't issued it yet. `db` is given a backup that needs that
   hour. `a` is moved to Monday, which has passed, and no list shows the missed run.
6. **Reports that arrive together hold up check-ins, and in a large fleet are refused.** With 600
   machines of five chores, 540 reports of new durations kept check-ins waiting for 29 s. With 10,000
   pairs in one crowded group, 54 of 100 such reports got 503 and weren't saved, and the burst took a
   minute. README.md doesn't tell an agent to send a failed report again.
