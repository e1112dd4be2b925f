# Reviews

## 2027-01-07, of ef95fdb

Tried on the built server: about 670 random histories of 120 steps, with the load added up by hand
and every start compared after each change; odd names, times and JSON; strangers, operators and other
machines' agents; repeated and racing renames and check-ins; kills and restarts; a rename and new hours
during a run; and crowded plans of 3,000 and 10,000 pairs, where a change took up to 0.3 s and 3.5 s.
No limit was passed in a plan or timetable, no run was repeated, and nothing got a 5xx. All of it was
on the real clock, so nothing here followed a fleet over several nights.

Below, `san` has limit 1, and a chore takes 60 minutes and strains `san` by 1 unless it says otherwise.

### Bugs

**1. Editing one chore's hours can take another chore's place, and leave that one blocked.**

    PUT /resources/san  {"limit": 1}
    PUT /chores/backup  {"hours": "00:00-02:00", "days": ["fri"], "minutes": 60, "strains": {"san": 1}}
    PUT /machines/db1   {"chores": ["backup"]}      gets Friday 00:00
    PUT /machines/db2   {"chores": ["backup"]}      gets Friday 01:00
    PUT /chores/scan    {"hours": "23:00-01:00", "days": ["fri"], "minutes": 60, "strains": {"san": 1}}
    PUT /machines/a     {"chores": ["scan"]}        gets Friday 23:00
    PUT /machines/b     {"chores": ["scan"]}        gets Saturday 00:00
    DELETE /machines/a
    PUT /chores/scan    {"hours": "00:00-01:00", "days": ["fri"], "minutes": 60, "strains": {"san": 1}}

- Right: `db1` and `db2` keep their starts, and `b` is blocked by `san`. Nothing about the backups
  changed, and NOTES.md says that when others are moved to place a chore, "none loses its place".
  That's the answer when `scan` reaches the same hour by an edit of its `days`.
- Seen: `b` gets Friday 00:00, and `db1`'s backup is `blocked`, so it no longer runs. It's the same if
  `scan` is weekly.
- It also moves starts for nothing. Leave out `db2`, give `backup` 00:00-06:00, and make the last
  hours 00:00-05:00. Friday 01:00 is free for `b`, so by rule 5 `db1` stays at 00:00. Instead `b` gets
  00:00, and `db1` is moved to 01:00.

**2. A machine that's renamed to `.` or `..` can never be reached, renamed back or removed.**

Give `a` and then `b` a `scan` with the hours 22:00-23:00, and send `POST /machines/a/rename` with
`{"to": ".."}`.

- Right: 400, naming `to`, with nothing changed. Or else the new name works, since the ticket has the
  reply be what `GET` now shows, and the key work on the new name's routes at once.
- Seen: 200. From then on `GET`, `DELETE`, rename, timetable and check-in under `/machines/..` get
  400, `odd_path`, even after a restart, and `%2e%2e` fares no better. Its agent is issued no runs,
  yet it holds 22:00, and `b` stays blocked. Removing `scan` from the whole fleet frees the hour, but
  the machine is still listed.

### For the owner to decide

README.md or NOTES.md allows each of these. Each was seen, and could hurt a user.

1. **One slightly slow run can stop a chore for good.** `a`, `b` and `c` fill 22:00-01:00, and `a`
   reports 61 minutes once. It's blocked, so it never runs or reports again until someone steps in.
2. **A small edit can cost a weekly chore its week, and operators aren't told.** Thursday's 22:00 run
   is issued, and the hours go from 22:00-23:00 to 22:30-23:30. The chore shows as placed at 22:30,
   but `runs`, `held_back` and `/unplaced` are all empty.
3. **Closing a resource for a moment forgets every start on it.** `d`, `c` and `b` have 22:00, 23:00
   and 00:00, and `a` is blocked. After limits of 0 and then 1, all three have changed: `a`, `b` and
   `c` have those starts, and `d` is blocked.
4. **A chore can be blocked when one move would place it.** Forty 10-minute chores with the hours
   00:00-12:00 fill 00:00-06:40. A new one of 10 minutes in 06:00-06:10 is blocked, though five hours
   are free. If the forty may run all day, it's placed, but not once a 300-minute chore in 00:00-05:00
   is waiting too.
5. **Three runs that fail at once teach a one-minute duration.** After three reports of 2 seconds, `a`
   has one minute at 22:00, and `b` is planned at 22:01. A real hour's run then overloads `san`.
6. **An overlap that the service knows of is left in the timetables.** `a` and `b` are issued 22:00 and
   23:00, and `a` then reports a run of two hours from an earlier night. Both runs stay, and the peak
   shows 1.
7. **A lower limit doesn't reach an agent that's out of touch.** Two runs are issued for 22:00 at limit
   2, which then goes to 1. One is withdrawn and the peak shows 1, whether or not its agent has heard.
8. **A name can run twice in a night**, as in NOTES.md's open question. `web1` reports a run and is
   removed, and another machine is renamed `web1`. It's issued a run in the same cycle.
