# Nightly Task Staggerer

When hundreds of servers all start their scans and cleanups at midnight, the storage and networks that
they share are hit all at once. This HTTP service gives each machine start times that spread those
chores out.

Administrators declare the shared resources, the chores that strain them, and the machines that have
those chores. An agent on each machine fetches its timetable and reports how long its runs took, and
the service learns from that. Operators see each resource's peak, and the chores that couldn't be
fitted. All times are UTC.

## Running it

These commands are for bash. They build the service, start it on an empty folder, and wait until it
answers.

    stet build
    ADMIN=$(head -c 24 /dev/urandom | base64)
    ADMIN_TOKENS="ada:$ADMIN" DATA=$(mktemp -d) tmp/main &
    URL=http://127.0.0.1:${PORT:-8080}
    curl -s -w '\n' --retry 30 --retry-delay 1 --retry-connrefused "$URL/healthz"

    call() { curl -s -w '\n' -H "authorization: Bearer $1" -X "$2" "$URL$3" ${4:+--json "$4"}; }
    admin() { call "$ADMIN" "$@"; }

Three machines each want an hour of a storage array that can bear one of them at a time. Only two hours
are allowed, so one machine is left out.

    admin PUT /resources/san '{"limit": 100}'
    admin PUT /chores/scan '{"hours": "23:30-01:30", "minutes": 60, "strains": {"san": 80}}'
    for m in web1 web2 web3; do admin PUT /machines/$m '{"chores": ["scan"]}'; done

    admin GET /resources
    # {"resources":[{"name":"san","limit":100,"peak":80,"peak_at":"00:00","peak_day":"mon"}]}
    admin GET /unplaced
    # {"unplaced":[{"machine":"web3","chore":"scan","status":"blocked","minutes":60,"blocked_by":"san"}]}

The administrator makes a key for the agent of `web2`. With that key, the agent checks in to get its
next run, and reports an earlier one. The check-in's dates come from the clock, so yours will differ.

    KEY=$(admin POST /machines/web2/key | cut -d '"' -f 4)
    agent() { call "$KEY" "$@"; }

    agent POST '/machines/web2/check-in?hours=24'
    # {"machine":"web2","daily":[{"chore":"scan","status":"placed","minutes":60,"start":"00:30"}],
    #  "runs":[{"chore":"scan","starts_at":"2027-01-08T00:30:00.000Z","minutes":60}],"held_back":[],
    #  "now":"2027-01-07T09:15:42.318Z"}
    agent POST /machines/web2/chores/scan/reports '{"started_at": "2027-01-05T00:30:00Z", "seconds": 1500}'
    # {"minutes":60,"reports":[{"started_at":"2027-01-05T00:30:00.000Z","seconds":1500}]}

The examples further down go on from here. When you've finished, `kill $!` stops the service.

`ADMIN_TOKENS` and the optional `OPERATOR_TOKENS` are `name:token` pairs with commas between them. The
service keeps its data in `DATA` (data/ by default), and listens on `HOST` (127.0.0.1) and `PORT`
(8080). If it's called by a domain name, list that in `HOSTS`.

## The plan, runs and cycles

- The **plan** gives each machine's chore a start time. It can change at any moment.
- A **run** is one go of a chore, on a particular date. It's **issued** when a check-in first gives it
  to the agent. An issued run is never moved, whatever then happens to the plan.
- A run that hasn't begun is **withdrawn**, or taken out of its timetable, if its chore is taken away,
  or new hours, days, strains, limits or reports rule it out. It comes back if it's allowed again and
  has room.
- A **cycle** is the time in which a machine may run a chore only once. A daily chore's is the 24 hours
  from when its allowed hours open, so under 22:00-04:00, runs at 23:00 and 01:00 are in one cycle. A
  weekly chore's is the seven days from when its hours open on Monday.

## Routes

Send a token as `authorization: Bearer …`. Administrators may call everything, operators every GET,
and an agent the marked routes of its own machine.

| Route | Agent | What it does |
|-|-|-|
| `PUT`, `DELETE /resources/:name` | | `limit`, in any unit you like. 0 closes the resource |
| `GET /resources`, `/resources/:name` | | The week's `peak`, first reached at `peak_at` on `peak_day`. One resource also has `load_by_minute`, each the highest of the seven days |
| `GET /resources/:name?day=sat` | | The same for one day of the calendar |
| `PUT`, `DELETE /chores/:name` | | Allowed `hours`, an estimate in `minutes`, what it `strains`, and optionally `days` and `every` |
| `PUT`, `DELETE /machines/:name` | | The machine's `chores` |
| `POST /machines/:name/rename` | | Changes just its name, to `to` |
| `GET /chores`, `/machines`, and either with `/:name` | | What has been declared |
| `GET /unplaced` | | Each chore that's `blocked` by a resource, or `too_long` for its hours |
| `POST /machines/:name/key` | | Makes the agent's token, and revokes its last one |
| `POST /machines/:name/check-in?hours=6` | yes | Issues the runs of the next 1 to 24 hours, and returns the timetable and `now` |
| `GET /machines/:name/timetable` | yes | The timetable, without issuing anything |
| `POST`, `GET /machines/:name/chores/:chore/reports` | yes | A run's `started_at` and `seconds`, and what's been learned |
| `DELETE /machines/:name/chores/:chore/reports` | | Forgets those, and goes back to the estimate |
| `GET /healthz` | | Needs no token |

## Days, and weekly chores

    admin PUT /chores/full-scan '{"hours": "22:00-04:00", "minutes": 180, "strains": {"san": 20},
      "days": ["fri", "sat"], "every": "week"}'

`days` lists some of `mon` to `sun`, and is all seven if it's left out. A day means the hours that
open on it, so Friday's here include 01:00 on Saturday. `every` is `day`, the default, or `week`. A
daily chore runs on each of its days, at one start time. A weekly one runs on one of them, which the
service picks for each machine.

A placed line in a timetable's `daily` has `days` unless it runs on all seven. Those are the calendar
days on which it starts, as in a crontab, so a start at 01:00 in Friday's hours shows `["sat"]`.

A release from before `days` can't open data that this one has written, so back up before upgrading.

## Renaming a machine

    admin POST /machines/web1/rename '{"to": "web9"}'
    # {"name":"web9","chores":["scan"]}

It's the same machine, with its chores, starts, days, reports, issued runs, used cycles and key, and
nothing else moves. The old name is free at once, and the next machine to have it gets none of those.
A name that another machine has gets 409, `name_taken`.

**The agent has to be told its new name.** Its key works on the new name's routes at once, and gets 403
on the old name's. Until it's told, it keeps to the list that it has, and is issued no more runs.

## Learned durations, and hung runs

The service plans each machine's chore for the longest of its last seven reports, rounded up to a
minute, or for the second longest once there are five. It doesn't go below the administrator's estimate
until there are three.

While there are fewer than five reports, one that alone is longer than the chore's present hours is
taken to have hung, and isn't learned from. It's still kept and shown, counts toward the five, and uses
up its cycle. Two such reports, or one that fits the hours but finds no room, can still leave a chore
unplaced until an administrator forgets them, by `DELETE /machines/:name/chores/:chore/reports`.

## Writing an agent

A timetable's `daily` is the plan as it stands, and can change at any moment. **Act only on `runs`.**

1. Check in every few minutes. The reply's `now` is the service's time, by which its `runs` were picked.
   Start any unstarted run in your list that's due by `now`, and then replace your list with `runs`.
2. Start each run once, at its `starts_at`. If a check-in fails, keep to the list that you have.
   **But if it gets 401, drop your list,** since your machine may have been removed.
3. Report each run when it ends. **If a report gets 503, send it again** a little later. That can happen
   when many arrive together. A repeat is harmless, since it replaces the report with the same start.
   A report whose run ends more than five minutes from now gets 400, `future_run`.

Going by `now` means that a slow clock can't drop a run. Between check-ins, though, a wrong clock still
starts runs early or late by as much as it's wrong.

Since an issued run is never moved, an old list can't cause a second run. Asking for more `hours`
rides out a longer outage, but changes then take longer to reach the machine. `held_back` lists any
run that has to be missed because runs from an earlier plan still hold its resource.

A tighter limit relies on agents checking in. Lowering a limit, or raising a chore's strains,
withdraws only enough runs for the timetables to fit. An agent that doesn't hear of that still makes
its run, and can overload the resource that night. Raising the limit again, or lightening the strains,
brings those runs back until no more fit, and relies on check-ins in the same way.

## What's proved, and what's tested

This part uses *issued*, *withdrawn* and *cycle* as [explained above](#the-plan-runs-and-cycles).

**Proved** means true for every input, so long as Stet's store works as it says. **Checked** means that
the service judges every change, and saves nothing if it fails. It isn't proved that a valid request
always passes.

These things are proved:
- **The planner** keeps every resource within its limit in every minute of the week, and every chore
  inside its hours and days. The load that peaks are read from is the sum of the saved plan.
- **Issuing a run** takes no minute past a limit. Every saved run counts, even a withdrawn one, for the
  length that it was issued with. A run that takes longer can still overlap another.
- **The test for a second run** refuses a run if that machine's chore has a saved run in the same cycle,
  or an issued one that overlaps it. The cycle goes both by today's hours and by the saved run's.
- **When the service withdraws runs,** it moves none. Each that it leaves in a timetable is for one of
  the machine's chores, and inside its hours and days. Its cycle has no earlier issued run, and no run
  that was only reported.
- **A learned duration** is long enough for every kept report, or all but one if a run hung or there are
  five or more. It's the length of one of them, or at first the estimate. One report alone never makes a
  chore too long for its hours.
- **An agent's four routes** begin by refusing another machine's agent, and refuse operators if they
  write. A timetable gives away nothing about any key, and a list of reports nothing about another
  machine's reports. Those can still move a start in your timetable.
- **A rename** leaves every machine its key, reports, durations and plan. One to a valid name is refused
  just if the machine is unknown or the name is taken, and then changes nothing.

These things are checked:
- The saved plan is within limits, hours and days, at the learned durations. Each chore is placed as
  often as it's declared, is longer than its hours, or has no free start as the others stand. A blocked
  one names the resource that rules out the most starts.
- A placed chore stays placed, unless it's edited, taken away or takes longer, or a limit is lowered.
- A new run follows the plan, and passes the test for a second run. No run is moved, and no issued or
  reported run is forgotten within a week.
- The runs in timetables stay within limits, hours and days, at their chores' strains, and none is a
  second run in its cycle. None is issued into a withdrawn run's room.
- Everything that's named is declared, no report is saved of a run that can't have ended, and a rename
  adds, loses and alters no run.

These are among the things that are only tested:
- Which start and day a chore gets, and how little moves.
- That a run that's due is issued or rightly held back, and that none is withdrawn, or left so, for
  nothing.
- Reading requests and writing replies, which includes picking a peak and listing a timetable's runs.
- Which weekday a date falls on, what a chore's hours used to be, and which reports are kept and used.
- Signing in, who may call the other routes, that an agent's route touches just its own machine, and
  what a rename does to requests under way and to a removed machine's cycles.
- Agents with wrong clocks, crashes, and opening older data.

`stet prove` checks the proofs, and `stet test` runs the tests, which include random histories played
against a plain model. The checks begin in src/rules.stet, and NOTES.md has the finer rules.

## Speed

slow/largest.py fills the service to its quotas. A change there takes up to about two seconds if every
chore runs every day, and up to about ten if some don't. A rename takes 0.1 s or less. With 600 machines
of five chores each, a change takes 0.1 s or less, or about 0.3 s if many are blocked.
