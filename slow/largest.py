#!/usr/bin/env python3
"""Fills the built server to its quotas, calls every route, and checks the plan and runs after a kill.

It does that for a fleet of chores that run every day, and for one where most are weekly or on some days.
"""
import datetime, http.client, itertools, json, os, random, subprocess, sys, time

PORT = int(os.environ["PORT"])
TOKEN = "a-token-for-the-largest-test"
RESOURCES, CHORES, MACHINES, CHORES_EACH = 500, 2000, 100, 100
IDLE_MACHINES = 5000 - MACHINES
DAYS = ["mon", "tue", "wed", "thu", "fri", "sat", "sun"]
slowest = {}


def start(data):
    env = dict(os.environ, ADMIN_TOKENS="ada:" + TOKEN, DATA=data)
    server = subprocess.Popen([os.environ["PROGRAM"]], env=env, stderr=open("log", "a"))
    for _ in range(600):
        try:
            call("GET", "/healthz")
            return server
        except ConnectionError:
            time.sleep(0.1)
    server.kill()
    sys.exit("the server didn't start")


def call(method, path, body=None, status=None):
    connection = http.client.HTTPConnection("127.0.0.1", PORT, timeout=60)
    headers = {"authorization": "Bearer " + TOKEN, "content-type": "application/json"}
    began = time.time()
    connection.request(method, path, None if body is None else json.dumps(body), headers)
    reply = connection.getresponse()
    text = reply.read()
    connection.close()
    route = method + " " + "/".join(path.split("/")[1::2])
    slowest[route] = max(slowest.get(route, 0), time.time() - began)
    assert reply.status == status if status else reply.status < 300, (method, path, reply.status, text)
    return json.loads(text) if text.startswith(b"{") else None


def declare_fleet(uses_week):
    """Most chores may run all day and strain eight resources, which is the most work to plan."""
    rng = random.Random(1)
    for m in range(IDLE_MACHINES):
        call("PUT", f"/machines/idle{m}", {"chores": []})
    for r in range(RESOURCES):
        call("PUT", f"/resources/r{r}", {"limit": 1000})
    call("PUT", "/resources/extra", {"limit": 1}, status=409)

    chores = {}
    for c in range(CHORES):
        chores[f"c{c}"] = chore = {
            "hours": "21:00-06:00" if c % 4 == 0 else "00:00-24:00",
            "minutes": rng.randint(1, 240),
            "strains": {f"r{r}": rng.randint(1, 2) for r in rng.sample(range(RESOURCES), 8)},
        }
        if uses_week and c % 3 > 0:
            chore["every"] = "week"
        if uses_week and c % 5 == 0:
            chore["days"] = rng.sample(DAYS, rng.randint(1, 6))
        call("PUT", f"/chores/c{c}", chore)
    call("PUT", "/chores/extra", chore, status=409)

    for m in range(MACHINES):
        call("PUT", f"/machines/m{m}", {"chores": rng.sample(sorted(chores), CHORES_EACH)})
    assert call("PUT", "/machines/extra", {"chores": []}, 409)["error"] == "too_many_machines"
    assert call("PUT", "/machines/idle0", {"chores": ["c0"]}, 409)["error"] == "too_many_assignments"

    # From here on some chores don't fit, so each change also searches for room.
    for r in range(10):
        call("PUT", f"/resources/r{r}", {"limit": 2 if uses_week else 4})
    return chores


def check_plan(chores):
    """Adds up the timetables, and compares that with what operators are shown."""
    load = {f"r{r}": [0] * 7 * 1440 for r in range(RESOURCES)}
    unplaced = 0
    for m in range(MACHINES):
        for line in call("GET", f"/machines/m{m}/timetable")["daily"]:
            strains = chores[line["chore"]]["strains"]
            if line["status"] != "placed":
                assert line["status"] == "too_long" or line["blocked_by"] in strains
                unplaced += 1
                continue
            first = int(line["start"][:2]) * 60 + int(line["start"][3:])
            for day, (resource, amount) in itertools.product(line.get("days", DAYS), strains.items()):
                used, begins = load[resource], DAYS.index(day) * 1440 + first
                for minute in range(begins, begins + line["minutes"]):
                    used[minute % len(used)] += amount

    for resource in call("GET", "/resources")["resources"]:
        assert resource["peak"] == max(load[resource["name"]]) <= resource["limit"], resource
    assert call("GET", "/resources/r1")["load_by_minute"] == [max(load["r1"][m::1440]) for m in range(1440)]
    assert call("GET", "/resources/r1?day=sun")["load_by_minute"] == load["r1"][-1440:]
    assert len(call("GET", "/unplaced")["unplaced"]) == unplaced
    assert 0 < unplaced < MACHINES * CHORES_EACH
    print(unplaced, "of", MACHINES * CHORES_EACH, "unplaced")


def check_runs(chores, at_least):
    """Adds up the dated runs in all the timetables."""
    limits = {resource["name"]: resource["limit"] for resource in call("GET", "/resources")["resources"]}
    steps = {resource: [] for resource in limits}
    count = 0
    for m in range(MACHINES):
        for run in call("GET", f"/machines/m{m}/timetable")["runs"]:
            count += 1
            first = datetime.datetime.fromisoformat(run["starts_at"].replace("Z", "+00:00")).timestamp()
            for resource, amount in chores[run["chore"]]["strains"].items():
                steps[resource] += [(first, amount), (first + 60 * run["minutes"], -amount)]

    for resource, changes in steps.items():
        used = itertools.accumulate(amount for _, amount in sorted(changes))
        assert max(used, default=0) <= limits[resource], resource
    assert count > at_least
    print(count, "runs in timetables")


def check_reopening(chores):
    """Closes a resource with issued runs, and reopens it at a limit that can bear only some at once."""
    def runs_on_it():
        timetables = [call("GET", f"/machines/m{m}/timetable") for m in range(MACHINES)]
        return sum("r30" in chores[run["chore"]]["strains"] for each in timetables for run in each["runs"])

    issued = runs_on_it()
    call("PUT", "/resources/r30", {"limit": 0})
    assert runs_on_it() == 0
    call("PUT", "/resources/r30", {"limit": 4})
    assert 0 < runs_on_it() <= issued
    print(runs_on_it(), "of", issued, "runs came back")


def check_renames(chores):
    """Renames machines with nine days of reports on each chore, one to a removed machine's name."""
    def timetables(names):
        return [call("GET", f"/machines/{name}/timetable") | {"machine": None} for name in names]

    def timetables_early_in_a_minute(names):
        """A run leaves its timetable when it begins, so two readings have to be in one minute."""
        while time.time() % 60 > 50:
            time.sleep(0.5)
        return timetables(names)

    now = datetime.datetime.now(datetime.timezone.utc)
    for name in ["m0", "m1"]:
        for chore, days in itertools.product(call("GET", f"/machines/{name}")["chores"], range(1, 10)):
            started = now - datetime.timedelta(days=days)
            report = {"started_at": started.isoformat(), "seconds": 60 * chores[chore]["minutes"]}
            call("POST", f"/machines/{name}/chores/{chore}/reports", report)

    names, longest = [f"m{m}" for m in range(MACHINES)], "z" * 253
    before = timetables_early_in_a_minute(names)
    call("POST", "/machines/m0/rename", {"to": "m1"}, 409)
    call("POST", "/machines/m0/rename", {"to": longest})
    assert timetables([longest] + names[1:]) == before

    call("DELETE", f"/machines/{longest}")
    call("PUT", "/machines/m0", {"chores": []})
    before = timetables_early_in_a_minute(names)
    call("POST", "/machines/m1/rename", {"to": longest})
    call("POST", f"/machines/{longest}/rename", {"to": "m1"})
    assert timetables(names) == before


def run(data, uses_week):
    slowest.clear()
    server = start(data)
    try:
        chores = declare_fleet(uses_week)
        for m in range(MACHINES):
            timetable = call("POST", f"/machines/m{m}/check-in?hours=24")
            assert not timetable["held_back"]

        last_week = datetime.datetime.now(datetime.timezone.utc) - datetime.timedelta(days=7)
        for line in timetable["daily"][:5]:
            reports = f"/machines/m{MACHINES - 1}/chores/{line['chore']}/reports"
            call("POST", reports, {"started_at": last_week.isoformat(), "seconds": 5 * 3600})
        call("GET", reports)
        call("DELETE", reports)
        call("PUT", "/resources/r0", {"limit": 1})
        call("PUT", "/chores/c1", chores["c1"] | {"hours": "01:00-05:00"})
        if uses_week:
            call("PUT", "/chores/c3", chores["c3"] | {"every": "week"})
            call("PUT", "/chores/c4", chores["c4"] | {"every": "day", "days": ["sat", "sun"]})
        call("POST", "/machines/m0/key")
        check_reopening(chores)
        check_renames(chores)
        call("DELETE", "/chores/c2")
        call("DELETE", "/resources/r0", status=409)
        call("GET", "/chores")
        call("GET", "/machines")

        server.kill()
        server.wait()
        server = start(data)
        check_plan(chores)
        check_runs(chores, MACHINES * CHORES_EACH / (5 if uses_week else 2))
        if not uses_week:
            # This is the most work of all, since each daily chore is then planned on seven days.
            print("slowest change so far: %.3f s" % max(slowest.values()))
            call("PUT", "/chores/c6", chores["c6"] | {"every": "week"})
            call("PUT", "/resources/r20", {"limit": 6})
            check_plan(chores)
    finally:
        server.kill()
        server.wait()
        for route, seconds in sorted(slowest.items()):
            print(f"{seconds:6.3f} s  {route}")


run("daily", uses_week=False)
run("weekly", uses_week=True)
