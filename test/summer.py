#!/usr/bin/env python3
"""Logs a whole summer in the built server, with the days out of order, and then corrects, strikes
out and restores some of it. Under each of two rules, it compares every tree's condition, every
shortfall and every truck's account with a plain day-by-day count. Then it plans the
longest day that it can, and compares the rounds too. Last comes the longest run, past 500 dead trees."""
import collections
import datetime
import http.client
import json
import math
import os
import random
import subprocess
import tempfile
import time
import zoneinfo

DAYS, PARKS, TREES_IN_A_PARK, TREES_IN_A_PLANTING, LOADS_A_DAY = 150, 10, 100, 25, 3
PORT = int(os.environ["PORT"])
EMAIL, PASSWORD = "sue@example.com", "a-long-dry-summer"
NOW = datetime.datetime.now(datetime.timezone.utc)
START = NOW.replace(minute=0, second=0, microsecond=0) - datetime.timedelta(DAYS)

USUAL_RULE = {"small": 5, "medium": 10, "large": 15, "rain_for_a_day": 4, "thirsty_after": 5,
              "parched_after": 10, "tankload": 2000, "time_zone": "UTC"}
# By the usual rule a tree soon forgets its past. By this one, a run can still show months later.
LONG_RULE = {"small": 11, "medium": 17, "large": 29, "rain_for_a_day": 7, "thirsty_after": 30,
             "parched_after": 100, "tankload": 1700, "time_zone": "America/Chicago"}


class Client:
    def __init__(self):
        self.connection = http.client.HTTPConnection("127.0.0.1", PORT, timeout=60)
        self.headers = {"content-type": "application/json", "origin": f"http://127.0.0.1:{PORT}"}
        for _ in range(300):
            try:
                self.connection.connect()
                break
            except ConnectionRefusedError:
                time.sleep(0.1)
        self.call("account/sign_in", email=EMAIL, password=PASSWORD)

    def call(self, name, **arguments):
        self.connection.request("POST", f"/_calls/{name}", json.dumps(arguments), self.headers)
        reply = self.connection.getresponse()
        body = reply.read()
        assert reply.status == 200, (name, reply.status, body)
        if cookies := reply.headers.get_all("set-cookie"):
            self.headers["cookie"] = "; ".join(cookie.split(";")[0] for cookie in cookies)
        return json.loads(body)


class Summer:
    """Makes each change in the server, and keeps its own copy of what now stands."""

    def __init__(self, client):
        self.call, self.rng = client.call, random.Random(1)
        self.trucks = [self.call("trucks/add", details={"name": name, "capacity": 2000}) for name in "ABC"]
        self.parks = {}  # each park's tags, by its id
        self.living = {}  # each tree's size and planting day, by its tag
        self.entries = {}  # the time, kind and details of each entry that isn't struck out, by its number
        for n in range(PARKS):
            self.add_park(n, TREES_IN_A_PARK)

    def add_park(self, n, count):
        park = self.call("parks/add", details={"name": f"Park {n}", "position": {"east": n, "north": 0}})
        self.parks[park] = range(n * TREES_IN_A_PARK + 1, n * TREES_IN_A_PARK + count + 1)
        for first in self.parks[park][::TREES_IN_A_PLANTING]:
            size = self.rng.choice(["small", "medium", "large"])
            planted = START.date() - datetime.timedelta(self.rng.randint(1, 20))
            tags = {"first": first, "last": first + TREES_IN_A_PLANTING - 1}
            stock = {"species": "Oak", "size": size, "planted_on": str(planted)}
            self.call("plantings/add", park_id=park, planting={"tags": tags, "stock": stock})
            self.living.update(dict.fromkeys(each_tag(tags), (size, planted)))

    def any_twenty_trees(self):
        first = self.rng.choice(self.rng.choice(list(self.parks.values()))[:-19])
        return {"first": first, "last": first + 19}

    def log(self, day, hour, kind, **details):
        at = START + datetime.timedelta(days=day, hours=hour)
        number = self.call("logging/add", done={kind: details}, at=at.isoformat())
        self.entries[number] = (at, kind, details)

    def log_every_day(self):
        for day in self.rng.sample(range(DAYS), DAYS):
            # The work goes round the clock, so the time zone decides which day some of it is on.
            for load, truck in enumerate(self.trucks * LOADS_A_DAY):
                hour, each = 2.5 * load, self.rng.randint(20, 99)
                self.log(day, hour, "fill", truck_id=truck, liters=2000)
                self.log(day, hour + 1, "dump", truck_id=truck, liters=2000 - 20 * each)
                self.log(day, hour, "run", truck_id=truck, tags=self.any_twenty_trees(), liters_each=each)
            # Some days have a reading for every park, as well as one from a park's own gauge.
            for park in [self.rng.choice(list(self.parks))] + [None] * (day % 8 == 0):
                self.log(day, self.rng.randrange(24), "rain", park_id=park, depth=self.rng.randint(0, 30))

    def correct_some(self):
        for number in self.rng.sample(list(self.entries), 400):
            at, kind, details = self.entries[number]
            # Taking less water, or taking it later, never overdraws a tank.
            if kind == "run":
                details = {**details, "tags": self.any_twenty_trees(), "liters_each": details["liters_each"] - 7}
            elif kind == "dump":
                details = {**details, "liters": details["liters"] - 7}
            elif kind == "rain":
                details = {"park_id": self.rng.choice([None, *self.parks]), "depth": details["depth"] + 7}
            else:
                continue
            at = min(at + datetime.timedelta(hours=self.rng.randrange(72)), START + datetime.timedelta(DAYS))
            was = self.call("log/history", number=number)["entry"]["says"]["report"]
            now = {"at": at.isoformat(), "work": {kind: details}}
            self.call("logging/correct", number=number, change={"was": was, "now": now})
            self.entries[number] = (at, kind, details)

    def set_struck(self, number, is_struck):
        seen = self.call("log/history", number=number)["revision"]
        self.call("logging/set_struck", seen=seen, is_struck=is_struck)

    def strike_some_out(self):
        struck = self.rng.sample([number for number, (_, kind, _) in self.entries.items() if kind != "fill"], 200)
        for number in struck:
            self.set_struck(number, True)
        for number in struck[:50]:
            self.set_struck(number, False)
        for number in struck[50:]:
            del self.entries[number]

    def write_some_off(self):
        for tag in self.rng.sample(list(self.living), 40):
            self.call("trees/set_written_off", tag=tag, is_written_off=True)
            del self.living[tag]

    def water_the_longest_row(self):
        self.add_park(PARKS, 1000)
        row = list(self.parks.values())[-1]
        trees, dead = dict(self.living), sorted(self.rng.sample(row, 500))
        for tag in dead:
            self.call("trees/set_written_off", tag=tag, is_written_off=True)
            del self.living[tag]
        run = {"truck_id": self.trucks[0], "tags": {"first": row[0], "last": row[-1]}, "liters_each": 4}
        self.log(DAYS, 0, "fill", truck_id=self.trucks[0], liters=2000)
        number = self.call("logging/add", done={"run": run})
        saved = self.call("log/history", number=number)["entry"]["says"]["report"]
        assert saved["work"]["run"]["skipped"] == dead
        at = datetime.datetime.fromisoformat(saved["at"].replace("Z", "+00:00"))
        self.entries[number] = (at, "run", {**run, "skipped": dead})

        # It can still be given a note once its tank is smaller.
        tank = {"name": "A", "capacity": 2000}
        self.call("trucks/update", id=self.trucks[0], change={"was": tank, "now": {**tank, "capacity": 1000}})
        self.call("logging/correct", number=number, change={"was": saved, "now": {**saved, "note": "Old tank"}})

        # These come back into the summary, without the water that they never got.
        for tag in dead[::5]:
            self.call("trees/set_written_off", tag=tag, is_written_off=False)
            self.living[tag] = trees[tag]


def each_tag(tags):
    return range(tags["first"], tags["last"] + 1)


def watered_by(run):
    return [tag for tag in each_tag(run["tags"]) if tag not in run.get("skipped", [])]


def count_conditions(summer, rule, today):
    """Returns each living tree's need, level and last watering, by its tag."""
    poured, rained = collections.defaultdict(list), collections.defaultdict(list)
    for at, kind, details in summer.entries.values():
        day = at.astimezone(zoneinfo.ZoneInfo(rule["time_zone"])).date()
        if kind == "run":
            for tag in watered_by(details):
                poured[tag, day].append(details["liters_each"])
        elif kind == "rain":
            rained[details["park_id"], day].append(details["depth"])

    conditions = {}
    park_of = {tag: park for park, tags in summer.parks.items() for tag in tags}
    for tag, (size, day) in summer.living.items():
        daily, need, last_watered = rule[size], 0, str(day) if poured[tag, day] else None
        while day < today:
            day += datetime.timedelta(1)
            depths = rained[park_of[tag], day] or rained[None, day]
            given = sum(poured[tag, day]) + sum(daily * depth // rule["rain_for_a_day"] for depth in depths)
            need = max(0, min(need + daily, daily * rule["parched_after"]) - given)
            last_watered = str(day) if poured[tag, day] else last_watered
        days = need // daily
        level = "parched" if days >= rule["parched_after"] else "thirsty" if days >= rule["thirsty_after"] else "fine"
        conditions[tag] = (need, level, last_watered)
    return conditions


def count_shortfall(rule, conditions):
    needs = [need for need, level, _ in conditions if level != "fine"]
    return {"trees": len(needs), "liters": sum(needs), "tankloads": math.ceil(sum(needs) * 10 / rule["tankload"]) / 10}


def check_summary(summer, rule):
    started = time.monotonic()
    summary = summer.call("summary/overall")
    print(f"The summary took {(time.monotonic() - started) * 1000:.0f} ms.")
    conditions = count_conditions(summer, rule, datetime.date.fromisoformat(summary["today"]))
    assert summary["shortfall"] == count_shortfall(rule, conditions.values())
    assert sorted(park["id"] for park in summary["parks"]) == sorted(summer.parks)
    for park in summary["parks"]:
        counted = [(tag, conditions[tag]) for tag in summer.parks[park["id"]] if tag in conditions]
        shown = [
            (tag, tuple(stretch["condition"].get(part) for part in ["need", "level", "last_watered"]))
            for stretch in park["stretches"]
            for tag in each_tag(stretch["tags"])
        ]
        assert sorted(shown) == counted
        assert park["tree_count"] == len(counted)
        assert park["shortfall"] == count_shortfall(rule, [condition for _, condition in counted])


def check_trucks(summer):
    liters = collections.Counter()
    for _, kind, details in summer.entries.values():
        if kind == "run":
            liters[details["truck_id"], kind] += len(watered_by(details)) * details["liters_each"]
        elif kind != "rain":
            liters[details["truck_id"], kind] += details["liters"]
    counted = {}
    for truck in summer.trucks:
        loaded, poured, dumped = (liters[truck, kind] for kind in ["fill", "run", "dump"])
        counted[truck] = {"loaded": loaded, "poured": poured, "dumped": dumped, "aboard": loaded - poured - dumped}
    assert {truck["id"]: truck["balance"] for truck in summer.call("trucks/list")} == counted


def check_plan(summer, rule):
    plan = summer.call("plan/preview", quotas=[{"truck_id": truck, "stops": 10} for truck in summer.trucks])
    assert [stop["truck_id"] for stop in plan["stops"]] == summer.trucks * 10
    proposals = [
        {"truck_id": stop["truck_id"], "park_id": stop["offer"]["park_id"], "tags": tags_in(stop["offer"])}
        for stop in plan["stops"]
    ]
    taken = [tag for proposal in proposals for tag in proposal["tags"]]
    assert len(taken) == len(set(taken))
    assert not summer.call("stops/are_mine", proposals=proposals)
    summer.call("plan/save", proposals=proposals)
    assert summer.call("stops/are_mine", proposals=proposals)

    board = summer.call("rounds/board")
    conditions = count_conditions(summer, rule, datetime.date.fromisoformat(board["summary"]["today"]))
    untaken = count_shortfall(rule, [condition for tag, condition in conditions.items() if tag not in taken])
    assert board["untaken_loads"] == plan["untaken_loads"] == untaken["tankloads"]
    for truck, shown in zip(summer.trucks, board["rounds"]):
        asked = [proposal["tags"] for proposal in proposals if proposal["truck_id"] == truck]
        assert [tags_in(stop) for stop in shown["stops"]] == asked
        assert [stop["liters"] for stop in shown["stops"]] == [sum(conditions[tag][0] for tag in tags) for tags in asked]
        offers = summer.call("advice/for_truck", chosen_id=truck, start="the_yard")["stops"]
        assert offers and not any(tag in taken for offer in offers for tag in tags_in(offer))


def tags_in(stop):
    return [tag for run in stop["runs"] for tag in each_tag(run["tags"])]


def play(summer):
    summer.log_every_day()
    check_summary(summer, USUAL_RULE)
    check_trucks(summer)

    summer.correct_some()
    summer.strike_some_out()
    summer.write_some_off()
    check_summary(summer, USUAL_RULE)
    check_trucks(summer)

    summer.call("rule/update", change={"was": USUAL_RULE, "now": LONG_RULE})
    check_summary(summer, LONG_RULE)
    check_plan(summer, LONG_RULE)
    check_summary(summer, LONG_RULE)
    check_trucks(summer)

    summer.water_the_longest_row()
    check_summary(summer, LONG_RULE)
    check_trucks(summer)


with tempfile.TemporaryDirectory() as folder:
    settings = {**os.environ, "DATA": f"{folder}/data", "ADMIN_EMAIL": EMAIL, "ADMIN_PASSWORD": PASSWORD}
    server = subprocess.Popen([os.environ["PROGRAM"]], env=settings, stderr=subprocess.DEVNULL)
    try:
        play(Summer(Client()))
    finally:
        server.terminate()
        server.wait()
