#!/usr/bin/env python3
"""Logs a whole summer in the built server, with the days out of order, and compares every tree's
need and every truck's account with a plain day-by-day count."""
import collections
import datetime
import http.client
import json
import os
import random
import subprocess
import tempfile
import time

DAYS, PARKS, TREES_IN_A_PARK, LOADS_A_DAY = 150, 10, 100, 3
PORT = int(os.environ["PORT"])
EMAIL, PASSWORD = "sue@example.com", "a-long-dry-summer"
PLANTED = datetime.datetime.now(datetime.timezone.utc).date() - datetime.timedelta(DAYS)


class Client:
    def __init__(self):
        self.connection = http.client.HTTPConnection("127.0.0.1", PORT, timeout=60)
        self.headers = {"content-type": "application/json", "origin": f"http://127.0.0.1:{PORT}"}
        for _ in range(300):
            try:
                self.connection.connect()
                break
            except ConnectionRefusedError:
                time.sleep(0.1)
        self.call("account/sign_in", email=EMAIL, password=PASSWORD)

    def call(self, name, **arguments):
        self.connection.request("POST", f"/_calls/{name}", json.dumps(arguments), self.headers)
        reply = self.connection.getresponse()
        body = reply.read()
        assert reply.status == 200, (name, reply.status, body)
        if cookies := reply.headers.get_all("set-cookie"):
            self.headers["cookie"] = "; ".join(cookie.split(";")[0] for cookie in cookies)
        return json.loads(body)

    def log(self, day, hour, **done):
        self.call("logging/add", done=done, at=f"{PLANTED + datetime.timedelta(day)}T{hour:02}:00:00Z")


def set_up(client):
    """Returns the trucks' ids, and each park's tags by its id."""
    trucks = [client.call("trucks/add", details={"name": name, "capacity": 2000}) for name in "ABC"]
    stock = {"species": "Oak", "size": "medium", "planted_on": str(PLANTED)}
    parks = {}
    for n in range(PARKS):
        park = client.call("parks/add", details={"name": f"Park {n}", "position": {"east": n, "north": 0}})
        tags = parks[park] = range(n * TREES_IN_A_PARK + 1, (n + 1) * TREES_IN_A_PARK + 1)
        planting = {"tags": {"first": tags[0], "last": tags[-1]}, "stock": stock}
        client.call("plantings/add", park_id=park, planting=planting)
    return trucks, parks


def log_summer(client, trucks, parks):
    """Returns the liters that each tree got on each day, and the liters that each truck poured."""
    rng, received, poured = random.Random(1), collections.Counter(), collections.Counter()
    for day in rng.sample(range(DAYS), DAYS):
        for load, truck in enumerate(trucks * LOADS_A_DAY):
            first, each = rng.choice(rng.choice(list(parks.values()))[:-19]), rng.randint(20, 99)
            tags = {"first": first, "last": first + 19}
            client.log(day, 7 + load, fill={"truck_id": truck, "liters": 2000})
            client.log(day, 8 + load, dump={"truck_id": truck, "liters": 2000 - 20 * each})
            client.log(day, 7 + load, run={"truck_id": truck, "tags": tags, "liters_each": each})
            received.update({(tag, day): each for tag in range(first, first + 20)})
            poured[truck] += 20 * each
        park, millimeters = rng.choice(list(parks)), rng.randint(1, 30)
        client.log(day, 6, rain={"park_id": park, "depth": millimeters})
        received.update({(tag, day): millimeters * 10 // 4 for tag in parks[park]})
    return received, poured


def check_needs(client, received):
    started = time.monotonic()
    summary = client.call("summary/overall")
    print(f"The summary took {(time.monotonic() - started) * 1000:.0f} ms.")
    shown = {
        tag: stretch["condition"]["need"]
        for park in summary["parks"]
        for stretch in park["stretches"]
        for tag in range(stretch["tags"]["first"], stretch["tags"]["last"] + 1)
    }
    needs = dict.fromkeys(range(1, PARKS * TREES_IN_A_PARK + 1), 0)
    for day in range(1, (datetime.date.fromisoformat(summary["today"]) - PLANTED).days + 1):
        needs = {tag: max(0, min(need + 10, 100) - received[tag, day]) for tag, need in needs.items()}
    assert shown == needs
    assert summary["shortfall"]["liters"] == sum(need for need in needs.values() if need >= 50)


def check_trucks(client, poured):
    loaded = DAYS * LOADS_A_DAY * 2000
    assert {truck["id"]: truck["balance"] for truck in client.call("trucks/list")} == {
        truck: {"loaded": loaded, "poured": liters, "dumped": loaded - liters, "aboard": 0}
        for truck, liters in poured.items()
    }


with tempfile.TemporaryDirectory() as folder:
    settings = {**os.environ, "DATA": f"{folder}/data", "ADMIN_EMAIL": EMAIL, "ADMIN_PASSWORD": PASSWORD}
    server = subprocess.Popen([os.environ["PROGRAM"]], env=settings, stderr=subprocess.DEVNULL)
    try:
        supervisor = Client()
        received_by_tree, poured_by_truck = log_summer(supervisor, *set_up(supervisor))
        check_needs(supervisor, received_by_tree)
        check_trucks(supervisor, poured_by_truck)
    finally:
        server.terminate()
        server.wait()
