#!/usr/bin/env python3
"""Routes a large archive against a grid of detailed areas, listed in two different orders.

Then it compares that table with one in which every answering point is renamed and some are emptied.
"""
import collections
import json
import math
import os
import random
import subprocess
import time

SIDE = 20  # The grid has SIDE * SIDE areas, each one degree square.
STEPS = 500  # corners along each side of an area
CALLS = int(os.environ.get("CALLS", 20_000))
rng = random.Random(1)


def name(x, y):
    return f"point-{(x * SIDE + y) * 7 % SIDE**2:03}"  # Names don't follow the grid's order.


def answering_point(x, y):
    steps = [step / STEPS for step in range(STEPS)]
    ring = [[x + s, y] for s in steps] + [[x + 1, y + s] for s in steps]
    ring += [[x + 1 - s, y + 1] for s in steps] + [[x, y + 1 - s] for s in steps]
    streets = [{"town": name(x, y), "street": f"Road {n}", "numbers": [1, 99]} for n in range(250)]
    return {"name": name(x, y), "polygons": [[ring]], "addresses": streets}


def message(fields, padding=""):
    return (
        "INVITE urn:service:sos SIP/2.0\r\nGeolocation: <cid:a>\r\n"
        f"Content-Type: multipart/mixed; boundary=b\r\n\r\n--b\r\n\r\nv=0\r\n{padding}--b\r\n"
        f"Content-Type: application/x-location-record\r\nContent-ID: <a>\r\n\r\n{fields}\r\n--b--\r\n"
    )


def random_call():
    """Returns a record and its answering point. Many positions are on edges or corners."""
    east, north = (rng.randrange(SIDE * 4 + 1) / 4 for _ in range(2))
    columns, rows = ([n for n in range(SIDE) if n <= at <= n + 1] for at in (east, north))
    point = min(name(x, y) for x in columns for y in rows)
    if rng.randrange(3) == 0:
        return f"town: {point}\r\nstreet: road {rng.randrange(250)}\r\nnumber: 5", point
    return f"latitude: {north}\r\nlongitude: {east}", point


os.mkdir("calls")
expected = []
for index in range(CALLS):
    fields, point = random_call()
    text = message(fields, "a=x\r\n" * 4_000_000 if index == 0 else "")
    if index % 5 == 1 and fields.startswith("latitude"):
        text = text[: -len("--b--\r\n")] + ["", "-", "--b-"][index % 3]  # It lacks its boundary.
    with open(f"calls/{index:07}", "w") as file:
        file.write(text)
    expected.append([f"{index:07}", "-", point, "location"])

points = [answering_point(x, y) for x in range(SIDE) for y in range(SIDE)]
reports = []
for _ in range(2):
    rng.shuffle(points)
    with open("table.json", "w") as file:
        file.write(json.dumps({"default": name(0, 0), "answering_points": points}))
    start = time.monotonic()
    reports.append(subprocess.check_output([os.environ["PROGRAM"], "table.json", "calls"], text=True))
    print(f"{CALLS} calls took {time.monotonic() - start:.1f} s")

assert [line.split("\t")[:4] for line in reports[0].splitlines()] == expected
assert reports[0] == reports[1]

# The new names sort as the old ones did, so only the emptied areas' calls change.
emptied = {name(x, y) for x in range(SIDE // 2) for y in range(SIDE)}
renamed = []
for point in points:
    area = {} if point["name"] in emptied else point
    renamed.append({**area, "name": f"new-{point['name']}", "formerly": point["name"]})
with open("new.json", "w") as file:
    file.write(json.dumps({"default": f"new-{name(0, 0)}", "answering_points": renamed}))


def columns(exit_code, *options):
    start = time.monotonic()
    command = [os.environ["PROGRAM"], *options, "new.json", "calls"]
    run = subprocess.run(command, capture_output=True, text=True)
    print(f"{' '.join(options) or 'the new report'} took {time.monotonic() - start:.1f} s")
    assert run.returncode == exit_code
    return [line.split("\t") for line in run.stdout.splitlines()]


pairs = list(zip((line.split("\t") for line in reports[0].splitlines()), columns(0)))
assert columns(4, "--since", "table.json") == [
    old[:2] + ["moved" if new[3] == "location" else "worse"] + old[2:] + new[2:]
    for old, new in pairs
    if old[2] in emptied
]

trips = collections.Counter((f"new-{old[2]}", new[2]) for old, new in pairs)
totals = []
for point in sorted(point["name"] for point in renamed):
    before, after = (sum(trips[trip] for trip in trips if trip[end] == point) for end in (0, 1))
    stayed = trips[point, point]
    totals.append(["point", point, *map(str, (before, before - stayed, after - stayed, after))])
totals += [["move", *trip, str(trips[trip])] for trip in sorted(trips) if trip[0] != trip[1]]
assert columns(4, "--since", "table.json", "--totals") == totals


def circle(radius, corners=200_000):
    angles = (math.tau * corner / corners for corner in range(corners))
    return [[radius * math.cos(angle), radius * math.sin(angle)] for angle in angles]


# This hole runs just outside its outline all the way round. Trying each pair of edges would take
# minutes.
with open("table.json", "w") as file:
    point = {"name": "a", "polygons": [[circle(10), circle(10.001)]]}
    file.write(json.dumps({"default": "a", "answering_points": [point]}))
run = subprocess.run([os.environ["PROGRAM"], "table.json", "calls"], capture_output=True, timeout=30)
assert (run.returncode, run.stdout) == (2, b"") and b"is a hole" in run.stderr
