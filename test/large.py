#!/usr/bin/env python3
"""Plans a month for 500 basins along 200 stretches with the built program, and audits the plan."""
import json
import os
import random
import subprocess
from bisect import bisect_right
from collections import Counter
from itertools import accumulate

HOURS = 720
rng = random.Random(1)

stretches = {}
for index in range(200):
    stretches[f"s{index}"] = {
        "name": f"s{index}",
        "capacity": [rng.randrange(2000, 3000) * 30 // (index + 3) for _ in range(HOURS)],
        "travel_hours": rng.randrange(3),
        "into": f"s{rng.randrange(max(0, index - 30), index)}" if index else None,
    }

basins = [
    {
        "name": f"b{index}",
        "capacity": 10_000,
        "storage": rng.randrange(8000, 10_001),
        "outlet_limit": rng.randrange(50, 400),
        "inflow": [rng.randrange(900 if hour % 200 > 170 else 20) for hour in range(HOURS)],
        "into": rng.choice(list(stretches)),
        "travel_hours": rng.randrange(5),
    }
    for index in range(500)
]

scenario = json.dumps({"stretches": list(stretches.values()), "basins": basins})


def drain(*options):
    command = [os.environ["PROGRAM"], *options]
    return subprocess.check_output(command, input=scenario, text=True)


def capacity_at(hour, name):
    return stretches[name]["capacity"][min(hour, HOURS - 1)]


plan = json.loads(drain("--json"))

released, flow, spills = Counter(), Counter(), []
for basin, schedule in zip(basins, plan["schedules"], strict=True):
    level = basin["storage"]
    for hour, (inflow, step) in enumerate(zip(basin["inflow"], schedule["steps"], strict=True)):
        level += inflow - step["release"] - step["spill"]
        assert step["storage"] == level and 0 <= level <= basin["capacity"]
        if step["spill"]:
            spills.append({"hour": hour, "basin": basin["name"], "volume": step["spill"]})
        name, arrival = basin["into"], hour + basin["travel_hours"]
        while name and step["release"] + step["spill"]:
            released[arrival, name] += step["release"]
            flow[arrival, name] += step["release"] + step["spill"]
            name, arrival = stretches[name]["into"], arrival + stretches[name]["travel_hours"]

floods = []
for (hour, name), volume in flow.items():
    capacity = capacity_at(hour, name)
    assert released[hour, name] <= capacity
    if volume > capacity:
        floods.append((hour, name, volume - capacity))

assert spills and floods, "the storms should be too much for this county"
assert plan["spills"] == sorted(spills, key=lambda spill: spill["hour"])
assert sorted((f["hour"], f["stretch"], f["volume"]) for f in plan["floods"]) == sorted(floods)


def journey(basin):
    """Each stretch that a basin's water passes, and the hours that it takes to get there."""
    name, delay = basin["into"], basin["travel_hours"]
    while name:
        yield name, delay
        name, delay = stretches[name]["into"], delay + stretches[name]["travel_hours"]


def places_in_line(index, basin, steps, route):
    """For each hour, the places of the last unit released and of the next. The least goes first."""
    full = basin["capacity"]
    totals = [0, *accumulate(basin["inflow"])]
    safe = full  # any more at the end of the hour would add to a spill, even with the gate open
    for hour in reversed(range(HOURS)):
        step = steps[hour]
        room = full - (steps[hour - 1]["storage"] if hour else basin["storage"])
        overflow = bisect_right(totals, totals[hour] + room)
        hours_left = overflow - hour if overflow <= HOURS else float("inf")
        margin = hours_left, room - (totals[-1] - totals[hour]), index
        limits = full, safe, full - (totals[-1] - totals[hour + 1]), -float("inf")
        kept = step["storage"] + step["spill"]
        yield hour, *(
            (next(turn for turn, limit in enumerate(limits) if level > limit), margin, -level)
            for level in (kept + 1, kept)
        )
        gate = min(basin["outlet_limit"], *(capacity_at(hour + d, name) for name, d in route))
        safe = max(0, min(full, safe + gate - step["inflow"]))


# A basin that's held back has a full stretch below it, in which all releases were more urgent.
last_granted, held_back = {}, []
for index, (basin, schedule) in enumerate(zip(basins, plan["schedules"])):
    route = list(journey(basin))
    for hour, granted, refused in places_in_line(index, basin, schedule["steps"], route):
        step = schedule["steps"][hour]
        for name, delay in route if step["release"] else []:
            arrival = hour + delay, name
            last_granted[arrival] = max(granted, last_granted.get(arrival, ()))
        if step["storage"] + step["spill"] and step["release"] < basin["outlet_limit"]:
            held_back.append((hour, route, refused, released if step["spill"] else flow))

assert {refused[0] for _, _, refused, _ in held_back} == {0, 1, 2, 3}, "all rounds should run short"
for hour, route, refused, taken in held_back:
    assert any(
        taken[hour + delay, name] >= capacity_at(hour + delay, name)
        and last_granted.get((hour + delay, name), ()) < refused
        for name, delay in route
    ), (hour, refused)

# The tables have the same numbers as the JSON.
steps = [schedule["steps"] for schedule in plan["schedules"]]
tables = [
    [["Hour", *(basin["name"] for basin in basins)]]
    + [[hour, *(own[hour]["release"] for own in steps)] for hour in range(HOURS)],
    [["Basin", "Start", "Inflow", "Released", "Spilled", "End", "Capacity"]]
    + [
        [basin["name"], basin["storage"]]
        + [sum(step[column] for step in own) for column in ("inflow", "release", "spill")]
        + [own[-1]["storage"], basin["capacity"]]
        for basin, own in zip(basins, steps)
    ],
    [["Hour", "Basin", "Volume"]] + [[s["hour"], s["basin"], s["volume"]] for s in plan["spills"]],
    [["Hour", "Stretch", "Volume"]]
    + [[f["hour"], f["stretch"], f["volume"]] for f in plan["floods"]],
]
for section, table in zip(drain().split("\n\n"), tables, strict=True):
    title, *lines = section.splitlines()
    assert [line.split() for line in lines] == [list(map(str, row)) for row in table], title
