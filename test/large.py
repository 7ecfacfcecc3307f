#!/usr/bin/env python3
"""Plans a month for 500 basins along 200 stretches with the built program, and audits the plan."""
import json
import os
import random
import subprocess
from collections import Counter

HOURS = 720
rng = random.Random(1)

stretches = {}
for index in range(200):
    stretches[f"s{index}"] = {
        "name": f"s{index}",
        "capacity": [rng.randrange(2000, 3000) * 30 // (index + 3) for _ in range(HOURS)],
        "travel_hours": rng.randrange(3),
        "into": f"s{rng.randrange(max(0, index - 30), index)}" if index else None,
    }

basins = [
    {
        "name": f"b{index}",
        "capacity": 10_000,
        "storage": rng.randrange(8000, 10_001),
        "outlet_limit": rng.randrange(50, 400),
        "inflow": [rng.randrange(900 if hour % 200 > 170 else 20) for hour in range(HOURS)],
        "into": rng.choice(list(stretches)),
        "travel_hours": rng.randrange(5),
    }
    for index in range(500)
]

scenario = json.dumps({"stretches": list(stretches.values()), "basins": basins})


def drain(*options):
    command = [os.environ["PROGRAM"], *options]
    return subprocess.check_output(command, input=scenario, text=True)


plan = json.loads(drain("--json"))

released, flow, spills = Counter(), Counter(), []
for basin, schedule in zip(basins, plan["schedules"], strict=True):
    level = basin["storage"]
    for hour, (inflow, step) in enumerate(zip(basin["inflow"], schedule["steps"], strict=True)):
        level += inflow - step["release"] - step["spill"]
        assert step["storage"] == level and 0 <= level <= basin["capacity"]
        if step["spill"]:
            spills.append({"hour": hour, "basin": basin["name"], "volume": step["spill"]})
        name, arrival = basin["into"], hour + basin["travel_hours"]
        while name and step["release"] + step["spill"]:
            released[arrival, name] += step["release"]
            flow[arrival, name] += step["release"] + step["spill"]
            name, arrival = stretches[name]["into"], arrival + stretches[name]["travel_hours"]

floods = []
for (hour, name), volume in flow.items():
    capacity = stretches[name]["capacity"][min(hour, HOURS - 1)]
    assert released[hour, name] <= capacity
    if volume > capacity:
        floods.append((hour, name, volume - capacity))

assert spills and floods, "the storms should be too much for this county"
assert plan["spills"] == sorted(spills, key=lambda spill: spill["hour"])
assert sorted((f["hour"], f["stretch"], f["volume"]) for f in plan["floods"]) == sorted(floods)

# The tables have the same numbers as the JSON.
steps = [schedule["steps"] for schedule in plan["schedules"]]
tables = [
    [["Hour", *(basin["name"] for basin in basins)]]
    + [[hour, *(own[hour]["release"] for own in steps)] for hour in range(HOURS)],
    [["Basin", "Start", "Inflow", "Released", "Spilled", "End", "Capacity"]]
    + [
        [basin["name"], basin["storage"]]
        + [sum(step[column] for step in own) for column in ("inflow", "release", "spill")]
        + [own[-1]["storage"], basin["capacity"]]
        for basin, own in zip(basins, steps)
    ],
    [["Hour", "Basin", "Volume"]] + [[s["hour"], s["basin"], s["volume"]] for s in plan["spills"]],
    [["Hour", "Stretch", "Volume"]]
    + [[f["hour"], f["stretch"], f["volume"]] for f in plan["floods"]],
]
for section, table in zip(drain().split("\n\n"), tables, strict=True):
    title, *lines = section.splitlines()
    assert [line.split() for line in lines] == [list(map(str, row)) for row in table], title
