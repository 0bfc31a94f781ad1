#!/usr/bin/env python3
"""Prints large jobs that go round and round one square, in the built program."""
import json
import os
import subprocess

PROGRAM = os.environ["PROGRAM"]
NOTES = ["is hidden behind", "along the same line", "didn't fit"]


def sheet_for(pieces, parts):
    """Each piece is measured in this many parts of 500 mm."""
    steps = []
    for point in range(pieces * parts):
        side = point // parts % 4
        low, high = (point, point + 1) if side < 2 else (point + 1, point)
        steps.append({"low": low, "high": high, "axis": ["east_west", "north_south"][side % 2]})
    measurements = [{**step, "length": 5000} for step in steps]
    sketch = {"point_count": len(steps) + 1, "steps": steps, "valves": [], "measurements": measurements}
    allowances = {"elbow": 120, "tee_run": 120, "tee_branch": 120, "valve": 200, "socket": 150}
    with open("job.json", "w") as file:
        json.dump({"sketch": sketch, "stock": {"pipe": "copper_22", "allowances": allowances}}, file)
    return subprocess.check_output([PROGRAM, "--print", "job.json"], timeout=30).decode()


# Twenty pieces come out clear, however many distances are on them.
sheet = sheet_for(pieces=20, parts=15)
assert not any(note in sheet for note in NOTES)
assert sheet.split("North is")[0].count("500") == 300

# A thousand can't be cleared quickly. Two of them meet unless they're on opposite sides of the
# square, or one follows the other.
sheet = sheet_for(pieces=1000, parts=1)
assert all(note in sheet for note in NOTES)
assert sheet.count("would meet") == 1000 * 999 // 2 - 2 * 250 * 250 - 999
assert sheet == sheet_for(pieces=1000, parts=1)
