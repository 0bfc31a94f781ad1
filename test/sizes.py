#!/usr/bin/env python3
"""Prints jobs with a reducer in each side of a spiral, in the built program."""
import json
import os
import subprocess

PROGRAM = os.environ["PROGRAM"]
NOTES = ["is hidden behind", "along the same line", "didn't fit"]
SIZES = ["small", "medium", "large"]


def sheet_for(pieces):
    """Each piece is 500 mm, an elbow takes 10 of that, and a reducer takes 5."""
    steps, measurements = [], []
    for point in range(pieces):
        side = point // 2 % 4
        low, high = (point, point + 1) if side < 2 else (point + 1, point)
        ends = {"low": low, "high": high, "axis": ["east_west", "north_south"][side % 2]}
        steps.append({**ends, "size": SIZES[(point + 1) // 2 % 3]})
        measurements.append({**ends, "length": 5000})
    sketch = {
        "point_count": pieces + 1,
        "steps": steps,
        "valves": [],
        "couplings": list(range(1, pieces, 2)),
        "measurements": measurements,
        "blank_size": "medium",
    }
    stock = {name: [100] * 3 for name in ["elbows", "valves", "sockets", "couplings"]}
    stock.update(kind="copper", reducers=[50] * 3, tee_runs=[[100] * 3] * 3, tee_branches=[[100] * 3] * 3)
    with open("job.json", "w") as file:
        json.dump({"stet_version": 2, "sketch": sketch, "stock": stock}, file)
    return subprocess.check_output([PROGRAM, "--print", "job.json"], timeout=30).decode()


# Twenty pieces come out clear, with the size of each of their eleven sections.
sheet = sheet_for(pieces=20)
assert not any(note in sheet for note in NOTES)
assert [sheet.count(f"Ø{size}") for size in [15, 22, 28]] == [4, 4, 3]

# The first piece and the last are 15 mm, and each has an open end.
sheet = sheet_for(pieces=600)
assert "  100 elbows, 28\n  100 elbows, 22\n  99 elbows, 15\n" in sheet
assert all(f"  100 reducers, {pair}\n" in sheet for pair in ["28 to 22", "28 to 15", "22 to 15"])
assert f"  {200 * 485} mm of 22 mm copper pipe, plus waste\n  {200 * 485 + 20} mm of 15 mm" in sheet
