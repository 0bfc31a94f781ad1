#!/usr/bin/env python3
"""Prints jobs of the longest pieces that can be typed, from stock, in the built program."""
import json
import os
import subprocess

PROGRAM = os.environ["PROGRAM"]
LONGEST = 2**32 - 1  # This is in tenths of a millimeter, as is all of a job's file.
PIECES = 300


def sheet_for(stock_length, allowance, socket):
    """The pieces climb like stairs, and every fitting has the same allowance."""
    ends = [{"low": at, "high": at + 1, "axis": ["east_west", "vertical"][at % 2]} for at in range(PIECES)]
    sketch = {
        "point_count": PIECES + 1,
        "steps": [{**step, "size": "medium"} for step in ends],
        "valves": [],
        "couplings": [],
        "measurements": [{**step, "length": LONGEST} for step in ends],
        "blank_size": "medium",
    }
    stock = {name: [allowance] * 3 for name in ["elbows", "valves", "couplings", "reducers"]}
    stock.update({name: [[allowance] * 3] * 3 for name in ["tee_runs", "tee_branches"]})
    stock.update(kind="copper", sockets=[socket] * 3, length=stock_length)
    with open("job.json", "w") as file:
        json.dump({"stet_version": 3, "sketch": sketch, "stock": stock}, file)
    return subprocess.check_output([PROGRAM, "--print", "job.json"], timeout=30).decode()


# 143,070 lengths of 3000 and their couplings come to 429,496,140, and the elbows take 2 more.
sheet = sheet_for(stock_length=30_000, allowance=10, socket=150)
assert sheet.count("  143070 × 3000 + 587.5\n") == PIECES - 2
assert f"  {PIECES * 143_070:,} couplings\n" in sheet

# The shortest stock makes billions of lengths from each piece.
sheet = sheet_for(stock_length=1, allowance=0, socket=0)
assert sheet.count(f"  {LONGEST} × 0.1\n") == PIECES
assert f"  {PIECES * (LONGEST - 1):,} couplings\n  {PIECES * LONGEST // 10} mm of" in sheet

sheet = sheet_for(stock_length=1, allowance=0, socket=LONGEST // 2)
assert sheet.count("can't be made up from stock") == PIECES and "couplings" not in sheet
