"""Writes jobs that would take too long to type, and prints them with the built program.

Jobs are in today's format, and their lengths are in tenths of a millimeter. The older formats are
only for checking that a large file in one of them prints the same sheet.
"""
import json
import os
import subprocess

NOTES = ["is hidden behind", "along the same line", "didn't fit"]


def printed(name):
    return subprocess.check_output([os.environ["PROGRAM"], "--print", name], timeout=30).decode()


def sheet_for(job):
    with open("job.json", "w") as file:
        json.dump(job, file)
    return printed("job.json")


def round_a_square(point, side):
    """Returns the step from a point to the next, on a run that goes east, north, west and south."""
    low, high = (point, point + 1) if side % 4 < 2 else (point + 1, point)
    return {"low": low, "high": high, "axis": ["east_west", "north_south"][side % 2]}


def copper(allowance, socket, stock_length=0):
    """Returns the figures for a job whose fittings all have the same allowance."""
    return {
        "kind": "copper",
        **{name: [allowance] * 3 for name in ["elbows", "valves", "couplings", "reducers"]},
        **{name: [[allowance] * 3] * 3 for name in ["tee_runs", "tee_branches"]},
        "sockets": [socket] * 3,
        "length": stock_length,
    }


def job_of(steps, length, figures, sizes=None, couplings=()):
    """Each step is measured to be this long. With no sizes, they're all 22 mm."""
    sketch = {
        "point_count": len(steps) + 1,
        "steps": [{**step, "size": sizes[at] if sizes else "medium"} for at, step in enumerate(steps)],
        "valves": [],
        "couplings": list(couplings),
        "measurements": [{**step, "length": length} for step in steps],
        "blank_size": "medium",
    }
    return {"stet_version": 3, "sketch": sketch, "stock": figures}


def without(record, *names):
    return {name: value for name, value in record.items() if name not in names}


def in_second_format(job):
    """The job has to have no stock length."""
    return {**job, "stet_version": 2, "stock": without(job["stock"], "length")}


def in_first_format(job):
    """The job has to be all 22 mm copper, with no stock length and no couplings."""
    sketch, figures = without(job["sketch"], "couplings", "blank_size"), job["stock"]
    sketch["steps"] = [without(step, "size") for step in sketch["steps"]]
    allowances = {
        "elbow": figures["elbows"][1],
        "tee_run": figures["tee_runs"][1][1],
        "tee_branch": figures["tee_branches"][1][1],
        "valve": figures["valves"][1],
        "socket": figures["sockets"][1],
    }
    return {"sketch": sketch, "stock": {"pipe": "copper_22", "allowances": allowances}}
