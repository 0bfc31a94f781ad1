#!/usr/bin/env python3
"""Draws a long run in the built program, with its output piped, and reprints it from its file."""
import os

from job_files import printed
from terminal import open_job

PIECES = 300

with open_job("job.json") as (program, press):
    for piece in range(PIECES):
        press(f"{'ueun'[piece % 4]}{500 + piece}\r")
    press("q")
    sheet = program.communicate(timeout=120)[0].decode()

assert program.returncode == 0
assert "\x1b" not in sheet and "NOT READY" not in sheet

# Each elbow in 22 mm copper takes 12 mm from both of its pieces.
total = sum(500 + piece for piece in range(PIECES)) - (PIECES - 1) * 24
assert f"  {PIECES - 1} elbows\n  {total} mm of 22 mm copper pipe" in sheet
assert printed("job.json") == sheet
assert os.listdir(".") == ["job.json"]
