#!/usr/bin/env python3
"""Prints jobs of the longest pieces that can be typed, from stock, in the built program."""
from job_files import copper, job_of, sheet_for

LONGEST = 2**32 - 1
PIECES = 300


def stairs(figures):
    steps = [{"low": at, "high": at + 1, "axis": ["east_west", "vertical"][at % 2]} for at in range(PIECES)]
    return job_of(steps, LONGEST, figures)


# 143,070 lengths of 3000 and their couplings come to 429,496,140, and the elbows take 2 more.
sheet = sheet_for(stairs(copper(stock_length=30_000, allowance=10, socket=150)))
assert sheet.count("  143070 × 3000 + 587.5\n") == PIECES - 2
assert f"  {PIECES * 143_070:,} couplings\n" in sheet

# The shortest stock makes billions of lengths from each piece.
sheet = sheet_for(stairs(copper(stock_length=1, allowance=0, socket=0)))
assert sheet.count(f"  {LONGEST} × 0.1\n") == PIECES
assert f"  {PIECES * (LONGEST - 1):,} couplings\n  {PIECES * LONGEST // 10} mm of" in sheet

sheet = sheet_for(stairs(copper(stock_length=1, allowance=0, socket=LONGEST // 2)))
assert sheet.count("can't be made up from stock") == PIECES and "couplings" not in sheet
