#!/usr/bin/env python3
"""Prints jobs with a reducer in each side of a spiral, in the built program."""
from job_files import NOTES, copper, in_second_format, job_of, round_a_square, sheet_for

SIZES = ["small", "medium", "large"]


def spiral(pieces):
    """Each piece is 500 mm, an elbow takes 10 of that, and a reducer takes 5."""
    return job_of(
        [round_a_square(point, side=point // 2) for point in range(pieces)],
        length=5000,
        figures={**copper(allowance=100, socket=100), "reducers": [50] * 3},
        sizes=[SIZES[(point + 1) // 2 % 3] for point in range(pieces)],
        couplings=range(1, pieces, 2),
    )


# Twenty pieces come out clear, with the size of each of their eleven sections.
sheet = sheet_for(spiral(pieces=20))
assert not any(note in sheet for note in NOTES)
assert [sheet.count(f"Ø{size}") for size in [15, 22, 28]] == [4, 4, 3]

# The first piece and the last are 15 mm, and each has an open end.
sheet = sheet_for(spiral(pieces=600))
assert "  100 elbows, 28\n  100 elbows, 22\n  99 elbows, 15\n" in sheet
assert all(f"  100 reducers, {pair}\n" in sheet for pair in ["28 to 22", "28 to 15", "22 to 15"])
assert f"  {200 * 485} mm of 22 mm copper pipe, plus waste\n  {200 * 485 + 20} mm of 15 mm" in sheet
assert sheet == sheet_for(in_second_format(spiral(pieces=600)))
