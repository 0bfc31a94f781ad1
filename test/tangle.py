#!/usr/bin/env python3
"""Prints large jobs that go round and round one square, in the built program."""
from job_files import NOTES, copper, in_first_format, job_of, round_a_square, sheet_for


def tangle(pieces, parts):
    """Each piece is measured in this many parts of 500 mm."""
    steps = [round_a_square(point, side=point // parts) for point in range(pieces * parts)]
    return job_of(steps, length=5000, figures=copper(allowance=120, socket=150))


# Twenty pieces come out clear, however many distances are on them.
sheet = sheet_for(tangle(pieces=20, parts=15))
assert not any(note in sheet for note in NOTES)
assert sheet.split("North is")[0].count("500") == 300

# A thousand can't be cleared quickly. Two of them meet unless they're on opposite sides of the
# square, or one follows the other.
sheet = sheet_for(tangle(pieces=1000, parts=1))
assert all(note in sheet for note in NOTES)
assert sheet.count("would meet") == 1000 * 999 // 2 - 2 * 250 * 250 - 999

# A job always prints the same way, whatever format its file is in.
assert sheet == sheet_for(in_first_format(tangle(pieces=1000, parts=1)))
