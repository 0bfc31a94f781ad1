#!/usr/bin/env python3
"""Quits the built program after its job's file was deleted, or replaced by a named pipe."""
import os

from job_files import printed
from terminal import open_job, wait_until


def quit_after(name, meddle):
    """Saves a pipe of 100 mm, calls `meddle` and presses q."""
    with open_job(name) as (program, press):
        press("e100\r")
        wait_until(lambda: os.path.exists(name) and '"length":1000' in open(name).read())
        meddle(name)
        press("q")
        sheet, errors = program.communicate(timeout=20)

    assert b"100 mm of 22 mm copper pipe" in sheet
    return program.returncode, sheet.decode(), errors


def replace_with_pipe(name):
    os.remove(name)
    os.mkfifo(name)


code, sheet, errors = quit_after("deleted.json", os.remove)
assert (code, errors) == (0, b"")
assert printed("deleted.json") == sheet

# Reading the pipe would wait for a writer forever.
code, sheet, errors = quit_after("piped.json", replace_with_pipe)
assert code == 1 and b"wasn't saved" in errors
