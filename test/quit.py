#!/usr/bin/env python3
"""Quits the built program after its job's file was deleted, or replaced by a named pipe."""
import fcntl
import os
import pty
import struct
import subprocess
import termios
import threading
import time

PROGRAM = os.environ["PROGRAM"]


def wait_until(is_done):
    deadline = time.monotonic() + 20
    while not is_done():
        assert time.monotonic() < deadline
        time.sleep(0.05)


def quit_after(name, meddle):
    """Saves a pipe of 100 mm, calls `meddle` and presses q."""
    terminal, device = pty.openpty()
    fcntl.ioctl(device, termios.TIOCSWINSZ, struct.pack("HHHH", 24, 80, 0, 0))
    program = subprocess.Popen(
        [PROGRAM, name],
        stdin=device,
        stdout=subprocess.PIPE,
        stderr=subprocess.PIPE,
        start_new_session=True,
        preexec_fn=lambda: fcntl.ioctl(0, termios.TIOCSCTTY, 0),
    )
    screen = bytearray()

    def drain_screen():
        while output := os.read(terminal, 65536):
            screen.extend(output)

    threading.Thread(target=drain_screen, daemon=True).start()
    try:
        wait_until(lambda: b"copper" in screen)
        os.write(terminal, b"e100\r")
        wait_until(lambda: os.path.exists(name) and '"length":1000' in open(name).read())
        meddle(name)
        os.write(terminal, b"q")
        sheet, errors = program.communicate(timeout=20)
    finally:
        program.kill()

    assert b"100 mm of 22 mm copper pipe" in sheet
    return program.returncode, sheet, errors


def replace_with_pipe(name):
    os.remove(name)
    os.mkfifo(name)


code, sheet, errors = quit_after("deleted.json", os.remove)
assert (code, errors) == (0, b"")
assert subprocess.check_output([PROGRAM, "--print", "deleted.json"]) == sheet

# Reading the pipe would wait for a writer forever.
code, sheet, errors = quit_after("piped.json", replace_with_pipe)
assert code == 1 and b"wasn't saved" in errors
