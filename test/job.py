#!/usr/bin/env python3
"""Draws a long run in the built program, with its output piped, and reprints it from its file."""
import fcntl
import os
import pty
import struct
import subprocess
import termios
import threading

PROGRAM = os.environ["PROGRAM"]
PIECES = 300

terminal, device = pty.openpty()
fcntl.ioctl(device, termios.TIOCSWINSZ, struct.pack("HHHH", 24, 80, 0, 0))
program = subprocess.Popen(
    [PROGRAM, "job.json"],
    stdin=device,
    stdout=subprocess.PIPE,
    start_new_session=True,
    preexec_fn=lambda: fcntl.ioctl(0, termios.TIOCSCTTY, 0),
)
has_drawn = threading.Event()


def drain_screen():
    while output := os.read(terminal, 65536):
        if b"copper" in output:
            has_drawn.set()


threading.Thread(target=drain_screen, daemon=True).start()
try:
    assert has_drawn.wait(20), "nothing was drawn"
    for piece in range(PIECES):
        os.write(terminal, f"{'ueun'[piece % 4]}{500 + piece}\r".encode())
    os.write(terminal, b"q")
    sheet = program.communicate(timeout=120)[0].decode()
finally:
    program.kill()

assert program.returncode == 0
assert "\x1b" not in sheet and "NOT READY" not in sheet

# Each elbow in 22 mm copper takes 12 mm from both of its pieces.
total = sum(500 + piece for piece in range(PIECES)) - (PIECES - 1) * 24
assert f"  {PIECES - 1} elbows\n  {total} mm of 22 mm copper pipe" in sheet
assert subprocess.check_output([PROGRAM, "--print", "job.json"]).decode() == sheet
assert os.listdir(".") == ["job.json"]
