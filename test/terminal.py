"""Runs the built program on a terminal of its own, for the scripts beside this file."""
import contextlib
import fcntl
import os
import pty
import struct
import subprocess
import termios
import threading
import time


def wait_until(is_done):
    deadline = time.monotonic() + 20
    while not is_done():
        assert time.monotonic() < deadline, "it took too long"
        time.sleep(0.05)


@contextlib.contextmanager
def open_job(name):
    """Gives the program, once it has drawn its screen, and a function that types keys into it.

    The screen is 80 by 24. The program's output and errors go to pipes.
    """
    terminal, device = pty.openpty()
    fcntl.ioctl(device, termios.TIOCSWINSZ, struct.pack("HHHH", 24, 80, 0, 0))
    program = subprocess.Popen(
        [os.environ["PROGRAM"], name],
        stdin=device,
        stdout=subprocess.PIPE,
        stderr=subprocess.PIPE,
        start_new_session=True,
        preexec_fn=lambda: fcntl.ioctl(0, termios.TIOCSCTTY, 0),
    )
    screen = bytearray()

    def drain_screen():
        while output := os.read(terminal, 65536):
            screen.extend(output)

    threading.Thread(target=drain_screen, daemon=True).start()
    try:
        wait_until(lambda: b"copper" in screen)
        yield program, lambda keys: os.write(terminal, keys.encode())
    finally:
        program.kill()
