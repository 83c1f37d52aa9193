"""Runs the built program, $PROGRAM, on a pseudo-terminal of its own."""
import fcntl
import os
import pty
import re
import select
import struct
import subprocess
import termios
import time

ESCAPE_SEQUENCE = re.compile(r"\x1b\[[0-9;?<>=]*[a-zA-Z]")
REDRAW = "\x0c"


class Terminal:
    def __init__(self, folder):
        self.keyboard, screen = pty.openpty()
        fcntl.ioctl(screen, termios.TIOCSWINSZ, struct.pack("4H", 30, 100, 0, 0))
        self.program = subprocess.Popen([os.environ["PROGRAM"], folder], stdin=screen, stdout=screen)
        os.close(screen)
        self.wait_for("Departure 1 of")

    def wait_for(self, text, seconds=60):
        output, shown, deadline = b"", "", time.monotonic() + seconds
        while text not in shown:
            left = max(deadline - time.monotonic(), 0)
            assert select.select([self.keyboard], [], [], left)[0], f"no {text!r} in {shown!r}"
            output += os.read(self.keyboard, 65536)
            shown = " ".join(ESCAPE_SEQUENCE.sub(" ", output.decode(errors="replace")).split())

    def press(self, keys, then):
        """Only changes are sent to a terminal, so this asks for the whole screen after the keys."""
        os.write(self.keyboard, (keys + REDRAW).encode())
        self.wait_for(then)

    def escape(self, then):
        """Esc is sent alone, or it would be read as Alt with the next key."""
        os.write(self.keyboard, b"\x1b")
        self.wait_for(then)

    def quit(self):
        os.write(self.keyboard, b"q")
        try:
            while os.read(self.keyboard, 65536):
                pass
        except OSError:
            pass  # On Linux, this is how a read says that the program has closed the terminal.
        assert self.program.wait() == 0
