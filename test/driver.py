"""Runs the built program on a terminal of its own, for the scripts beside this file."""
import fcntl
import os
import pty
import re
import select
import struct
import termios
import time

PATIENCE_SECONDS = 30


def set_size(terminal, columns, rows):
    fcntl.ioctl(terminal, termios.TIOCSWINSZ, struct.pack("HHHH", rows, columns, 0, 0))


class Reader:
    def __init__(self, path, home="home", folder="."):
        self.slowest = 0
        self.pid, self.terminal = pty.fork()
        if self.pid == 0:
            set_size(0, 80, 24)
            program = os.path.abspath(os.environ["PROGRAM"])
            settings = {"TERM": "xterm"} | ({"HOME": os.path.abspath(home)} if home else {})
            os.chdir(folder)
            os.execve(program, ["reflow", path], settings)

    def resize(self, columns, rows):
        # What was drawn at the old size mustn't count as the answer to this.
        while select.select([self.terminal], [], [], 0.3)[0]:
            os.read(self.terminal, 1 << 16)
        set_size(self.terminal, columns, rows)

    def expect(self, keys, text):
        """Types the keys and then Ctrl-L, which redraws everything, and waits for the text."""
        start = time.monotonic()
        os.write(self.terminal, keys.encode() + (b"\x0c" if keys else b""))
        output = b""
        while text.encode() not in re.sub(rb"\x1b\[[0-9;?]*[a-zA-Z]", b"", output):
            ready, _, _ = select.select([self.terminal], [], [], PATIENCE_SECONDS)
            assert ready, f"{keys!r} didn't show {text!r}, but {output[-2000:]!r}"
            output += os.read(self.terminal, 1 << 16)
        self.slowest = max(self.slowest, time.monotonic() - start)

    def quit(self):
        os.write(self.terminal, b"q")
        output = b""
        try:
            while chunk := os.read(self.terminal, 1 << 16):
                output += chunk
        except OSError:  # This is how Linux reports that the other end has closed.
            pass
        _, status, usage = os.wait4(self.pid, 0)
        assert status == 0 and b"panic" not in output.lower(), output[-2000:]
        return usage
