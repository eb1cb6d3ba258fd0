#!/usr/bin/env python3
"""Drives the built program through very large manuals, on a terminal that's resized as it runs."""
import fcntl
import os
import pty
import re
import select
import struct
import termios
import time

CHAPTER = """
## Unit {n}
Check the seals of unit {n} every week. Replace any that leak, as [[Unit 1]] describes, and
write the date on the tag.

1. Close the inlet valve. Wait for the gauge to fall.
   - Wear gloves.

> Warning: the casing is hot. Let it cool.

| Fastener | Torque | Notes |
|-|-:|-|
| Casing bolts | 22 Nm | Tighten crosswise, in two passes |

```
pumpctl start --unit {n}
```
"""

# Each is several megabytes. All but the first are one enormous block.
MANUALS = {
    "chapters": "".join(CHAPTER.format(n=n) for n in range(1, 30_001)),
    "paragraph": "some more wörds\n" * 200_000,
    "table": "| Part | Code |\n" + "| impeller [[End]] | 4471-A |\n" * 100_000,
    "example": "```\n" + "set  rate 10\n" * 200_000 + "```\n",
    "word": "x" * 2_000_000,
    "reference": "[[" + "wörd " * 200_000 + "]]",
    "brackets": "[[a [b](# " * 200_000,
    "borders": "+---+---+\n" * 200_000 + "text\n" + "|---|---|\n" * 200_000 + "| a | b |",
    "emphasis": "*a **b** (*`c`*) " * 200_000,
    "asterisks": "*(" * 1_000_000 + "a",
}
ENDING = "\n\n# End\nThat is all. Finally fit the\nzirconium washer.\n"
PATIENCE_SECONDS = 30


def set_size(terminal, columns, rows):
    fcntl.ioctl(terminal, termios.TIOCSWINSZ, struct.pack("HHHH", rows, columns, 0, 0))


class Reader:
    def __init__(self, path):
        self.slowest = 0
        self.pid, self.terminal = pty.fork()
        if self.pid == 0:
            set_size(0, 80, 24)
            os.execve(os.environ["PROGRAM"], ["reflow", path], {"TERM": "xterm"})

    def resize(self, columns, rows):
        # What was drawn at the old size mustn't count as the answer to this.
        while select.select([self.terminal], [], [], 0.3)[0]:
            os.read(self.terminal, 1 << 16)
        set_size(self.terminal, columns, rows)

    def expect(self, keys, text):
        """Types the keys and then Ctrl-L, which redraws everything, and waits for the text."""
        start = time.monotonic()
        os.write(self.terminal, keys.encode() + (b"\x0c" if keys else b""))
        output = b""
        while text.encode() not in re.sub(rb"\x1b\[[0-9;?]*[a-zA-Z]", b"", output):
            ready, _, _ = select.select([self.terminal], [], [], PATIENCE_SECONDS)
            assert ready, f"{keys!r} didn't show {text!r}, but {output[-2000:]!r}"
            output += os.read(self.terminal, 1 << 16)
        self.slowest = max(self.slowest, time.monotonic() - start)

    def quit(self):
        os.write(self.terminal, b"q")
        output = b""
        try:
            while chunk := os.read(self.terminal, 1 << 16):
                output += chunk
        except OSError:  # This is how Linux reports that the other end has closed.
            pass
        _, status, usage = os.wait4(self.pid, 0)
        assert status == 0 and b"panic" not in output, output[-2000:]
        return usage.ru_maxrss // 1024


for name, source in MANUALS.items():
    with open(name, "w", encoding="utf-8") as file:
        file.write(source + ENDING)
    reader = Reader(name)
    reader.expect("", "Press ? for help")
    reader.expect(" \t-", "sentences")
    reader.expect("-", "headings")
    reader.expect("/fit the zirconium\r", "Match 1 of 1")
    reader.expect("++ll", "zirconium")
    reader.resize(12, 2)
    reader.expect("", "zirconium")
    reader.resize(60, 20)
    reader.expect("[[[", "Nothing to go back to")
    print(f"{name}: the slowest step took {reader.slowest:.2f} s, in {reader.quit()} MB")
