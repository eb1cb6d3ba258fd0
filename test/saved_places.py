#!/usr/bin/env python3
"""Tries what a simulated machine can't show: real signals, links, locks, pipes and terminals."""
import os
import signal
from pathlib import Path

from driver import Reader

WORDS = " ".join(f"w{n}" for n in range(60))


def opened(path, home, folder="."):
    reader = Reader(path, home, folder)
    reader.expect("", "Press ? for help")
    return reader


Path("manual.md").write_text(f"# Pump\n{WORDS}\n")
os.mkdir("elsewhere")
os.symlink("../manual.md", "elsewhere/link.md")

# However a run ends, the next resumes on its word and at its zoom.
for name, end in {
    "interrupted": lambda reader: os.write(reader.terminal, b"?G\x03"),
    "terminated": lambda reader: os.kill(reader.pid, signal.SIGTERM),
    "closed": lambda reader: os.close(reader.terminal),
}.items():
    reader = opened("manual.md", name)
    reader.expect("/w57\r--", "headings")
    end(reader)
    os.waitpid(reader.pid, 0)
    reader = opened("link.md", name, "elsewhere")
    reader.expect("[", "Nothing to go back to")
    reader.expect("+", "sentences")
    reader.expect("+m'", "Pump: w57 w58 w59")
    reader.expect("ql", "w0")
    reader.quit()

# Three windows save at the same time.
readers = [opened("manual.md", "shared") for _ in range(3)]
for index, reader in enumerate(readers):
    os.write(reader.terminal, b"l" * index + b"mlll" * 20)
for reader in readers:
    reader.expect("[", "Nothing to go back to")
    os.kill(reader.pid, signal.SIGKILL)
    os.waitpid(reader.pid, 0)
reader = opened("manual.md", "shared")
reader.expect("'", "Bookmark 1 of 60")
reader.expect("ql", "w0")
reader.quit()

# With nowhere to save, it still quits with 0.
for home in [None, "manual.md"]:
    reader = opened("manual.md", home)
    reader.expect("m", "Can't save")
    reader.quit()

# A pipe in the file's place doesn't freeze the screen.
reader = opened("manual.md", None)
assert Path("manual.md").read_text() == f"# Pump\n{WORDS}\n"
os.remove("manual.md")
os.mkfifo("manual.md")
reader.expect("r", "Can't reload")
reader.quit()

# Nor does one in the place of what was saved.
os.remove("manual.md")
Path("manual.md").write_text(WORDS)
for saved in Path("shared/.local/state/reflow").iterdir():
    saved.unlink()
    os.mkfifo(saved)
reader = Reader("manual.md", "shared")
reader.expect("", "Can't read saved places")
reader.quit()

# A bookmark on a blank cell is listed at the widths where a line ends just before it.
Path("blank.md").write_text("# Cylinder head bolts\n| Bolt | Note |\n|-|-|\n| M8 | \u00a0 |\n", "utf-8")
reader = opened("blank.md", "blank")
reader.expect("Gm'", "Bookmark 1 of 1")
for columns in [21, 12, 7]:
    reader.resize(columns, 12)
    reader.expect("", "bolts:")
reader.expect("\r", "M8")
reader.quit()
