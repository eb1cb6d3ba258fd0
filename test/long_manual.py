#!/usr/bin/env python3
"""Drives the built program through very large manuals, on a terminal that's resized as it runs."""
from driver import Reader

CHAPTER = """
## Unit {n}
Check the seals of unit {n} every week. Replace any that leak, as [[Unit 1]] describes, and
write the date on the tag.

1. Close the inlet valve. Wait for the gauge to fall.
   - Wear gloves.

> Warning: the casing is hot. Let it cool.

| Fastener | Torque | Notes |
|-|-:|-|
| Casing bolts | 22 Nm | Tighten crosswise, in two passes |

```
pumpctl start --unit {n}
```
"""

# Each is several megabytes. All but the first and the last are one enormous block.
MANUALS = {
    "chapters": "".join(CHAPTER.format(n=n) for n in range(1, 30_001)),
    "paragraph": "some more wörds\n" * 200_000,
    "table": "| Part | Code |\n" + "| impeller [[End]] | 4471-A |\n" * 100_000,
    "example": "```\n" + "set  rate 10\n" * 200_000 + "```\n",
    "word": "x" * 2_000_000,
    "reference": "[[" + "wörd " * 200_000 + "]]",
    "brackets": "[[a [b](# " * 200_000,
    "borders": "+---+---+\n" * 200_000 + "text\n" + "|---|---|\n" * 200_000 + "| a | b |",
    "emphasis": "*a **b** (*`c`*) " * 200_000,
    "asterisks": "*(" * 1_000_000 + "a",
    "hyphens": "main\u00ad\ntenance [[`End`]] " * 100_000,
    "steps": "1. ```sh\n   reboot\n   ```\n- ```\n  wait\n  ```\n" * 50_000,
}
ENDING = "\n\n# End\nThat is all. Finally fit the\nzirconium washer.\n"


def seconds_to_open(path, home):
    """It's the processor's time, which a busy machine changes less."""
    reader = Reader(path, home)
    reader.expect("", "Press ? for help")
    usage = reader.quit()
    return usage.ru_utime + usage.ru_stime


for name, source in MANUALS.items():
    with open(name, "w", encoding="utf-8") as file:
        file.write(source + ENDING)
    reader = Reader(name)
    reader.expect("", "Press ? for help")
    reader.expect(" \t-", "sentences")
    reader.expect("-", "headings")
    reader.expect("/fit the zirconium\r", "Match 1 of 1")
    reader.expect("++ll", "zirconium")
    reader.resize(12, 2)
    reader.expect("", "zirconium")
    reader.resize(60, 20)
    reader.expect("[[[", "Nothing to go back to")
    reader.expect("mGm'", "Bookmark 1 of 2")
    reader.expect("j\rr", "Reloaded")
    megabytes = reader.quit().ru_maxrss // 1024
    print(f"{name}: the slowest step took {reader.slowest:.2f} s, in {megabytes} MB")

# Far down a table, its header is still in sight.
with open("chart", "w", encoding="utf-8") as file:
    file.write("| Fastener | Dry |\n" + "".join(f"| Bolt {n} | {n} |\n" for n in range(400_000)))
reader = Reader("chart")
reader.expect("", "Press ? for help")
reader.expect("/Bolt 399000\r", "Match 1 of 1")
reader.resize(30, 10)
reader.expect("", "Fastener")
reader.expect("G", "399999")
reader.resize(40, 10)
reader.expect("", "Fastener")
reader.quit()
print(f"chart: the slowest step took {reader.slowest:.2f} s")

# Every chapter has the same title, and a reference to its own.
with open("units", "w", encoding="utf-8") as file:
    file.write("".join(f"# Unit {n}\nSee [[Removal]].\n## Removal\n" for n in range(1, 50_001)))
reader = Reader("units")
reader.expect("", "Press ? for help")
reader.expect("G\x1b[Z\r", "Unit 50000 › Removal")
reader.expect("[", "Unit 50000 ─")
reader.quit()
print(f"units: the slowest step took {reader.slowest:.2f} s")

# Most of these bookmarks are in passages that have 30,000 others like them.
reader = Reader("chapters", "many")
reader.expect("", "Press ? for help")
reader.expect(" m" * 100 + "'", "Bookmark 1 of 100")
reader.expect("\rl", "Unit")
reader.quit()
plain = min(seconds_to_open("chapters", None) for _ in range(3))
bookmarked = min(seconds_to_open("chapters", "many") for _ in range(3))
print(f"opening took {plain:.2f} s, and {bookmarked:.2f} s with 100 bookmarks")
assert bookmarked <= 2 * plain
