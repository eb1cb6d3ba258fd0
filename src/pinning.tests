import system { FakeDisk, FakeEnv }
import ./window { Window }

with Env = FakeEnv {}, Fs, Disk, FileInfo, FileControl = FakeDisk.new()

const labels = "| Fastener | Size | Dry | Oiled |"

// Each line of the first table begins with `mark`.
fn charts(header: Str = labels, mark: Str = "") -> Text {
  var source = "# Torques\n{mark}{header}\n{mark}|-|-|-:|-:|\n"
  for n in 1..=60 {
    source.add("{mark}| Bolt {n} | M8 | {100 + n} | {200 + n} |\n")
  }

  source.add("# Fuses\n| Fuse | Amps |\n|-|-|\n")
  for n in 1..=60 { source.add("| F{n} | 5 |\n") }
  "{source}# End\n{"Done.\n\n".repeat(30)}"
}

const pinned = "Fastener │ Size │ Dry │ Oiled\n─────────┼──────┼─────┼──────\n"

fn searched(source: Str, phrase: Str, columns: Int = 40, rows: Int = 20) -> Window {
  var window = Window.new(source, columns, rows)
  window.press("/{phrase}\r")
  window
}

test "a search deep in a table lands beneath its header" {
  var window = Window.new(charts(), 40, 20)
  expect window.text().starts_with("Torques\n━━━━━━━\n\n{pinned}Bolt 1 ")
  expect window.text().count("Fastener") == 1
  window.press("/Bolt 41\r")
  expect window.text().starts_with(pinned) and window.word() == "Bolt"
  expect window.text().contains("\nBolt 41  │ M8   │ 141 │   241\n")
}

test "the pinned header follows the width, and a stack has none" {
  var window = searched(charts(), "Bolt 41")
  window.resize(23, 20)
  expect window.text().starts_with("Fastener│Size│Dry│Oiled\n")
  window.resize(22, 20)
  expect not window.text().contains("│") and window.app.reader.pinned().is_empty()
  window.resize(40, 20)
  expect window.text().starts_with(pinned)
}

test "each table pins its own header, and other text has none" {
  var window = searched(charts(), "F41")
  expect window.text().starts_with("Fuse │ Amps\n") and not window.text().contains("Fastener")
  window.press("G")
  expect not window.text().contains("Fuse") and not window.text().contains("Fastener")
  window.press("[")
  expect window.text().starts_with("Fuse │ Amps\n")
}

test "the pinned header is only a copy" {
  var window = searched(charts(), "oiled")
  window.press("m")
  expect window.app.bookmarked_words().size == 1
  window.press("/Bolt 41\r")
  expect window.text().starts_with(pinned) and window.bookmarked() == ""
  window.press("/oiled\r")
  expect window.status().starts_with("Match 1 of 1") and window.text().count("Oiled") == 1
  expect window.word() == "Oiled" and window.matched() == "Oiled"
  window.press("j".repeat(30))
  expect window.text().starts_with(pinned) and window.matched() == "" and window.underlined() == ""
}

test "a header is pinned in a section that's open while zoomed out" {
  var window = Window.new(charts(), 40, 20)
  window.press("--/Bolt 41\r")
  expect window.text().starts_with(pinned)
  window.press("+")
  expect window.text().count("Fastener") == 1
  expect window.text().starts_with("Torques\n━━━━━━━\n\nFastener")
}

test "the pinned header of a table in a note has its bar" {
  expect searched(charts(mark: "> "), "Bolt 41")
    .text()
    .starts_with("▌ Fastener │ Size │ Dry │ Oiled\n▌ ─────────┼──────┼─────┼──────\n")
}

const long_labels = "| Fastener | Size | Dry torque | Oiled torque |"

test "a header that wraps is pinned whole" {
  expect searched(charts(long_labels), "Bolt 41", 30).text().lines()[..3] == [
    "Fastener│Size│     Dry│  Oiled",
    "        │    │  torque│ torque",
    "────────┼────┼────────┼───────",
  ]
}

test "a header isn't pinned if it would leave no row for the word" {
  var window = searched(charts(), "141", 40, 4)
  expect window.text() == "{pinned}Bolt 41  │ M8   │ 141 │   241"
  for rows in 1..=3 {
    window.resize(40, rows)
    expect window.word() == "141" and not window.text().contains("Fastener")
  }
}

test "the header gives way to a match that needs its rows" {
  var window = searched(charts(), "241 Bolt 42", 40, 4)
  bare = window.text()
  expect window.matched() == "241Bolt 42" and not bare.contains("Fastener")
  window.press("/F41\r[")
  expect window.text() == bare
  window.resize(40, 5)
  expect window.text().starts_with(pinned)
  window.resize(40, 4)
  window.press(each("h", "lh", "j", " ", "b", "\x1b", "+"))
  expect window.text().starts_with(pinned)
}

test "the header doesn't give way to a match that's taller than the window" {
  window = searched(charts(), "241 Bolt 42 M8 142 242 Bolt 43 M8 143 243 Bolt 44", 40, 4)
  expect window.text().starts_with(pinned) and window.word() == "241"
}

test "pages overlap by a line beneath the header" {
  var window = searched(charts(), "Bolt 20", 40, 8)
  before = window.text()
  expect before.ends_with("224")
  window.press(" ")
  expect window.text().starts_with("{pinned}Bolt 24 ") and window.text().ends_with("228")
  window.press("b")
  expect window.text() == before
}

test "moving up keeps two lines in sight beneath the header, until it's back in its place" {
  var window = searched(charts(), "Bolt 41")
  window.press("kk")
  for n in reverse 1..=36 {
    window.press("k")
    expect window.text().starts_with("{pinned}Bolt {n} ")
  }

  window.press("kkk")
  expect window.word() == "Fastener" and window.text().starts_with("━━━━━━━\n\n{pinned}Bolt 1 ")
}

test "the header stays for the last row, and goes with it" {
  var window = searched(charts(), "Bolt 55")
  while not window.text().starts_with("{pinned}Bolt 60 ") {
    expect window.text().starts_with(pinned)
    window.press("j")
  }

  window.press("j")
  expect window.text().starts_with("\nFuses\n")
}
