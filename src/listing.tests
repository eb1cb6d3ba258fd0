import system { FakeDisk, FakeEnv }
import ./bookmarks { Bookmark }
import ./parse { parse }
import ./sources { jumble, pump_and_motor, sample }
import ./window { Window, visit }

with Env = FakeEnv { vars: Map.of_pairs([("HOME", "/home/ann")]) },
  Fs, Disk, FileInfo, FileControl = FakeDisk.new()

test "the list is in the manual's order, and Enter is a jump that opens the section" {
  var window = Window.open(sample.utf8_lossy())
  window.press("'")
  expect window.status().starts_with("No bookmarks") and window.word() == "CP-40"
  window.press("/22 Nm\rm/burst\rm'")
  expect window.text()
    == "Draining: burst the return hose.\nBolt torques: 22 Nm Tighten crosswise, in two"

  window.press("qg--")
  outline = window.text()
  window.press("'j\r")
  expect window.word() == "22" and window.text().contains("▾ Bolt torques")
  window.press("[")
  expect window.word() == "CP-40" and window.text() == outline
  window.press("]m")
  expect window.status().starts_with("Bookmark removed")
  window.close()

  var next = Window.open(sample.utf8_lossy())
  next.press("'")
  expect next.text() == "Draining: burst the return hose."
}

test "the keys select and remove entries, and closing the list moves nothing" {
  var window = Window.open("a\n# T\nb c")
  window.press("mllmlmh'")
  for (keys, entry) in [
    ("k", "a"),
    ("j", "T: b c"),
    ("\x1b[Bj", "T: c"),
    ("\x1b[AGm?r-/", "T: b c"),
    ("d", "T: c"),
    ("d", "a"),
  ] {
    window.press(keys)
    expect window.word() == entry
  }

  expect Window.open("a\n# T\nb c").bookmarked() == "a"
  window.press("ddj\r")
  expect window.text() == "No bookmarks"
  window.press(each("q", "\x1b"))
  expect window.word() == "b" and window.bookmarked() == ""
  window.press("[")
  expect window.status().starts_with("Nothing to go back to")
}

test "' does nothing in the help" {
  var window = Window.open(pump_and_motor)
  window.press("m?'")
  expect window.word() == "Help"
}

test "bookmarks and the place follow their passages as they're moved, renumbered and rewrapped" {
  visit(pump_and_motor, "/four\rm/drain\rm/clear.\r")
  var window = Window.open(
    "# Motor\n## Removal\n1. Drain it.\n2. Lift it clear.\n"
      + "# Pump\n## Removal\n1. Isolate it.\n2. Drain it.\n3. Undo the\n   **four** bolts."
  )
  expect window.word() == "clear."
  window.press("'")
  expect window.text() == "Removal: Drain it.\nRemoval: four bolts."
  window.press("\r")
  expect window.word() == "Drain" and window.section() == "Motor › Removal"
  window.press("'j\r")
  expect window.word() == "four"
}

test "changed bookmarks lead to their own heading, until their passages come back" {
  visit(pump_and_motor, "/four\rmg/drain\rm/four\r")
  var window =
    Window.open(pump_and_motor.replace("it.\n2. Undo the four", "it fully.\n2. Undo the six"))
  for keys in ["", "G'\r", "G'j\r"] {
    window.press(keys)
    expect window.word() == "Removal" and window.section() == "Pump › Removal"
    expect window.status().starts_with("That passage has changed")
  }

  window.press("Gm'")
  expect window.text()
    == "Removal: clear.\nRemoval: Drain it. (changed)\nRemoval: four bolts. (changed)"
  window.close()

  window = Window.open(pump_and_motor)
  for (keys, word) in [("'\r", "Drain"), ("'j\r", "four")] {
    window.press(keys)
    expect window.word() == word and window.status().starts_with("Pump › Removal")
  }
}

test "a changed bookmark whose heading is gone leads to the top, and can be removed" {
  visit(pump_and_motor, "/four\rm/lift\rm")
  var window = Window.open("A new manual")
  window.press("G'\r")
  expect window.word() == "A" and window.status().starts_with("That passage has changed")
  window.press("'d")
  expect window.text() == "Removal: Lift it clear. (changed)"
  expect Window.open(pump_and_motor).bookmarked() == "Lift"
}

test "bookmarks that can't be saved are listed and removed all the same" {
  Env.vars.clear()
  var window = Window.open(pump_and_motor)
  window.press("mlm'")
  expect window.text() == "Pump: Pump\nRemoval: Removal"
  window.press("d")
  expect window.status().starts_with("Can't save")
  window.press("q'")
  expect window.text() == "Removal: Removal"
}

fn with_thirty_bookmarks() -> Window {
  var window = Window.open(sample.utf8_lossy())
  window.press("mlllll".repeat(30))
  window
}

test "the selection stays on screen at any size" {
  var window = with_thirty_bookmarks()
  word = window.word()
  window.press("'{"j".repeat(20)}")
  for (columns, rows, shown) in [
    (80, 24, "Draining: Put a tray under the casing."),
    (12, 3, "Draining:Put a tray"),
    (5, 1, "Put a"),
    (1, 2, "P"),
    (80, 24, "Draining: Put a tray under the casing."),
  ] {
    window.resize(columns, rows)
    expect window.word() == shown
  }

  window.press("\x1b")
  expect window.word() == word
}

test "the list wraps to any width, and shows all of the selected entry if there are rows enough" {
  var window = with_thirty_bookmarks()
  window.press("'")
  for _ in 0..30 {
    window.resize(80, 24)
    whole = window.word().replace(" ", "")
    for columns in [1, 3, 7, 20] {
      window.resize(columns, 2 * whole.size / columns + 3)
      expect window.word().replace(" ", "") == whole
    }

    window.press("j")
  }
}

test "bookmarks don't change where the manual's lines break" {
  var marked = with_thirty_bookmarks(), plain = Window.new(sample.utf8_lossy(), 80, 24)
  marked.press("g")
  for columns in 1..=80 {
    marked.resize(columns, 150)
    plain.resize(columns, 150)
    expect marked.text() == plain.text()
  }
}

test "a bookmark on a lone no-break space is listed at every width" {
  var window = Window.open(
    "# Cylinder head bolts\n" + each(
      "| Bolt | Note |\n|-|-|\n| M8 | \u{a0} |",
      "Tighten them. \u{a0}",
      "```\ntighten \u{a0}\n```",
    )
  )
  window.resize(40, 12)
  window.press("Gm")
  place = window.app.reader.spot.place
  window.press("g")
  window.resize(21, 12)
  window.press("'")
  expect window.status().starts_with("Bookmark 1 of 1")
  for columns in 1..=40 {
    window.resize(columns, 12)
    expect window.text().replace("\n", "").replace(" ", "").ends_with("bolts:")
  }

  window.press("\r")
  expect window.app.reader.spot.place == place and window.bookmarked() == " "
}

const scraps: List<Text> = [
  "a",
  "bolts",
  " ",
  " ",
  "\u{a0}",
  "\u{a0}",
  "\u{202f}",
  "\u{200b}",
  "\u{ad}",
  "\u{301}",
  "日",
  "。",
  "👍🏽",
  "क्षि",
  ":",
  "\n# ",
  "\n\n",
  "\n| ",
  "|",
  "\n```\n",
  "\n1. ",
]

type Rows = Int where 1 <= it <= 6

test "any word that's bookmarked is listed at any size, with its start on the screen" (
  picks: List<u8>,
  is_changed: Bool,
  rows: Rows,
) {
  manual = parse(jumble(scraps, picks.first_items(16)))
  entries = manual.words.map(word => Entry {
    bookmark: Bookmark.at(manual, word.start, word.start),
    word: if is_changed { none } else { word.span() },
  })

  for selected, word in manual.words {
    first = manual.text[word.start..].chars.first() else panic("a word has text")
    for columns in 1..=24 {
      row = screen(entries, selected, columns, rows)
        .first_where(row => row.index == selected and not row.rest.is_empty())
      expect row?.rest.chars.first() == first
    }
  }
}
