import ./window { Window }

const pump = """
  # Pump
  ## Draining
  Close the valve. Wait for the gauge to fall.

  1. Open the drain. Stand clear.

  > Warning! It's hot. Wear gloves.

  ## Bolts
  | Bolt | Torque |
  | M6 | 9 Nm |

  ```
  torque --all
  torque --check
  ```
  """

// What each zoom shows

test "zooming out leaves opening sentences, and then headings" {
  var window = Window.new(pump, 30, 30)
  window.press("-")
  expect window.text() == """
    Pump
    ━━━━

    Draining
    ────────

    Close the valve. …

    1. Open the drain. …

    ▌ Warning! It's hot. …

    Bolts
    ─────

    Bolt │ Torque …

      torque --all …
    """
  window.press("--")
  expect window.text() == "  Pump\n  ▸ Draining\n  ▸ Bolts"
  expect window.status().contains("headings")
}

test "text that has no heading keeps its opening sentence in the outline" {
  var window = Window.new("Read this. All of it.\n\nAnd this.", 20, 10)
  window.press("G--")
  expect window.text() == "Read this. …" and window.word() == "Read"
}

test "an ellipsis on a line of its own has its note's bar" {
  var window = Window.new("> Warning: unscrew it. More.", 22, 5)
  window.press("-")
  expect window.text() == "▌ Warning: unscrew it.\n▌                    …"
  expect window.frame.runs()[1][0].style.color == :red
}

test "every line of a note has its bar, at any width and zoom" {
  inside = each(
    "Unscrew it. More.",
    "Stop it. Go.\n\n- Undo it. Go.\n1. Refit it. Go.",
    "```As root. Go.\nreboot now\nwait",
    "| a b c d |\n| e |",
  )

  var window = Window.new("> {inside.replace("\n", "\n> ")}", 30, 60)
  window.press(each("", "-", "--"))
  for columns in 4..=24 {
    window.resize(columns, 60)
    for line in window.text().lines() { expect line.starts_with("▌") }
  }
}

// Moving while zoomed out

test "zooming out and back in returns to the same word and the same screen" {
  var window = Window.new(pump, 20, 6)
  window.press("jjjll")
  before = window.text()
  for (key, word) in [
    ("", "the"),
    ("-", "Close"),
    ("-", "Draining"),
    ("+", "Close"),
    ("+", "the"),
  ] {
    window.press(key)
    expect window.word() == word
  }

  expect window.text() == before
}

test "a heading that's chosen in the outline is where zooming in goes" {
  var window = Window.new(pump, 20, 6)
  window.press("--jj++")
  expect window.word() == "Bolts" and window.text().contains("Torque")
}

test "moving by words passes over hidden ones" {
  var window = Window.new(pump, 30, 30)
  window.press("-jjlll")
  expect window.word() == "1."
  window.press("h")
  expect window.word() == "valve."
  window.press("G")
  expect window.word() == "--all"
}

test "Enter opens one section at a time, and closes it" {
  var window = Window.new("# A\nOne. Two.\n# B\nThree.", 20, 10)
  window.press("--\r")
  expect window.text() == "▾ A\n\nOne. Two.\n\n▸ B"
  window.press("jj\r")
  expect window.text() == "▸ A\n▾ B\n\nThree."
  window.press("j\r")
  expect window.text() == "▸ A\n▸ B" and window.word() == "B"
}

// Where an opening sentence ends

test "an abbreviation or a number doesn't end a sentence" {
  for (opening, rest) in [
    ("See Fig. A for it.", "Go."),
    ("Use oil, e.g. SAE 30.", "Go."),
    ("Set 1.5 in. or less!", "Go."),
    ("See p. 4 (the \"chart.\")", "Go."),
    ("Is it hot?", "(Go.)"),
  ] {
    var window = Window.new("{opening} {rest}", 40, 10)
    window.press("-")
    expect window.text() == "{opening} …"
  }
}

test "a sentence ends at another script's full stop, and not at a quoted abbreviation" {
  (opening, rest) = each(
    ("バルブを閉じる。", "次に待つ。"),
    ("वाल्व बंद करें।", " फिर रुकें।"),
    ("See “Fig. A” for it.", " Go."),
    ("See\u{a0}Fig. A for it.", " Go."),
    ("Stop it.\u{a0}", " Then wait."),
    ("Sag „Halt.“", " Dann geh."),
  )

  var window = Window.new("{opening}{rest}", 40, 10)
  window.press("-")
  expect window.text() == "{opening.replace("\u{a0}", " ")} …"
}

test "no quotes, brackets or emphasis change where a sentence ends" {
  (open, close) = each(
    ("", ""),
    ("(", ")"),
    ("\"", "\""),
    ("“", "”"),
    ("‘", "’"),
    ("„", "“"),
    ("«\u{a0}", "\u{a0}»"),
    ("**", "**"),
    ("_", "_"),
  )

  stop = each(".", "!", "?", "।", "؟", "۔", "。")
  opening = "{open}Warning!{close} See {open}Fig. A{close} and {open}wait{stop}{close}"
  var window = Window.new("{opening} Then go.", 60, 5)
  window.press("-")
  expect window.text() == "{opening.replace("\u{a0}", " ").replace("**", "")} …"
}

test "an opening sentence doesn't end inside a reference" {
  var window = Window.new("See [[4. Seals]] now. Go.", 30, 5)
  window.press("-")
  expect window.text() == "See 4. Seals now. …"
}

test "a sentence can end inside emphasis, and before any word that opens it" {
  (source, opening) = each(
    ("**Stop it. Then wait.**", "Stop it. …"),
    ("*Set 1.5 in. or less.* Go.", "Set 1.5 in. or less. …"),
    ("Stop it. *pumpctl* can.", "Stop it. …"),
    ("Stop it. **10** s will do.", "Stop it. …"),
  )

  var window = Window.new(source, 40, 3)
  window.press("-")
  expect window.text() == opening
}
