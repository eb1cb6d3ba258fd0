import ./sources { sample }
import ./window { Window }

const linked = """
  # Start
  Read [[lip SEALS]] first. Then see ([the chart](#torque)) and [[Nowhere]].
  # Lip seals
  Oil them. See [this](#whats-inside).
  # Bolts \{#torque}
  Tighten them.
  # What's inside?
  Gears.
  """

// Following references

test "Tab and Shift-Tab visit the references, and go round at the ends" {
  var window = Window.new(linked, 30, 5)
  for (keys, word) in [("\t", "lip"), ("\t", "(the"), ("\t\t\t", "lip"), ("\x1b[Z", "this.")] {
    window.press(keys)
    expect window.word() == word
  }
}

test "Enter follows a reference by its heading's title, name or slug" {
  for (keys, heading) in [
    ("\t", "Lip seals"),
    ("\tl", "Lip seals"),
    ("\tlllll", "Bolts"),
    ("\x1b[Z", "What's inside?"),
  ] {
    var window = Window.new(linked, 30, 5)
    window.press("{keys}\r")
    expect window.text().starts_with(heading)
  }
}

test "a reference that leads nowhere says so, and stays put" {
  var window = Window.new(linked, 30, 5)
  window.press("\t\t\t\r")
  expect window.word() == "Nowhere." and window.status().starts_with("No such heading: Nowhere")
}

test "when zoomed out, Tab passes over hidden references, and Enter opens the target" {
  var window = Window.new(linked, 30, 30)
  window.press("-\t\t\r")
  expect window.word() == "Lip" and window.text().contains("Oil them. See this.")
  window.press("-\t")
  expect window.status().starts_with("No references")
}

// Going back and forward

test "going back retraces each jump to the same screen, and going forward repeats it" {
  var window = Window.new(linked, 24, 6), screens = List<(Text, Text)>()
  for (steps, jump) in [("jl", "\r"), ("\t", "\r"), ("--", "/tighten\r"), ("", "g"), ("+", "G")] {
    window.press(steps)
    screens.push((window.text(), window.word()))
    window.press(jump)
  }

  last = window.text()
  for screen in screens.reversed() {
    window.press("\x7f")
    expect (window.text(), window.word()) == screen
  }

  window.press("[")
  expect window.status().starts_with("Nothing to go back to")
  window.press("]]]]]]")
  expect window.text() == last
}

test "going back finds the same word after a resize" {
  var window = Window.new(linked, 80, 20)
  window.press("\t\tl\r")
  window.resize(9, 3)
  window.press("[")
  expect window.word() == "chart)"
}

test "a new jump forgets the steps that were undone" {
  var window = Window.new(linked, 30, 5)
  window.press("G[/oil\r]")
  expect window.word() == "Oil" and window.status().starts_with("Nothing to go forward to")
}

test "Tab and Shift-Tab are steps to retrace only if they scroll" {
  key = each("\t", "\x1b[Z")
  var tall = Window.new(linked, 30, 30)
  tall.press("{key}[")
  expect tall.word() != "Start" and tall.status().starts_with("Nothing to go back to")
  var short = Window.new(linked, 30, 3)
  short.press("{key}[")
  expect short.word() == "Start"
}

test "moving, zooming and opening a section keep the steps that were undone" {
  var window = Window.new(linked, 30, 5)
  window.press("G[{each("l", "j", " ", "-", "--+", "--\r", "\x1b[D", "?q")}]")
  expect window.word() == "Gears."
}

// The help

test "the help opens over the manual, and closing it returns to the same word" {
  var window = Window.new(linked, 60, 20)
  window.press("\t?")
  expect window.text().contains("Move by a line")
  window.press("\t\r")
  expect window.word() == "Zooming"
  window.resize(20, 4)
  window.press("q")
  expect window.word() == "lip"
}

test "the help has a search of its own, and keys that are typed at its prompt are only text" {
  var window = Window.new("Oil the seal. Dry the seal.", 40, 24)
  window.press("/seal\r?/mr'q")
  expect window.status() == "/mr'q"
  window.press("\x1b")
  expect window.text().starts_with("Help")
  window.press("/zoom\r")
  expect window.status().starts_with("Match 1 of")
  window.press("q")
  expect window.text() == "Oil the seal. Dry the seal." and window.matched() == "sealseal"
  for (key, notice) in [("n", "Match 2 of 2"), ("'", "No bookmarks")] {
    window.press(key)
    expect window.status().starts_with(notice)
  }
}

// Other keys

test "the arrows, Page Up, Page Down, Home, End and = do what their other keys do" {
  (before, key, other) = each(
    ("", "\x1b[A", "k"),
    ("", "\x1b[B", "j"),
    ("", "\x1b[C", "l"),
    ("", "\x1b[D", "h"),
    ("", "\x1b[5~", "b"),
    ("", "\x1b[6~", " "),
    ("", "\x1b[H", "g"),
    ("", "\x1b[F", "G"),
    ("-", "=", "+"),
  )

  screens = [key, other, ""].map(keys => {
    var window = Window.new(sample.utf8_lossy(), 40, 10)
    window.press("/soapy\r{before}{keys}")
    (window.text(), window.word(), window.status())
  })

  expect screens[0] == screens[1]
  expect screens[0].0 != screens[2].0 or screens[0].1 != screens[2].1
}

test "Escape abandons a search that's being typed" {
  var window = Window.new("Fit the new seal.", 30, 5)
  for keys in ["/seal", "\x1b", "l"] { window.press(keys) }
  expect not window.status().starts_with("/") and window.matched() == "" and window.word() == "the"
}

// README.md's example

test "the sample's screens are as README.md shows them" {
  var window = Window.new(sample.utf8_lossy(), 44, 12)
  window.press("/ten drops\r")
  expect window.word() == "ten" and window.frame.text().trim() == """
    Replacing the shaft seal

    Replace the seal if it leaks more than ten
    drops a minute. Begin by Draining the pump.

    1. Remove the four casing bolts. Support the
       casing as the last comes out.
    2. Unscrew the impeller, which has a
       left-hand thread.
    3. Slide the new seal on with soapy water.
    Match 1 of 1 ───────────────────────────────
    """

  window.press("-")
  expect window.word() == "ten" and window.frame.text().trim() == """
    Replacing the shaft seal

    Replace the seal if it leaks more than ten
    drops a minute. …

    1. Remove the four casing bolts. …
    2. Unscrew the impeller, which has a
       left-hand thread.
    3. Slide the new seal on with soapy water. …
    4. Refit the parts, and tighten them as the
    Replacing the shaft seal ── sentences · 45%
    """

  window.press("+\t\r")
  expect window.word() == "Draining" and window.frame.text().trim() == """
    Draining

    1. Close the inlet valve, and then the
       outlet valve. The other order can burst
       the return hose.
    2. Put a tray under the casing. It needs to
       hold approx. 3 liters.
       • Use a steel tray if the coolant is hot.
       • Keep a sample if you suspect
         contamination.
    3. Remove the drain plug. Let the casing
    Service › Draining ──────────────────── 23%
    """

  window.press("[")
  expect window.word() == "Draining" and window.status().starts_with("Service › Replacing the")
}
