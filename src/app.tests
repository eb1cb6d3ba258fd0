import ./window { Window }

const linked = """
  # Start
  Read [[lip SEALS]] first. Then see ([the chart](#torque)) and [[Nowhere]].
  # Lip seals
  Oil them. See [this](#whats-inside).
  # Bolts \{#torque}
  Tighten them.
  # What's inside?
  Gears.
  """

test "Tab and Shift-Tab visit the references, and go round at the ends" {
  var window = Window.new(linked, 30, 5)
  for (keys, word) in [("\t", "lip"), ("\t", "(the"), ("\t\t\t", "lip"), ("\x1b[Z", "this.")] {
    window.press(keys)
    expect window.word() == word
  }
}

test "Enter follows a reference by its heading's title, name or slug" {
  for (keys, heading) in [
    ("\t", "Lip seals"),
    ("\tl", "Lip seals"),
    ("\tlllll", "Bolts"),
    ("\x1b[Z", "What's inside?"),
  ] {
    var window = Window.new(linked, 30, 5)
    window.press("{keys}\r")
    expect window.text().starts_with(heading)
  }
}

test "a reference that leads nowhere says so, and stays put" {
  var window = Window.new(linked, 30, 5)
  window.press("\t\t\t\r")
  expect window.word() == "Nowhere." and window.status().starts_with("No such heading: Nowhere")
}

test "when zoomed out, Tab passes over hidden references, and Enter opens the target" {
  var window = Window.new(linked, 30, 30)
  window.press("-\t\t\r")
  expect window.word() == "Lip" and window.text().contains("Oil them. See this.")
  window.press("-\t")
  expect window.status().starts_with("No references")
}

test "an opening sentence doesn't end inside a reference" {
  var window = Window.new("See [[4. Seals]] now. Go.", 30, 5)
  window.press("-")
  expect window.text() == "See 4. Seals now. …"
}

test "an exact title beats a similar one, and the first of two equal ones wins" {
  var window = Window.new("[[C++]]\n# C\n# C++\nfirst\n# C++\nsecond", 30, 3)
  window.press("\rj")
  expect window.word() == "first"
}
