import ./window { Window, numbered_words }

test "a phrase is found across lines, whatever its case, accents and spacing" {
  var window = Window.new("First close the\nInlet válve now.", 16, 5)
  window.press("/the  inlet VALVE \r")
  expect window.word() == "the" and window.underlined() == "the|Inlet válve"
  expect window.status().starts_with("Match 1 of 1")
}

test "a phrase is found in a wrapped cell, an example, a broken word or a list's number" {
  for (source, phrase, shown) in [
    ("| a | b |\n| fan housing bolt | x |", "housing bolt", "housing|bolt"),
    ("```\nset   x\n  go\n```", "x go", "x|go"),
    ("electromechanical", "mechanical", "mechan|ical"),
    ("2. Stop it", "2. stop", "2.Stop"),
    ("to 10\u{a0}Nm", "10 nm", "10 Nm"),
    ("use anti-\nseize", "anti-seize", "anti-seize"),
    ("pre-\nand post", "pre- and", "pre- and"),
    ("日本\n語", "本語", "本語"),
  ] {
    var window = Window.new(source, 13, 10)
    window.press("/{phrase}\r")
    expect window.underlined() == shown
  }
}

test "a match in a collapsed section opens just that section" {
  var window = Window.new("# A\nOne. Red wire.\n# B\nTwo. Red wire.\n# C\nThree.", 20, 10)
  window.press("--/red wire\r")
  expect window.text() == "▾ A\n\nOne. Red wire.\n\n▸ B\n▸ C" and window.word() == "Red"
  window.press("n")
  expect window.text() == "▸ A\n▾ B\n\nTwo. Red wire.\n\n▸ C"
}

test "a match that runs past an opening sentence opens its section" {
  var window = Window.new("Stop it. Then wait.", 30, 10)
  window.press("-/stop\r")
  expect window.text() == "Stop it. …"
  window.press("/it. then\r")
  expect window.underlined() == "it. Then"
}

test "n and N visit every match, and go round at the ends" {
  var window = Window.new("oil1 x oil2 x oil3", 30, 5)
  for (keys, word) in [
    ("ll/oil\r", "oil2"),
    ("n", "oil3"),
    ("n", "oil1"),
    ("N", "oil3"),
    ("N", "oil2"),
  ] {
    window.press(keys)
    expect window.word() == word
  }
}

test "the screen scrolls to show all of a match, and only if it has to" {
  var window = Window.new(numbered_words(50), 3, 7)
  window.press("/w5 w6\r")
  expect window.text().starts_with("w1\n")
  window.press("/w20 w21 w22 w23 w24 w25\r")
  expect window.underlined() == "w20|w21|w22|w23|w24|w25"
}

test "a search that fails or is canceled leaves the place alone" {
  var window = Window.new("one two\n\nthree", 30, 5)
  window.press("l/two three\r")
  expect window.word() == "two" and window.status().starts_with("Not found: two three")
  window.press("/quit")
  expect window.status() == "/quit"
  window.press("\x1b")
  window.press("/\r/\u{301}\rn")
  expect window.word() == "two" and window.status().starts_with("No matches")
}

test "Escape takes the highlights away" {
  var window = Window.new("one two", 30, 5)
  window.press("/two\r\x1b")
  expect window.underlined() == "" and window.word() == "two"
}
