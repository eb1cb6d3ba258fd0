import ./sources { numbered_words }
import ./window { Window }

test "the keys move by words and lines, and stop at the ends" {
  var window = Window.new("one two three\n\nfour five", 9, 10)
  for (keys, word) in [
    ("hk", "one"),
    ("l", "two"),
    ("j", "three"),
    ("\x1b[B", "four"),
    ("jll", "five"),
    ("k", "three"),
    ("g", "one"),
    ("G", "five"),
  ] {
    window.press(keys)
    expect window.word() == word
  }
}

test "the text scrolls before the reading position reaches the edge" {
  var window = Window.new(numbered_words(20), 3, 7)
  window.press("jjj")
  expect window.text() == "w1\nw2\nw3\nw4\nw5\nw6"
  window.press("j")
  expect window.text() == "w2\nw3\nw4\nw5\nw6\nw7"
  window.press("kk")
  expect window.text().starts_with("w1\n")
}

test "pages overlap by a line" {
  var window = Window.new(numbered_words(9), 3, 5)
  window.press(" ")
  expect window.text() == "w4\nw5\nw6\nw7" and window.word() == "w4"
  window.press("b")
  expect window.text() == "w1\nw2\nw3\nw4"
  window.press("    ")
  expect window.text() == "w6\nw7\nw8\nw9" and window.word() == "w9"
}

test "the word stays on screen through resizes, and the first size looks as it did" {
  var window = Window.new(numbered_words(500), 40, 10)
  window.press("  jjjlll")
  word = window.word()
  before = window.text()
  for (columns, rows) in [(200, 50), (5, 1), (2, 3), (1, 9), (13, 2), (40, 10)] {
    window.resize(columns, rows)
    expect window.word() == word
  }

  expect window.text() == before
}

test "a window with no room doesn't lose the place" {
  var window = Window.new(numbered_words(500), 40, 10)
  window.press("G")
  window.resize(0, 0)
  window.resize(40, 10)
  expect window.word() == "w500"
}

test "a word that's taller than the window can be read to its end" {
  var window = Window.new("abcdefghij", 2, 3)
  window.press("jjjj")
  expect window.text() == "gh\nij"
}
