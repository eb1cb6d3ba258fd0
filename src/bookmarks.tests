import system { FakeDisk, FakeEnv }
import ./window { Window, pump_and_motor, visit }

with Env = FakeEnv { vars: Map.of_pairs([("HOME", "/home/ann")]) },
  Fs, Disk, FileInfo, FileControl = FakeDisk.new()

test "m bookmarks the whole highlighted word, or removes its bookmark, and saves that at once" {
  var window = Window.open(pump_and_motor)
  window.press("/olts\r\x1b")
  window.press("m")
  expect window.status().starts_with("Bookmarked") and window.bookmarked() == "bolts."
  expect Window.open(pump_and_motor).bookmarked() == "bolts."
  window.press("hlm")
  expect window.status().starts_with("Bookmark removed") and window.bookmarked() == ""
  expect Window.open(pump_and_motor).bookmarked() == ""
}

test "while the reading position is hidden, m bookmarks what's highlighted in its place" {
  var window = Window.open(pump_and_motor)
  window.press("/four\r--m++")
  expect window.word() == "four" and window.bookmarked() == "Removal"
}

test "a word that's a match and has a bookmark shows both" {
  var window = Window.open(pump_and_motor)
  window.press("/drain\rmg")
  styles = window.frame.runs().flat_map(row => row.filter(run => run.text == "Drain"))
  expect window.matched() == "DrainDrain" and styles[0].style.color != styles[1].style.color
}

test "in the help, m does nothing and no word is colored" {
  var window = Window.open(pump_and_motor)
  window.press("m?lm")
  expect window.bookmarked() == "" and not window.status().contains("Bookmark")
  window.press("q")
  expect window.bookmarked() == "Pump" and Window.open(pump_and_motor).bookmarked() == "Pump"
}

test "a changed bookmark colors no word, and works again when its passage comes back" {
  visit(pump_and_motor, "/four\rm")
  var window = Window.open(pump_and_motor.replace("bolts", "nuts"))
  window.press("Gm")
  expect window.bookmarked() == "clear."
  window.reload(pump_and_motor)
  expect window.bookmarked() == "four|clear."
}

test "m on the same word in two windows doesn't undo the first window's change" {
  var first = Window.open(pump_and_motor), second = Window.open(pump_and_motor)
  for (notice, bookmarked) in [("Bookmarked", "Pump"), ("Bookmark removed", "")] {
    first.press("m")
    second.press("m")
    expect second.status().starts_with(notice)
    expect Window.open(pump_and_motor).bookmarked() == bookmarked
  }
}

test "two bookmarks that wrapping puts on one word are removed together" {
  visit("The CP-\n40 pump", "lmlm")
  var window = Window.open("The CP-40 pump")
  expect window.word() == "CP-40" and window.app.entries.size == 1
  window.press("m")
  expect Window.open("The CP-\n40 pump").bookmarked() == ""
}
