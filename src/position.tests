import system { FakeDisk }
import ./sources { pump_and_motor }
import ./window { Window }

with Fs, Disk, FileInfo, FileControl = FakeDisk.new()

test "r keeps the word and the steps, and drops the search and a step that has changed" {
  var window = Window.new(pump_and_motor, 60, 30)
  window.press("/four\r/lift\r")
  revision = "A new paragraph.\n\n{pump_and_motor}"
  window.reload(revision)
  expect window.status().starts_with("Reloaded ") and window.text().starts_with("A new paragraph.")
  expect window.word() == "Lift" and window.matched() == ""
  for (key, word) in [("[", "four"), ("]", "Lift")] {
    window.press(key)
    expect window.word() == word
  }

  window.reload(revision.replace("four", "six"))
  window.press("[")
  expect window.word() == "Pump"
}

test "r carries the steps forward too, without those that have changed" {
  var window = Window.new(pump_and_motor, 60, 30)
  window.press("/four\r/lift\r[[")
  window.reload("New.\n{pump_and_motor.replace("four", "six")}")
  window.press("]")
  expect window.word() == "Lift"
}

test "if the file is empty or gone, r changes nothing" {
  var window = Window.new(pump_and_motor, 60, 30)
  window.press("/four\r")
  text = window.text()
  if each(true, false) { Fs.write_file("manual.md", each("", " \n\n")) }
  window.press("r")
  expect window.status().starts_with("Can't reload")
  expect window.text() == text and window.word() == "four" and window.matched() == "four"
  window.press("[")
  expect window.word() == "Pump"
}

test "if the passage that's being read has changed, r says so and goes to its heading" {
  var window = Window.new(pump_and_motor, 60, 30)
  window.press("{each("", "-", "--")}/lift\r")
  scale = window.app.reader.spot.detail.zoom
  window.reload(pump_and_motor.replace("clear", "out"))
  expect window.status().starts_with("That passage has changed · Reloaded")
  expect window.word() == "Removal" and window.section() == "Motor › Removal"
  expect window.app.reader.spot.detail.zoom == scale and window.text().contains("Lift it out.")
}

test "r keeps the zoom, the open section and the word that the zoom hides" {
  keys = each("/four\r--", "--/four\r", "--/four\rjjj", "--/four\rG")
  var window = Window.new(pump_and_motor, 60, 30)
  window.press(keys)
  (text, word) = (window.text(), window.word())
  window.reload("# New\n{pump_and_motor}")
  expect window.text() == "  New\n{text}" and window.word() == word

  var unrevised = Window.new(pump_and_motor, 60, 30)
  unrevised.press("{keys}++")
  window.press("++")
  expect window.word() == unrevised.word()
}

test "a word that was shown is still shown when its passage moves under a heading" {
  var window = Window.new("Wear gloves.\n# Pump", 60, 30)
  window.press("--l")
  window.reload("# Pump\nWear gloves.")
  expect window.word() == "gloves."
}

test "r does nothing in the help" {
  var window = Window.new(pump_and_motor, 60, 30)
  window.press("?")
  window.reload("Something else")
  expect window.text().starts_with("Help") and not window.status().contains("Reloaded")
  window.press("q")
  expect window.word() == "Pump"
}
