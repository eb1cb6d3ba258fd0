import io
import system { FakeDisk, FakeEnv }
import ./window { Window, pump_and_motor }

with Env = FakeEnv { vars: Map.of_pairs([("HOME", "/home/ann")]) },
  Fs, Disk, FileInfo, FileControl = FakeDisk.new()

const folder: Path = "/home/ann/.local/state/reflow"

fn visit(source: Str, keys: Str) {
  var window = Window.open(source)
  window.press(keys)
  window.close()
}

fn overwrite_saved(contents: Str) {
  for name in io.list_names(folder) {
    if not name.contains("damaged") { io.save("{folder}/{name}", contents) }
  }
}

fn folder_has(contents: Str) -> Bool {
  io.list_names(folder).any(name => io.read("{folder}/{name}") == contents.bytes)
}

test "a manual opens as it was left, but with no steps and no search" {
  var first = Window.open(pump_and_motor)
  first.press(each("/four\r", "/four\r--", "--/four\r", "--/four\rG", "-/our b\r"))
  first.close()
  var second = Window.open(pump_and_motor)
  expect second.app.reader.spot == first.app.reader.spot and second.text() == first.text()
  expect second.matched() == "" and second.status().starts_with("Press ? for help")
  second.press("[")
  expect second.status().starts_with("Nothing to go back to")
}

test "the help's position isn't saved" {
  visit(pump_and_motor, "/four\r?G-")
  window = Window.open(pump_and_motor)
  expect window.word() == "four" and window.app.reader.spot.detail.zoom is :full
}

test "the last window to close sets the place" {
  var first = Window.open(pump_and_motor)
  visit(pump_and_motor, "/four\r")
  first.press("/motor\r")
  first.close()
  expect Window.open(pump_and_motor).word() == "Motor"
}

test "a place whose passage has changed opens on its heading, and says so" {
  visit(pump_and_motor, "/four\r")
  window = Window.open(pump_and_motor.replace("four", "six"))
  expect window.word() == "Removal" and window.section() == "Pump › Removal"
  expect window.status().starts_with("That passage has changed")
}

test "damaged data is kept aside each time, and the place is saved afresh" {
  visit(pump_and_motor, "/four\r")
  for junk in ["junk", "", "more junk than a checksum"] {
    overwrite_saved(junk)
    var window = Window.open(pump_and_motor)
    expect window.word() == "Pump" and window.status().starts_with("Can't read saved places")
    window.press("/lift\r")
    window.close()
    expect Window.open(pump_and_motor).word() == "Lift"
  }

  expect folder_has("junk") and folder_has("more junk than a checksum")
}

test "what can't be read just now isn't overwritten" {
  visit(pump_and_motor, "/four\r")
  Fs.denied = Fs.files.keys().filter(path => path.contains("reflow") and not path.contains("lock"))
  var window = Window.open(pump_and_motor)
  expect window.word() == "Pump" and window.status().starts_with("Can't read saved places")
  window.close()
  Fs.denied = []
  expect Window.open(pump_and_motor).word() == "four"
}
