import io
import system { FakeDisk, FakeEnv }
import ./sources { pump_and_motor }
import ./window { Window, restore_saved, visit }

with Env = FakeEnv { vars: Map.of_pairs([("HOME", "/home/ann")]) },
  Fs, Disk, FileInfo, FileControl = FakeDisk.new()

const folder: Path = "/home/ann/.local/state/reflow"

fn overwrite_saved(contents: Str) {
  for name in io.list_names(folder) {
    if not name.contains("damaged") { io.save("{folder}/{name}", contents) }
  }
}

fn folder_has(contents: Str) -> Bool {
  io.list_names(folder).any(name => io.read("{folder}/{name}") == contents.bytes)
}

test "a manual opens as it was left, but with no steps and no search" {
  var first = Window.open(pump_and_motor)
  first.press(each("/four\r", "/four\r--", "--/four\r", "--/four\rG", "-/our b\r"))
  first.close()
  var second = Window.open(pump_and_motor)
  expect second.app.reader.spot == first.app.reader.spot and second.text() == first.text()
  expect second.matched() == "" and second.status().starts_with("Press ? for help")
  second.press("[")
  expect second.status().starts_with("Nothing to go back to")
}

test "the help's position isn't saved" {
  visit(pump_and_motor, "/four\r?G-")
  window = Window.open(pump_and_motor)
  expect window.word() == "four" and window.app.reader.spot.detail.zoom is :full
}

test "the last window to close sets the place" {
  var first = Window.open(pump_and_motor)
  visit(pump_and_motor, "/four\r")
  first.press("/motor\r")
  first.close()
  expect Window.open(pump_and_motor).word() == "Motor"
}

test "a place whose passage has changed opens on its heading, and says so" {
  visit(pump_and_motor, "/four\r")
  window = Window.open(pump_and_motor.replace("four", "six"))
  expect window.word() == "Removal" and window.section() == "Pump › Removal"
  expect window.status().starts_with("That passage has changed")
}

test "if its heading has changed too, it opens at the top" {
  visit("Read this first.\n# Pump\nDrain the casing.", "/casing\r")
  window = Window.open("Read this first.\n# Motor\nLift the cover.", 40, 24)
  expect window.word() == "Read" and window.status().starts_with("That passage has changed")
}

const wrapped_manual = """
  # CP-40
  2. Use anti-
     seize on the CP-
     40 inlet/
     outlet.

  ボルトを
  外す。次へ

  | M8 | 22\u{a0}Nm |

  - ```
    rm logs/ old
    ```
  """

// The program wrote this at commit d95f140. Users have such files, so don't make it again to get
// the test to pass.
const saved_for_wrapped_manual = """
  dTmmdZRg1+2C30lF3aQFngtsLdhdWYgq+kdvdXRsZXQuRUNQLTQwHyaedisjQ6oZg12Ii44Cx4W8MmLDF9JF5LP3AB+5zSVC
  LxHBNQEBH7xlAf80mXUGhbwyYsMX0kXks/cAH7nNJUIvEcE1AQEfiSF0dJaCcGTB3mIYIhgtRuasoeOBuEVDUC00MB/dUfxb
  fipxZoNdiIuOAseFvDJiwxfSReSz9wAfuc0lQi8RwTUBAR+8ZQH/NJl1BoW8MmLDF9JF5LP3AB+5zSVCLxHBNQEBH9IMXiTb
  Ljwvwd5iFRhKRTIyIE5tRUNQLTQwHxTby0cjvo48g12Ii44Cx4W8MmLDF9JF5LP3AB+5zSVCLxHBNQEBH7xlAf80mXUGhbwy
  YsMX0kXks/cAH7nNJUIvEcE1AQEfFwgrfgMVkEzB3mIDGFRDb2xkRUNQLTQwHyic8U+CXfseg12Ii44Cx4W8MmLDF9JF5LP3
  AB+5zSVCLxHBNQEBH7xlAf80mXUGhbwyYsMX0kXks/cAH7nNJUIvEcE1AQEfntm7cv0BI2TB3mIJGGOFoD11WVmIEKHmvsDf
  yAyDXYiLjgLHhbwyYsMX0kXks/cAH7nNJUIvEcE1AQEfvGUB/zSZdQaFvDJiwxfSReSz9wAfuc0lQi8RwTUBAR+e2bty/QEj
  ZMHeYgngAQ==
  """

test "a file that an earlier program saved still gives the same place, zoom and bookmarks" {
  restore_saved(wrapped_manual, saved_for_wrapped_manual)
  var window = Window.open(wrapped_manual, 40, 24)
  expect window.word() == "old" and window.app.reader.spot.detail.zoom is :sentences
  expect window.status().starts_with("Press ? for help")
  window.press("'")
  expect window.text() == "CP-40: outlet.\nCP-40: 次へ\nCP-40: 22 Nm\nCP-40: old"
}

test "damaged data is kept aside each time, and the place is saved afresh" {
  visit(pump_and_motor, "/four\r")
  for junk in ["junk", "", "more junk than a checksum"] {
    overwrite_saved(junk)
    var window = Window.open(pump_and_motor)
    expect window.word() == "Pump" and window.status().starts_with("Can't read saved places")
    window.press("/lift\r")
    window.close()
    expect Window.open(pump_and_motor).word() == "Lift"
  }

  expect folder_has("junk") and folder_has("more junk than a checksum")
}

test "what can't be read just now isn't overwritten" {
  visit(pump_and_motor, "/four\r")
  Fs.denied = Fs.files.keys().filter(path => path.contains("reflow") and not path.contains("lock"))
  var window = Window.open(pump_and_motor)
  expect window.word() == "Pump" and window.status().starts_with("Can't read saved places")
  window.close()
  Fs.denied = []
  expect Window.open(pump_and_motor).word() == "four"
}

test "after damage a new bookmark is saved, and a window that finds damage saves those it knows" {
  var early = Window.open(pump_and_motor)
  early.press("/four\rm")
  overwrite_saved("junk")
  visit(pump_and_motor, "/lift\rm")
  expect Window.open(pump_and_motor).bookmarked() == "Lift" and folder_has("junk")

  early.press("/motor\rm")
  overwrite_saved("junk")
  early.close()
  expect Window.open(pump_and_motor).bookmarked() == "Motor|Lift"
}

test "with no home to save in, a bookmark lasts for the run" {
  Fs.write_file("plain", "")
  Env.vars = if each(true, false) { Map() } else { Map.of_pairs([("HOME", "plain")]) }
  var window = Window.open(pump_and_motor)
  expect window.status().starts_with("Press ? for help")
  window.press("m")
  expect window.status().starts_with("Can't save") and window.bookmarked() == "Pump"
  window.reload("New.\n{pump_and_motor}")
  expect window.bookmarked() == "Pump"
  window.press("m")
  expect window.status().starts_with("Can't save") and window.bookmarked() == ""
  window.close()
}

test "changes that a full disk refused last for the run, and are saved once there's room" {
  visit(pump_and_motor, "m")
  var window = Window.open(pump_and_motor)
  Fs.free_bytes = 0
  window.press("mlm")
  expect window.status().starts_with("Can't save") and window.bookmarked() == "Removal"
  Fs.free_bytes = 1_000_000
  visit(pump_and_motor, "Gm")
  expect Window.open(pump_and_motor).bookmarked() == "Pump|clear."
  window.close()
  expect Window.open(pump_and_motor).bookmarked() == "Removal|clear."
}

test "a window that keeps its turn stops another from saving, but not from reading" {
  visit(pump_and_motor, "m")
  name = io.list_names(folder).first_where(name => name.ends_with(".lock")) else panic("no lock")
  _lock = io.lock("{folder}/{name}")
  var window = Window.open(pump_and_motor)
  window.press("lm")
  expect window.status().starts_with("Can't save") and window.bookmarked() == "Pump|Removal"
}
