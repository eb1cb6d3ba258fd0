import clock { FakeRandom }
import file_details
import io
import system { FakeDisk, FakeEnv }
import ./sources { pump_and_motor }
import ./window { Window, visit }

with Env = FakeEnv { vars: Map.of_pairs([("HOME", "/home/ann")]) },
  Fs, Disk, FileInfo, FileControl = FakeDisk.new(),
  Random = FakeRandom.new()  // Generated results would give two bookmarks the same 63-bit id.

test "m bookmarks the whole highlighted word, or removes its bookmark, and saves that at once" {
  var window = Window.open(pump_and_motor)
  window.press("/olts\r\x1b")
  window.press("m")
  expect window.status().starts_with("Bookmarked") and window.bookmarked() == "bolts."
  expect Window.open(pump_and_motor).bookmarked() == "bolts."
  window.press("hlm")
  expect window.status().starts_with("Bookmark removed") and window.bookmarked() == ""
  expect Window.open(pump_and_motor).bookmarked() == ""
}

test "while the reading position is hidden, m bookmarks what's highlighted in its place" {
  var window = Window.open(pump_and_motor)
  window.press("/four\r--m++")
  expect window.word() == "four" and window.bookmarked() == "Removal"
}

test "a word that's a match and has a bookmark shows both" {
  var window = Window.open(pump_and_motor)
  window.press("/drain\rmg")
  styles = window.frame.runs().flat_map(row => row.filter(run => run.text == "Drain"))
  expect window.matched() == "DrainDrain" and styles[0].style.color != styles[1].style.color
}

test "in the help, m does nothing and no word is colored" {
  var window = Window.open(pump_and_motor)
  window.press("m?lm")
  expect window.bookmarked() == "" and not window.status().contains("Bookmark")
  window.press("q")
  expect window.bookmarked() == "Pump" and Window.open(pump_and_motor).bookmarked() == "Pump"
}

test "a changed bookmark colors no word, and works again when its passage comes back" {
  visit(pump_and_motor, "/four\rm")
  var window = Window.open(pump_and_motor.replace("bolts", "nuts"))
  window.press("Gm")
  expect window.bookmarked() == "clear."
  window.reload(pump_and_motor)
  expect window.bookmarked() == "four|clear."
}

test "a bookmark keeps its word when the file is wrapped at a soft hyphen" {
  var window = Window.open("Do the main\u{ad}tenance every week.")
  window.press("Gm")
  window.reload("Do the main\u{ad}\ntenance every week.")
  expect window.status().starts_with("Reloaded ─")
  expect window.word() == "week." and window.bookmarked() == "week."
}

test "m on the same word in two windows doesn't undo the first window's change" {
  var first = Window.open(pump_and_motor), second = Window.open(pump_and_motor)
  for (notice, bookmarked) in [("Bookmarked", "Pump"), ("Bookmark removed", "")] {
    first.press("m")
    second.press("m")
    expect second.status().starts_with(notice)
    expect Window.open(pump_and_motor).bookmarked() == bookmarked
  }
}

test "two bookmarks that wrapping puts on one word are removed together" {
  visit("The CP-\n40 pump", "lmlm")
  var window = Window.open("The CP-40 pump")
  expect window.word() == "CP-40" and window.app.keeper.entries.size == 1
  window.press("m")
  expect Window.open("The CP-\n40 pump").bookmarked() == ""
}

// Opens this revision or reloads it, and saves nothing on closing, as after a crash.
fn look_at(edit window: Window, revision: Str, is_reload: Bool) {
  if is_reload { window.reload(revision) } else { window = Window.open(revision) }
}

test "a passage that gained a twin isn't taken for it when it's deleted" {
  is_reload = each(true, false)
  var window = Window.open("# Pump\nDrain it.\n# Motor")
  window.press("lm")
  look_at(edit window, "# Pump\nDrain it.\n# Motor\nDrain it.", is_reload)
  expect Window.open("# Pump\n# Motor\nDrain it.").bookmarked() == ""
}

test "a passage that moved isn't taken for a new one where it used to be" {
  is_reload = each(true, false)
  var window = Window.open("# Pump\nDrain it.\n# Motor")
  window.press("lm")
  look_at(edit window, "# Pump\n# Motor\nDrain it.", is_reload)
  look_at(edit window, "# Pump\nDrain it.\n# Motor\nDrain it.", is_reload)
  window.press("Gh")
  expect window.bookmarked() == "Drain" and window.app.keeper.entries[0].bookmark.title == "Motor"
}

test "a window on an old revision can remove a bookmark that has been carried beyond it" {
  var stale = Window.open("# Pump\nDrain it.")
  stale.press("lm")
  visit("# Fan\nDrain it.", "")
  visit("# Fan\nDrain it.\n# Motor\nDrain it.", "gm")
  stale.press("m")
  expect Window.open("# Fan\nDrain it.\n# Motor\nDrain it.").bookmarked() == "Fan"
}

fn link_to(file: Path) {
  io.remove("manual.md")
  file_details.make_symlink(file, "manual.md")
}

test "r through a link that has been pointed elsewhere keeps each file's bookmarks apart" {
  link_to("first.md")
  var window = Window.open(pump_and_motor)
  window.press("m")
  link_to("second.md")
  window.reload(pump_and_motor)
  window.press("lm")
  expect window.bookmarked() == "Removal" and Window.open(pump_and_motor).bookmarked() == "Removal"
  link_to("first.md")
  expect Window.open(pump_and_motor).bookmarked() == "Pump"
}

type Name = pump | motor | seal | valve

// Each name is a paragraph, and a revision has any of them in any order.
type Step = toggle(Name) | list | reopen | revise(List<Name>)

fn source_of(names: [Name]) -> Text { "Top\n\n{Set.of(names).map(name => name.name).join("\n\n")}" }

test "two windows on any revisions agree with one plain set of bookmarks" (
  steps: List<(Bool, Step)>,
) {
  var source = source_of(Name.all), expected = Set<Text>()
  var windows = [Window.open(source), Window.open(source)]
  for (is_first, step) in steps.first_items(20) {
    edit window = windows[if is_first { 0 } else { 1 }]
    match step {
      :toggle(name) => {
        window.press("g/{name.name}\r")
        window.press("\x1b")
        if window.word() != name.name { continue }
        was_marked = window.bookmarked().contains(name.name)
        if was_marked { _ = expected.swap_remove(name.name) } else { expected.add(name.name) }
        window.press("m")
      }
      :list => {
        window.press("'")
        entries = if expected.is_empty() { "" } else { window.text().replace(" (changed)", "") }
        expect entries.lines().sorted().join(" ") == expected.keys().sorted().join(" ")
        window.press("\x1b")
      }
      :reopen => {
        window.close()
        window = Window.open(source)
      }
      :revise(names) => {
        source = source_of(names)
        window.reload(source)
      }
    }
  }

  marked = Name.all.map(name => name.name).filter(name => expected.has(name))
  expect Window.open(source_of(Name.all)).bookmarked() == marked.join("|")
}
