import system { FakeDisk, FakeEnv }
import ./window { Window }

with Env = FakeEnv { vars: Map.of_pairs([("HOME", "/home/ann")]) },
  Fs, Disk, FileInfo, FileControl = FakeDisk.new()

test "the three rules differ as the table in line_breaks.stet says" {
  (before, after, answers) = each(
    ("anti-", "seize", (true, true, true)),
    ("CP-", "40", (false, true, true)),
    ("a/", "b", (false, true, true)),
    ("-", "5", (false, false, true)),
    ("日", "本", (true, true, true)),
    ("M8", "ボルト", (false, true, true)),
  )

  is_skipped = (before.chars.last() is some(last) and search_skips_space_after(last))
    or (after.chars.first() is some(next) and search_skips_space_before(next))
  expect (joins_lines(before, after), is_wording_joined(before, after), is_skipped) == answers
}

test "wrapping the file after a dash changes neither a passage nor what's found" {
  var window = Window.open("Hold it at 10–20 bar.", 40, 24)
  window.press("Gm")
  window.reload("Hold it at 10–\n20 bar.")
  expect window.status().starts_with("Reloaded ─")
  expect window.word() == "bar." and window.bookmarked() == "bar."
  window.press("/10–20\r")
  expect window.status().starts_with("Match 1 of 1")
}

test "a space after a lone dash changes a passage, though a search ignores it" {
  var window = Window.open("Cool it to -5 degrees.", 40, 24)
  window.press("Gm")
  window.reload("Cool it to - 5 degrees.")
  expect window.status().starts_with("That passage has changed · Reloaded")
  expect window.word() == "Cool"
  window.press("/-5\r")
  expect window.status().starts_with("Match 1 of 1")
}
