import system { FakeDisk, FakeEnv }
import ./sources { jumble }
import ./window { Window, restore_saved, visit }

with Env = FakeEnv { vars: Map.of_pairs([("HOME", "/home/ann")]) },
  Fs, Disk, FileInfo, FileControl = FakeDisk.new()

const pump = """
  # Pump
  See [[`B-` terminal]] first.

  Do the main\u{ad}
  tenance every week.

  Oil the bear\u{ad}ings.

  | M8 | \u{a0} |
  """

// The first edition's own file for that manual. It has a bookmark in each block but the heading,
// and was left on "week.".
const saved_by_first_edition = """
  WnvX9uRWPTmC30lF3aQFngtsLdhdWYgq+k90ZXJtaW5hbCBmaXJzdC5EUHVtcB+8fmixHsEnCYNdiIuOAseFvDJiwxfSReSz
  9wA/qZYTb//L1zwBAT8jM+GVPjc6T4W8MmLDF9JF5LP3AD+plhNv/8vXPAEBP0A7rSAqondWwd5iCQ5TdGVuYW5jZSBldmVy
  eSB3ZWVrLkRQdW1wH6c6OcLhOSobg12Ii44Cx4W8MmLDF9JF5LP3AD+plhNv/8vXPAEBPyMz4ZU+NzpPhbwyYsMX0kXks/cA
  P6mWE2//y9c8AQE/4miLn6Pl037B3mIOGCxLYmVhcsKtaW5ncy5EUHVtcB+8Mk/qDzmjeINdiIuOAseFvDJiwxfSReSz9wA/
  qZYTb//L1zwBAT8jM+GVPjc6T4W8MmLDF9JF5LP3AD+plhNv/8vXPAEBP0z2ljjvon4hwd5iCBhIQSBEUHVtcB86mbx2slGm
  fYNdiIuOAseFvDJiwxfSReSz9wA/qZYTb//L1zwBAT8jM+GVPjc6T4W8MmLDF9JF5LP3AD+plhNv/8vXPAEBPyw9sD8UAylw
  wd5iAxhXhaA9dVlZiBCh5r7ARUwFg12Ii44Cx4W8MmLDF9JF5LP3AD+plhNv/8vXPAEBPyMz4ZU+NzpPhbwyYsMX0kXks/cA
  P6mWE2//y9c8AQE/4miLn6Pl037B3mIYHOAB
  """

test "the bookmarks and the place that the first edition saved are on their words" {
  restore_saved(pump, saved_by_first_edition)

  // They're saved anew, so they then follow a revision like any others.
  for source in [pump, pump.replace("\u{ad}\n", "\u{ad}")] {
    window = Window.open(source)
    expect window.status().starts_with("Press ? for help") and window.word() == "week."
    expect window.bookmarked().replace("\u{ad}", "") == "terminal|maintenance|bearings.| "
  }
}

test "a passage that gains a twin has changed, though the first edition could tell them apart" {
  visit("Oil the bear\u{ad}ings.", "lm")
  window = Window.open("Oil the bear\u{ad}\nings.\n\nOil the bear\u{ad}ings.")
  expect window.status().starts_with("That passage has changed") and window.bookmarked() == ""
}

// W stands for a word that's like no other.
const scraps: List<Text> = [
  " W",
  " W",
  " W- W",
  " W\u{ad}\nW",
  " W\u{ad}W",
  " W\u{ad}\n日W",
  " [[`W` W]]",
  " ([W `W-` W](#a))",
  " [[` W `]]",
  " [[*`W`*]]",
  " `W`",
  " W`",
  "\n\nW",
  "\n1. W",
  "\n> W",
  "\n| W",
  "\n# W",
]

test "every word that the first edition could bookmark is regained" (picks: List<u8>) {
  var source = ""
  for index, part in jumble(scraps, picks.first_items(12)).split('W') {
    source.add(if index == 0 { "w0x{part}" } else { "w{index}x{part}" })
  }

  (earlier, manual) = (parse_as_first_edition(source), parse(source))
  for word in earlier.words {
    text = earlier.text[word.start..word.end].replace("`", "")
    var saved = Saved { bookmarks: [Bookmark.at(earlier, word.start, 1)] }
    saved.apply(renewals(saved, source, manual))

    // A backtick that stood alone may be gone.
    found = saved.bookmarks[0].entry(manual).word
    expect found is not none or text.is_empty()
    if found is some(span) {
      expect manual.text[span.start..span.end].replace("`", "").contains(text)
    }
  }
}

test size_today {
  "See `B-` ", "See B- terminal"     => 7
  "main\u{ad} ", "main\u{ad}tenance" => 6
  "Oil it ", "Dry it now"            => none
}
