import ./sources { picked }
import ./window { Window }

// The text

test "a match or a word that begins inside a cluster of letters is highlighted" {
  var hindi = Window.new("स्त्री", 20, 3)
  hindi.press("/त्री\r")
  expect hindi.matched() == "स्त्री"
  var sign = Window.new("a \u{93f} b", 20, 3)
  sign.press("l")
  expect sign.word().contains("\u{93f}")
}

const letters: List<Text> = ["a", " ", "क", "\u{94d}", "\u{93f}", "ป", "\u{e34}", "👍", "\u{1f3fd}"]

test "whatever is found is highlighted" (picks: List<u8>, part: (u8, u8)) {
  written = picked(letters, picks.first_items(12))
  phrase = written[part.0 % (written.size + 1)..].first_items(1 + part.1 % 4).join("")
  if phrase.is_blank() { return }
  var window = Window.new("z{written.join("")}", 40, 3)
  window.press("/{phrase}\r")
  expect window.matched().replace(" ", "").contains(phrase.replace(" ", ""))
  expect not window.word().is_empty()
}

test "only a reference that leads nowhere is red" {
  runs = Window.new("[[Later]] `a` [[Nowhere]]\n# Later", 30, 5).frame.runs()[0]
  expect runs.filter(run => run.style.color is :red).map(run => run.text) == ["Nowhere"]
}

// The status line

test "the status line has as many of the headings above as fit, and the progress" {
  var window = Window.new("# Pump\n## Motor\n### Fan\n## Seals\n### Lip seals\nOil them.", 34, 5)
  expect window.status() == "Pump ──────────────────────── 12%"
  window.press("G")
  expect window.status() == "Pump › Seals › Lip seals ─── 100%"
  window.resize(20, 5)
  expect window.status() == "Lip seals ──── 100%"
  window.resize(14, 5)
  expect window.status() == "Lip s… ─ 100%"
}

test "the progress is left out at four columns, and not cut to 00%" {
  var window = Window.new("Hello world", 5, 5)
  window.press("G")
  expect window.status() == "100%"
  window.resize(4, 5)
  expect window.status() == "────"
}

test "at any width and zoom, the status line has all of the progress or none" {
  (move, percent) = each(("", "5%"), ("l", "10%"), ("G", "100%"))
  (zoom_out, name) = each(("", ""), ("-", "sentences · "), ("--", "headings · "))
  progress = name + percent
  var window = Window.new("a ".repeat(20), 30, 5)
  window.press(move + zoom_out)
  for columns in 1..=24 {
    window.resize(columns, 5)
    fits = progress.char_count() < columns
    expect window.status().replace("─", "").trim() == if fits { progress[..] } else { "" }
  }
}
