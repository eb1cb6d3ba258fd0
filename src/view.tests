// The rules in NOTES.md, tried on generated manuals, windows and keys. They're judged by what's on
// the screen.
import unicode
import ./drafts { Depth, Draft, Letter, Part, Phrase, Spelling, columns_of, drawable, typed }
import ./layout { lay_out }
import ./manual { Span }
import ./page { Line }
import ./parse { parse }
import ./position { Spot }
import ./reader { Reader }
import ./sources { jumble }
import ./window { Window }
import ./zoom { Detail, Zoom }

type Columns = Int where 1 <= it <= 50
type Rows = Int where 1 <= it <= 12

table Press | key: Str {
  down      | "j"
  up        | "k"
  right     | "l"
  left      | "h"
  page_down | " "
  page_up   | "b"
  start     | "g"
  end       | "G"
  zoom_out  | "-"
  zoom_in   | "+"
  tab       | "\t"
  enter     | "\r"
  shift_tab | "\x1b[Z"
  search    | "/;\r"
  next      | "n"
  previous  | "N"
  back      | "["
  forward   | "]"
}

fn after_pressing(source: Str, columns: Int, rows: Int, presses: [Press]) -> Window {
  var window = Window.new(source, columns, rows)
  for press in presses.first_items(15) { window.press(press.key) }
  window
}

// The highlighted word in full, as a large window shows it.
fn whole_word(edit window: Window) -> Text {
  (columns, rows) = (window.frame.columns, window.frame.rows)
  window.resize(100, 5)
  word = window.word()
  window.resize(columns, rows)
  word
}

test "the word stays on screen through any resize" (
  parts: List<Part>,
  presses: List<Press>,
  sizes: List<(Columns, Rows)>,
) {
  draft = Draft.of(parts)
  var window = after_pressing(draft.source, 30, 8, presses)
  word = whole_word(edit window)
  expect draft.words().has(word)
  for (columns, rows) in sizes.first_items(5) {
    window.resize(columns, rows)
    expect drawable(word, columns).contains(window.word())

    // Only a double-width character at the reading position can leave nothing to see.
    reader = window.app.reader
    at_cursor = reader.manual.text[reader.cursor()..].chars.first() else panic("it's in a word")
    expect not window.word().is_empty() or drawable("{at_cursor}", columns).is_empty()

    // A margin takes at most half of the width, and a note's bar two columns more.
    per_line = (columns - 2) / 2 / if word.contains("日") { 2 } else { 1 }
    if word.char_count() <= per_line * (rows - 1) { expect window.word() == word }
  }
}

test "zooming out and back in returns to the same word" (
  parts: List<Part>,
  presses: List<Press>,
  columns: Columns,
  rows: Rows,
) {
  var window = after_pressing(Draft.of(parts).source, columns, rows, presses)
  window.press("++")
  word = whole_word(edit window)
  window.press("--")
  window.resize(rows, columns)
  window.press("++")
  expect whole_word(edit window) == word
}

test "moving right visits every word in order, and all of each is shown" (
  parts: List<Part>,
  columns: Columns,
) {
  draft = Draft.of(parts.first_items(5))
  var window = Window.new(draft.source, columns, 20)
  for word in draft.words() {
    expect window.word() == drawable(word, columns)
    window.press("l")
  }
}

test "turning the pages passes over no line of text" (
  parts: List<Part>,
  columns: Columns,
  rows: Rows,
  is_forward: Bool,
) {
  source = Draft.of(parts.first_items(4)).source
  var window = Window.new(source, columns, rows), seen = Set<Size>()
  if not is_forward { window.press("G") }
  window.press_until_still(if is_forward { " " } else { "b" }, now => {
    for line in now.app.reader.screen().lines {
      for piece in line.pieces {
        if piece.content is :text(span) {
          seen.extend(List.filled_by(span.size(), i => span.start + i))
        }
      }
    }
  })

  for word in parse(source).words {
    for place in word.start..word.end { expect seen.has(place) }
  }
}

// Each # in the pattern becomes the line's number, to make its words unlike any others.
fn numbered_lines(pattern: Str, count: Size) -> Text {
  List.filled_by(count, line => pattern.replace("#", "{line}")).join("\n")
}

// Generated manuals are small, and the proofs start after the file is read and stop before drawing.
test "every word of very long and very wide blocks is drawn" {
  source = each(
    numbered_lines("w#a w#b", 1200),
    numbered_lines("w#a\n", 1200),
    numbered_lines("- w#a\n  1. w#b", 600),
    numbered_lines("> w#a\n>", 600),
    "```\n{numbered_lines("w#a  w#b", 1200)}",
    "```\n{numbered_lines("w#a", 300).replace("\n", "  ")}",
    numbered_lines("| w#a | w#b w#c | w#d |", 600),
    numbered_lines(List.filled_by(50, column => "| w#c{column} ").join(""), 5),
  )

  var window = Window.new(source, each(12, 400), 100), seen = Set<Text>()
  window.press_until_still(" ", now => {
    for word in now.text().replace("│", " ").words() { seen.add(word) }
  })

  for word in source.words() { expect not word.starts_with("w") or seen.has(word) }
}

test "nothing is drawn past the edge or over something else" (
  parts: List<Part>,
  columns: Columns,
  scale: Zoom,
) {
  manual = parse(Draft.of(parts).source)
  for line in lay_out(manual, columns, Detail { zoom: scale }).lines {
    var end = 0
    for piece in line.pieces {
      expect piece.column >= end
      end = piece.column + match piece.content {
        :text(span) => columns_of(drawable(manual.text[span.start..span.end], columns))
        :ornament(text) => columns_of(drawable(text, columns))
      }
    }

    expect end <= columns
  }
}

test "any phrase is found and shown, at any width and zoom" (
  parts: List<Part>,
  presses: List<Press>,
  columns: Columns,
  choice: (u8, u8, u8),
) {
  draft = Draft.of(parts)
  words = draft.phrases[choice.0 % draft.phrases.size]
  rest = words[choice.1 % words.size..]

  // A step's number alone could also be the end of a later one.
  phrase = rest.first_items(choice.2 % 3 + if rest[0].starts_with("W") { 1 } else { 2 })
  var window = after_pressing(draft.source, columns, 60, presses)
  window.press("/{typed(phrase.join(" "))}\r")
  expect window.word() == drawable(phrase[0], columns)
  expect window.matched().replace(" ", "") == drawable(phrase.join(""), columns)
}

test "a phrase that runs across cells is all shown, if the window has rows enough" (
  rows: List<List<Phrase?>>,
  filler: Phrase,
  presses: List<Press>,
  columns: Columns,
  choice: (u8, u8),
) {
  around = List.filled(4, Part.body(:paragraph(filler)))
  draft = Draft.of(around + [Part.body(:grid(rows))] + around)
  words = draft.tables[0]
  if words.is_empty() { return }
  phrase = words[choice.0 % words.size..].first_items(2 + choice.1 % 8)

  // A very tall window shows how many rows the match needs.
  var tall = Reader.new(parse(draft.source), columns, 10_000)
  found = tall.search(phrase.join(" ")) else panic("it isn't found")
  screen = tall.screen().lines
  first = screen.find_where(line => shows_some(line, tall.matches[found])) else panic("it's hidden")
  last = screen.find_last_where(line => shows_some(line, tall.matches[found])) else first

  var window = after_pressing(draft.source, columns, last - first + 2, presses)
  window.press("++/{typed(phrase.join(" "))}\r")
  expect window.app.reader.screen().lines == screen[first..last + 1]

  // Cells that are side by side mix their lines, so the order isn't compared.
  expect window.matched().replace(" ", "").char_list().sorted()
    == drawable(phrase.join(""), columns).char_list().sorted()
}

fn shows_some(line: Line, text: Span) -> Bool {
  line.pieces.any(
    piece => piece.content is :text(span) and max(span.start, text.start) < min(span.end, text.end)
  )
}

test "going back undoes any jump" (
  parts: List<Part>,
  presses: List<Press>,
  columns: Columns,
  rows: Rows,
) {
  var window = after_pressing(Draft.of(parts).source, columns, rows, presses)
  for jump in ["g", "G", "/;\r", "N"] {
    before = (window.text(), window.word(), window.app.reader.spot)
    window.press(jump)
    if window.app.reader.spot.place == before.2.place { continue }
    window.press("[")
    expect (window.text(), window.word(), window.app.reader.spot) == before
  }
}

test "reloading a file that's the same leaves the spot and every step as they were" (
  parts: List<Part>,
  presses: List<Press>,
) {
  source = Draft.of(parts).source.repeat(2)
  var reader = copy after_pressing(source, 30, 8, presses).app.reader
  var reloaded = reader.revised(parse(source))
  while reader.go_forward() {
    expect reloaded.go_forward() and reloaded.spot == reader.spot
  }

  expect not reloaded.go_forward() and reloaded.spot == reader.spot
  while reader.go_back() { expect reloaded.go_back() and reloaded.spot == reader.spot }
  expect not reloaded.go_back()
}

type Action = press(Press) | resize(Columns, Rows) | back | forward

// The screen is only expected to look the same again in a window of the same size.
data Snapshot { spot: Spot, size: (Int, Int), text: Text, word: Text }

fn snapshot(window: Window) -> Snapshot {
  Snapshot {
    spot: window.app.reader.spot,
    size: (window.frame.columns, window.frame.rows),
    text: window.text(),
    word: window.word(),
  }
}

// Presses the key that retraces the last of `steps`, and notes where that was pressed.
fn retrace(edit window: Window, key: Str, edit steps: List<Snapshot>, edit undone: List<Snapshot>) {
  here = snapshot(window)
  window.press(key)
  if steps.pop() is some(there) {
    undone.push(here)
    expect window.app.reader.spot == there.spot
    if there.size == here.size { expect snapshot(window) == there }
  } else {
    expect snapshot(window) == here
  }
}

// Whether a key is one that can jump, given the reader before and after it.
fn is_jump(press: Press, before: Reader, after: Reader) -> Bool {
  match press {
    :start | :end | :search | :next | :previous => true
    :enter => before.reference() is not none
    :tab | :shift_tab => after.screen() != before.screen()
    else => false
  }
}

test "going back and forward agrees with two plain lists of places" (
  parts: List<Part>,
  links: List<(Phrase, Depth)>,
  actions: List<Action>,
  columns: Columns,
  rows: Rows,
) {
  linked = links.first_items(4).map(((phrase, heading)) => Part.body(:link(none, phrase, heading)))
  var window = Window.new(Draft.of(linked + parts).source, columns, rows)
  var past = List<Snapshot>(), future = List<Snapshot>()
  for action in actions {
    match action {
      :resize(width, height) => window.resize(width, height)
      :back | :press(:back) => retrace(edit window, "[", edit past, edit future)
      :forward | :press(:forward) => retrace(edit window, "]", edit future, edit past)
      :press(press) => {
        (here, before) = (snapshot(window), window.app.reader)
        window.press(press.key)
        after = window.app.reader
        has_moved = after.spot.place != before.spot.place or after.spot.detail != before.spot.detail
        if has_moved and is_jump(press, before, after) {
          past.push(here)
          future.clear()
        }
      }
    }
  }

  // Whatever is left has to be there too, and no more.
  for _ in 0..=future.size { retrace(edit window, "]", edit future, edit past) }
  for _ in 0..=past.size { retrace(edit window, "[", edit past, edit future) }
}

type ColumnCount = Int where 2 <= it <= 12

// The window is this much wider than the table needs.
type Slack = Int where -3 <= it <= 3

type Sizing = columns(Columns) | near_the_limit(Slack)

test "a table is stacked exactly when its longest words and the bars don't fit" (
  rows: List<[(Spelling, Spelling); 12]>,
  count: ColumnCount,
  is_in_note: Bool,
  size: Sizing,
) {
  mark = if is_in_note { "> " } else { "" }
  var source = "{mark}|{" a |".repeat(count)}\n", longest = List.filled(count, 1)
  for row in rows.first_items(4) {
    source.add(mark)
    for column, (first, second) in row[..count] {
      source.add("| {first.text()} {second.text()} ")
      longest[column] =
        max(longest[column], max(columns_of(first.text()), columns_of(second.text())))
    }

    source.add("|\n")
  }

  needed = longest.sum() + count - 1
  columns = match size {
    :columns(fixed) => fixed
    :near_the_limit(slack) => max(needed + slack, 1)
  }

  text = Window.new(source, columns, 30).text()
  expect text.contains("│") == (needed <= columns)
  if text.contains("│") { expect letter_runs(text) == letter_runs(source) }
}

fn letter_runs(text: Str) -> List<Text> {
  runs: List<Text> = text.replace("│", " ")
    .words()
    .filter(word => Letter.all.any(letter => word.starts_with(letter.written)))
    .map(word => "{word}")
  runs.sorted()
}

const scraps: List<Text> = [
  "\n",
  "\n",
  "\n\n",
  " ",
  "  ",
  "\t",
  "\r",
  "# ",
  "### ",
  "- ",
  "1. ",
  "12) ",
  "> ",
  "|",
  "| ",
  "|-:|",
  "\n+---+\n",
  "\\",
  "```",
  "`",
  "*",
  " *a",
  "* ",
  "[[",
  "]]",
  "[",
  "](#",
  ")",
  " \{#a}",
  "a",
  "A.",
  "x;",
  "-",
  "日本",
  "。",
  "\u{301}",
  "\u{200b}",
  "\u{200d}",
  "\u{a0}",
  "\u{202e}",
  "👍🏽",
  "İ",
  "\x1b",
  "\u{fe0f}",
  "\u{1f3fd}",
  "❤",
  "🇯",
  "\u{600}",
  "क्षि",
  "\u{93f}",
  "\u{1100}",
  "\u{20e3}",
]

test "no jumble of marks and odd characters stops the reader" (
  picks: List<u8>,
  presses: List<Press>,
  columns: Columns,
  rows: Rows,
  phrase: (u8, u8),
) {
  source = jumble(scraps, picks)
  if parse(source).words.is_empty() { return }
  var window = after_pressing(source, columns, rows, presses)
  var reader = copy window.app.reader
  _ = reader.search(scraps[phrase.0 % scraps.size] + scraps[phrase.1 % scraps.size])
  for scale in Zoom.all {
    reader.set_zoom(scale)
    _ = reader.next_match(:forward)
    expect reader.screen().lines.any(line => line.shows(reader.cursor()))
  }

  window.press("G--\r++g")
}

// What's left of a text without its spaces and what the terminal doesn't draw, in any order.
fn ink(text: Str) -> List<Char> {
  text.char_list().filter(char => char != ' ' and unicode.char_width(char) > 0).sorted()
}

test "all of a jumble's text reaches the screen" (picks: List<u8>, columns: Columns) {
  source = jumble(scraps, picks.first_items(40))
  manual = parse(source)
  if manual.words.is_empty() or columns == 1 { return }
  screen = Window.new(source, columns, 200).text()

  // A frame drops a cluster's characters after the sixteenth, as README.md says.
  if unicode.graphemes(screen).any(cluster => cluster.char_count() == 16) { return }
  var drawn = ink(screen)
  for char in ink(manual.text.replace("\n", "")) {
    expect drawn.has(char)
    if drawn.find(char) is some(at) { _ = drawn.remove(at) }
  }
}
