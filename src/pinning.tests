import system { FakeDisk, FakeEnv }
import ./window { Window, shown }

with Env = FakeEnv {}, Fs, Disk, FileInfo, FileControl = FakeDisk.new()

const labels = "| Fastener | Size | Dry | Oiled |"

// Each line of the first table begins with `mark`.
fn charts(header: Str = labels, mark: Str = "") -> Text {
  var source = "# Torques\n{mark}{header}\n{mark}|-|-|-:|-:|\n"
  for n in 1..=60 {
    source.add("{mark}| Bolt {n} | M8 | {100 + n} | {200 + n} |\n")
  }

  source.add("# Fuses\n| Fuse | Amps |\n|-|-|\n")
  for n in 1..=60 { source.add("| F{n} | 5 |\n") }
  "{source}# End\n{"Done.\n\n".repeat(30)}"
}

const pinned = "Fastener │ Size │ Dry │ Oiled\n─────────┼──────┼─────┼──────\n"

fn searched(source: Str, phrase: Str, columns: Int = 40, rows: Int = 20) -> Window {
  var window = Window.new(source, columns, rows)
  window.press("/{phrase}\r")
  window
}

test "a search deep in a table lands beneath its header" {
  var window = Window.new(charts(), 40, 20)
  expect window.text().starts_with("Torques\n━━━━━━━\n\n{pinned}Bolt 1 ")
  expect window.text().count("Fastener") == 1
  window.press("/Bolt 41\r")
  expect window.text().starts_with(pinned) and window.word() == "Bolt"
  expect window.text().contains("\nBolt 41  │ M8   │ 141 │   241\n")
}

test "the pinned header follows the width, and a stack has none" {
  var window = searched(charts(), "Bolt 41")
  window.resize(23, 20)
  expect window.text().starts_with("Fastener│Size│Dry│Oiled\n")
  window.resize(22, 20)
  expect not window.text().contains("│") and window.app.reader.screen().pinned.is_empty()
  window.resize(40, 20)
  expect window.text().starts_with(pinned)
}

test "each table pins its own header, and other text has none" {
  var window = searched(charts(), "F41")
  expect window.text().starts_with("Fuse │ Amps\n") and not window.text().contains("Fastener")
  window.press("G")
  expect not window.text().contains("Fuse") and not window.text().contains("Fastener")
  window.press("[")
  expect window.text().starts_with("Fuse │ Amps\n")
}

test "the pinned header is only a copy" {
  var window = searched(charts(), "oiled")
  window.press("m")
  expect window.app.bookmarked_words().size == 1
  window.press("/Bolt 41\r")
  expect window.text().starts_with(pinned) and window.bookmarked() == ""
  window.press("/oiled\r")
  expect window.status().starts_with("Match 1 of 1") and window.text().count("Oiled") == 1
  expect window.word() == "Oiled" and window.matched() == "Oiled"
  window.press("j".repeat(30))
  expect window.text().starts_with(pinned) and window.matched() == "" and window.underlined() == ""
}

test "a header is pinned in a section that's open while zoomed out" {
  var window = Window.new(charts(), 40, 20)
  window.press("--/Bolt 41\r")
  expect window.text().starts_with(pinned)
  window.press("+")
  expect window.text().count("Fastener") == 1
  expect window.text().starts_with("Torques\n━━━━━━━\n\nFastener")
}

test "the pinned header of a table in a note has its bar" {
  expect searched(charts(mark: "> "), "Bolt 41")
    .text()
    .starts_with("▌ Fastener │ Size │ Dry │ Oiled\n▌ ─────────┼──────┼─────┼──────\n")
}

const long_labels = "| Fastener | Size | Dry torque | Oiled torque |"

test "a header that wraps is pinned whole" {
  expect searched(charts(long_labels), "Bolt 41", 30).text().lines()[..3] == [
    "Fastener│Size│     Dry│  Oiled",
    "        │    │  torque│ torque",
    "────────┼────┼────────┼───────",
  ]
}

test "a header isn't pinned if it would leave no row for the word" {
  var window = searched(charts(), "141", 40, 4)
  expect window.text() == "{pinned}Bolt 41  │ M8   │ 141 │   241"
  for rows in 1..=3 {
    window.resize(40, rows)
    expect window.word() == "141" and not window.text().contains("Fastener")
  }
}

test "the header gives way to a match that needs its rows" {
  var window = searched(charts(), "241 Bolt 42", 40, 4)
  bare = window.text()
  expect window.matched() == "241Bolt 42" and not bare.contains("Fastener")
  window.press("/F41\r[")
  expect window.text() == bare
  window.resize(40, 5)
  expect window.text().starts_with(pinned)
  window.resize(40, 4)
  window.press(each("h", "lh", "j", " ", "b", "\x1b", "+"))
  expect window.text().starts_with(pinned)
}

test "a match that goes on higher up in the next cell isn't covered by the header" {
  source = "| A | B |\n{"| one | two |\n".repeat(20)}| six ten end | top |\n".repeat(2)
  window = searched(source, "end top", 7, 6)
  expect window.text() == "A  │B\n───┼───\nsix│top\nten│\nend│"
}

test "the header doesn't give way to a match that's taller than the window" {
  window = searched(charts(), "241 Bolt 42 M8 142 242 Bolt 43 M8 143 243 Bolt 44", 40, 4)
  expect window.text().starts_with(pinned) and window.word() == "241"
}

test "pages overlap by a line beneath the header" {
  var window = searched(charts(), "Bolt 20", 40, 8)
  before = window.text()
  expect before.ends_with("224")
  window.press(" ")
  expect window.text().starts_with("{pinned}Bolt 24 ") and window.text().ends_with("228")
  window.press("b")
  expect window.text() == before
}

test "moving up keeps two lines in sight beneath the header, until it's back in its place" {
  var window = searched(charts(), "Bolt 41")
  window.press("kk")
  for n in reverse 1..=36 {
    window.press("k")
    expect window.text().starts_with("{pinned}Bolt {n} ")
  }

  window.press("kkk")
  expect window.word() == "Fastener" and window.text().starts_with("━━━━━━━\n\n{pinned}Bolt 1 ")
}

test "the header stays for the last row, and goes with it" {
  var window = searched(charts(), "Bolt 55")
  while not window.text().starts_with("{pinned}Bolt 60 ") {
    expect window.text().starts_with(pinned)
    window.press("j")
  }

  window.press("j")
  expect window.text().starts_with("\nFuses\n")
}

test "the pinned header has the styles that it has in its own place" {
  var window = Window.new(charts("| *Fastener* | `Size` | [[Fuses]] | [[Oil]] |", "> "), 40, 20)
  own = window.frame.runs()[3..5]
  window.press("/Bolt 41\r")
  expect window.frame.runs()[..2] == own and own[0].any(run => run.style.italic)

  // Its references aren't copied.
  window.press("\t")
  expect window.word() == "Fuses" and window.text().count("Fastener") == 1
  window.press("[")
  expect window.word() == "Bolt"
}

test "the help pins its header, and doesn't double the rule under it" {
  var window = Window.new("Text", 40, 8)
  window.press("?/Zoom out or in\r")
  for _ in 0..10 {
    lines = window.text().lines()
    expect lines[0].starts_with("Key ") and lines[1].contains("┼") and lines[2].contains("│")
    window.press("j")
  }
}

test "the list of bookmarks has nothing pinned" {
  var window = searched(charts(), "Bolt 41")
  window.press("m'")
  expect window.text().starts_with("Torques: Bolt 41") and not window.text().contains("Fastener")
}

test "a table's last rows aren't left without their header at the manual's end" {
  var window = Window.new("| a |\n| 1 |\n| 2 |\n| 3 |\n\nEnd", 20, each(4, 5))
  window.press("G")
  expect window.text() == "\nEnd"
  window.resize(20, 6)
  expect window.text() == "a\n─\n3\n\nEnd"
}

// The rest are tried on generated tables, windows and keys.

type Columns = Int where 6 <= it <= 40
type Rows = Int where 1 <= it <= 12
type RowCount = Int where 1 <= it <= 9
type Few = Int where 0 <= it <= 3

// `fillers` says how many more words the cells have, in turn.
data Chart { rows: RowCount, fillers: [Few; 5], is_in_note: Bool, paragraphs_after: Few }

const chart_names = "abc"

// Every word begins with the table's name, which is a capital in the header. A cell's first word
// goes on with its row and its column, as in a42.
fn Chart.source(self, name: Char) -> Text {
  var source = ""
  for row in 0..=@rows {
    letter = if row == 0 { "{name}".upper_ascii() } else { "{name}" }
    cells = List.filled_by(3, column => {
      "{letter}{row}{column}{" {letter}x".repeat(@fillers[(3 * row + column) % 5])}"
    })

    mark = if @is_in_note { "> " } else { "" }
    source.add("{mark}| {cells.join(" | ")} |\n")
    if row == 0 { source.add("{mark}|-|:-:|-:|\n") }
  }

  source
}

fn manual_of(tables: [Chart]) -> Text {
  var source = "# Z\n"
  for index, name in chart_names.char_list()[..tables.size] {
    source.add("{tables[index].source(name)}\n{"z\n\n".repeat(tables[index].paragraphs_after)}")
  }

  source
}

// `find` searches for a few words, from the one at an index.
type Action = press(u8) | find(u8, Few) | resize(Columns, Rows)

const keys: List<Text> = [
  "j", "jjj", "k", "kkk", "l", "h", " ", "b", "g", "G", "n", "N", "[", "]", "-", "+", "\r", "\x1b",
]

fn Action.apply(self, edit window: Window) {
  match self {
    :press(pick) => window.press(keys[pick % keys.size])
    :resize(columns, rows) => window.resize(columns, rows)
    :find(pick, length) => {
      words = window.app.reader.manual.text.words().list()
      phrase = words[pick % words.size..].first_items(1 + 3 * length).join(" ")
      window.press("/{phrase}\r")
    }
  }
}

// `whole` is the lines of one table, as a very tall window shows them.
fn check_table(window: Window, name: Char, whole: [Str]) {
  rule = whole.find_where(line => line.contains("┼")) else return
  (header, body) = (whole[..rule + 1], whole[rule + 1..])
  screen = window.text().lines()
  label = "{name}00".upper_ascii()
  expect window.text().count(label) <= 1

  reader = window.app.reader
  first = screen.find_where(line => line.contains("{name}")) else {
    // With none of its rows beneath it, a header is at the bottom or has been left by the zoom.
    at = screen.find_where(line => line.contains(label)) else return
    expect at + header.size >= reader.height or reader.spot.detail.zoom is not :full
    return
  }

  // The rows are an unbroken part of the table, and all of the header is just above them.
  last = screen.find_last_where(line => line.contains("{name}")) else first
  expect body.join("\n").contains(screen[first..last + 1].join("\n"))
  if first >= header.size {
    expect screen[first - header.size..first] == header
    return
  }

  // Only the word, or a match, can take the header's rows.
  needed = if reader.spot.tall_match is some(found) {
    reader.page.lines_of(reader.manual.block_at(found.start), found).size()
  } else {
    1
  }

  expect header.size + needed > reader.height
  expect header.size >= reader.height or needed <= reader.height
}

test "a table's rows are beneath its own header, whatever the keys and the window" (
  tables: [Chart; 3],
  actions: List<Action>,
  size: (Columns, Rows),
) {
  var window = Window.new(manual_of(tables), size.0, size.1)
  for action in actions.first_items(20) {
    action.apply(edit window)
    expect not window.word().is_empty()
    for index, name in chart_names.char_list() {
      check_table(window, name, shown(tables[index].source(name), window.frame.columns).lines())
    }
  }
}

test "a table's rows are beneath its own header at every line, down and up" (
  tables: [Chart; 2],
  size: (Columns, Rows),
) {
  var window = Window.new(manual_of(tables), size.0, size.1)
  wholes = [shown(tables[0].source('a'), size.0), shown(tables[1].source('b'), size.0)]
  for key in ["j", "k"] {
    window.press_until_still(key, now => {
      check_table(now, 'a', wholes[0].lines())
      check_table(now, 'b', wholes[1].lines())
    })
  }
}

test "each label stands over its own column" (chart: Chart, columns: Columns, rows: Rows) {
  var window = Window.new(chart.source('a'), columns, rows)
  for _ in 0..3 * chart.rows {
    window.press("j")
    lines = window.text().lines()
    if not lines[0].contains("A00") or not lines[0].contains("│") { continue }
    for line in lines.filter(line => line.contains("a")) {
      for column, cell in line.split_text("│").list() {
        above = lines[0].split_text("│").list()[column]
        expect above.contains("A0{column}")
        expect column == 2 or cell.char_count() == above.char_count()
        expect cell.words().all(word => word is "▌" | "ax" or word.ends_with("{column}"))
      }
    }
  }
}

test "turning the pages hides no row behind a header" (
  tables: [Chart; 3],
  size: (Columns, Rows),
  is_forward: Bool,
) {
  source = manual_of(tables)
  var window = Window.new(source, size.0, size.1), seen = Set<Text>()
  if not is_forward { window.press("G") }
  window.press_until_still(if is_forward { " " } else { "b" }, now => {
    for word in now.text().replace("│", " ").words() { seen.add(word) }
  })

  for word in window.app.reader.manual.text.words() { expect seen.has(word) }
}

test "no header hides part of a match that fits in the window" (
  chart: Chart,
  actions: List<Action>,
  columns: Columns,
  choice: (u8, Few),
  spare_rows: Few,
) {
  source = manual_of([chart])
  var tall = Window.new(source, columns, 300)
  words = tall.app.reader.manual.text.words().list()[1..4 + 3 * chart.rows]
  rest = words[choice.0 % words.size..]
  if rest[0].ends_with("x") { return }
  search = "/{rest.first_items(2 + 3 * choice.1).join(" ")}\r"
  tall.press(search)
  marked = tall.frame.runs().map(row => row.any(run => run.style.background is :yellow))
  first = marked.find(true) else panic("it isn't found")
  last = marked.find_last_where(is_marked => is_marked) else first

  var window = Window.new(source, columns, 8)
  for action in actions.first_items(5) { action.apply(edit window) }
  window.resize(columns, last - first + 2 + spare_rows)
  window.press(search)
  expect window.matched() == tall.matched()
}
