import ./window { Window, shown }

// The longest words are 4, 6 and 7 columns wide, so with two bars the columns need 19.
const bolts = """
  | Bolt | Torque | Where it goes |
  |------|-------:|---------------|
  | M6   | 9 Nm   | Fan housing   |
  | M10  | 45 Nm  | Feet          |
  """

// Grids and stacks

test "a table that fits is a grid" {
  expect shown(bolts, 80) == """
    Bolt │ Torque │ Where it goes
    ─────┼────────┼──────────────
    M6   │   9 Nm │ Fan housing
    M10  │  45 Nm │ Feet
    """
}

test "cells wrap, and then lose their padding, before the table is stacked" {
  expect shown(bolts, 24) == """
    Bolt │ Torque │ Where it
         │        │ goes
    ─────┼────────┼─────────
    M6   │   9 Nm │ Fan
         │        │ housing
    ─────┼────────┼─────────
    M10  │  45 Nm │ Feet
    """
  expect shown(bolts, 19).starts_with("Bolt│Torque│Where\n")
  expect not shown(bolts, 18).contains("│")
}

test "a stack has its labels beside the values if there's room, and else above them" {
  source = "| Part | Code |\n| impeller | 4471-A |\n| O ring | 12 |"
  expect shown(source, 14) == "Part  impeller\nCode  4471-A\n──────────────\nPart  O ring\nCode  12"
  expect shown(source, 10)
    == "Part\n  impeller\nCode\n  4471-A\n──────────\nPart\n  O ring\nCode\n  12"
  expect shown(source, 8).starts_with("Part\nimpeller\n")
}

test "a note's bar never makes a table stack" {
  expect shown("> | ab | cd |", 7) == "▌ ab│cd"
  expect shown("> | ab | cd |", 6) == "ab│cd"
  expect shown("> | ab | cd |", 4) == "▌ ab\n▌ cd"
}

// Rows and cells

test "rows may be ragged, and cells may be empty or hold a bar" {
  expect shown("| a | b\n| :-: |\n| x\\|y | | z |\n| c", 20) == """
     a  │ b │
    ────┼───┼──
    x|y │   │ z
     c  │   │
    """
  expect shown("| alpha | beta |", 6) == "alpha\nbeta"
  expect shown("| | |\n|-|-|\na", 6) == "a"
}

test "a cell of invisible characters takes a column like any other" {
  for columns in 1..=6 {
    expect shown("| \u{200b} \u{200b} | a |", columns).contains("a")
  }
}

test "a cell of Japanese wraps between its sentences, and has no space there otherwise" {
  expect shown("| 止める。待つ。 | a |", 30) == "止める。待つ。 │ a"
  expect shown("| 止める。待つ。 | a |", 10) == "止める。│a\n待つ。  │"
}

// The reading position

test "the reading position stays on a header's word when the table is stacked" {
  var window = Window.new(bolts, 80, 3)
  window.press("lll")
  window.resize(12, 3)
  expect window.word() == "it"
}

test "the end of a manual is its last line, even if a later word in the file is above that" {
  var stacked = Window.new("| | abc def |\n| ghi jkl |", 1, 1)
  stacked.press("G")
  expect stacked.word() == "f"
  var grid = Window.new("| abc def | g |", 5, 1)
  grid.press("G")
  expect grid.word() == "def"
}

// Borders

test "a table's borders aren't shown, searched or measured" {
  border = each("|--------------------|--------------------|", "+-----+-----+")
  source = ["", "| Pin | Use |", "| 1 | GND |", "| - | - |", ""].join("\n{border}\n")
  expect shown(source, 30) == "Pin │ Use\n────┼────\n1   │ GND\n-   │ -"
  expect shown(source, 7) == "Pin│Use\n───┼───\n1  │GND\n-  │-"
  expect shown(source, 6) == "Pin\n  1\nUse\n  GND\n──────\nPin\n  -\nUse\n  -"
  var window = Window.new(source, 30, 5)
  window.press("-/---\r")
  expect window.text() == "Pin │ Use …" and window.status().starts_with("Not found")
}

const borders: List<Text> = [
  "|---|---|---|",
  "| ------------------------------ |",
  "+---+---+---+---+---+",
  "  +------+------",
  "+ --- + --- +",
  "|:---:|---:",
  "|-----+-----|",
]

type Columns = Int where 1 <= it <= 40

test "no border in or touching a table changes the screen" (
  picks: [List<u8>; 4],
  is_in_note: Bool,
  columns: Columns,
) {
  rows = bolts.lines()
  mark = if is_in_note { "> " } else { "" }
  var plain = List<Text>(), bordered = List<Text>()
  for index, lines in ["See:", "{rows[0]}\n{mark}{rows[1]}", "{rows[2]}", "| - | -- | --- |"] {
    plain.push("{mark}{lines}")
    bordered.push("{mark}{lines}")
    for pick in picks[index] { bordered.push("{mark}{borders[pick % borders.size]}") }
  }

  var expected = Window.new("{plain.join("\n")}\n{mark}Done.", columns, 60)
  var window = Window.new("{bordered.join("\n")}\n{mark}Done.", columns, 60)
  for keys in ["", "-", "/-\r"] {
    expected.press(keys)
    window.press(keys)
    expect window.frame.text() == expected.frame.text()
  }
}

test "the row just under the header sets the alignment, though there's a border above" {
  expect shown("+---+\n| abc |\n{each("|-:|", "|---:|", "+---:+")}\n| d |", 9) == "abc\n───\n  d"
  expect shown("| abc |\n{each("|-|", "|---|", "+---+")}\n| - |", 9) == "abc\n───\n-"
}

test "a border that touches no row is text" {
  border = each("|---|---|", "+---+---+")
  expect shown("{border}\n{border}\n\n| a |", 30) == "{border} {border}\n\na"
  expect shown("a\n{border}\nb\n| c |", 30) == "a {border} b\n\nc"
}

test "what isn't quite a border is shown" {
  for (line, text) in [("+--+---+", "+--+---+"), ("+---+ b", "+---+ b"), ("+ ---", "• ---")] {
    expect shown("| a |\n{line}", 30) == "a\n\n{text}"
  }
}
