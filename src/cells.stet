// Reads the lines of a table.
import ./builder { Builder }
import ./manual { Align, Span, Table }

// Adds the words of the table's cells, a row at a time. Every line begins with a bar.
pub fn read_table(edit builder: Builder, lines: [Str]) -> Table {
  var aligns = List<Align>(), rows = List<List<Span>>(), column_count: Size = 0
  for index, line in lines {
    cells = split_row(line)
    if index == 1 and cells.all(cell => is_rule(cell.trim())) {
      aligns = cells.map(cell => alignment(cell.trim()))
      continue
    }

    var row = List<Span>()
    for cell in cells { row.push(builder.add_words(cell)) }
    rows.push(row)
    column_count = max(column_count, cells.size)
  }

  aligns.truncate(column_count)
  aligns.grow_to(column_count, :left)
  Table { aligns, rows }
}

// The bar at the end is optional, and one with a backslash before it belongs to its cell.
fn split_row(line: Str) -> List<Text> {
  var cells = List<Text>()
  for part in line.trim()[1..].split('|') {
    if edit cells.last() is some(cell) and cell.ends_with("\\") {
      _ = cell.pop()
      cell.add("|{part}")
    } else {
      cells.push(part)
    }
  }

  if cells.size > 1 and cells[cells.size - 1].is_empty() { _ = cells.pop() }
  cells
}

fn is_rule(cell: Str) -> Bool {
  dashes = cell.trim_prefix(":").trim_suffix(":")
  not dashes.is_empty() and dashes.bytes.all(byte => byte == '-')
}

fn alignment(rule: Str) -> Align {
  if not rule.ends_with(":") { :left } else if rule.starts_with(":") { :center } else { :right }
}
