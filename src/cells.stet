// Reads the lines of a table.
import ./builder { Builder }
import ./manual { Align, Shape, Span, Table, row_has }

// Adds the words of the table's cells, a row at a time. Every line is a border or begins with a
// bar, and not all are borders.
pub fn read_table(edit builder: Builder, lines: [Str]) -> Table {
  proved require builder.is_between_blocks()
  claim Shape.tabular(result).covers(builder.pending_words())
  claim Shape.tabular(result).ends_by(builder.pending_words().end)

  header = lines.find_where(line => not is_border(line)) else panic("a table has a row")
  var aligns = List<Align>(), rows = List<List<Span>>(), column_count: Size = 0
  for index, line in lines {
    invariant every row in rows {
      row.size <= column_count and every cell in row { cell.end <= builder.pending_words().end }
    }

    invariant every word in builder.pending_words().start..builder.pending_words().end {
      any row in rows { row_has(row, row.size, word) }
    }

    cells = if is_border(line) { split_border(line) } else { split_row(line) }
    if index == header + 1 and cells.all(cell => is_rule(cell.trim())) {
      aligns = cells.map(cell => alignment(cell.trim()))
      continue
    }

    if is_border(line) { continue }
    rows.push(read_row(edit builder, cells))
    column_count = max(column_count, cells.size)
  }

  aligns.truncate(column_count)
  aligns.grow_to(column_count, :left)
  Table { aligns, rows }
}

fn read_row(edit builder: Builder, cells: [Text]) -> List<Span> {
  spec first = (old builder).pending_words().end
  claim result.size == cells.size
  claim builder.pending_words().start == (old builder).pending_words().start
    and first <= builder.pending_words().end
  claim every cell in result { cell.end <= builder.pending_words().end }
  claim every word in first..builder.pending_words().end { row_has(result, result.size, word) }

  var row = List<Span>()
  for index, cell in cells {
    invariant row.size == index
      and if index == 0 { builder.pending_words().end == first } else { row[0].start == first }

    row.push(builder.add_words(cell))
  }

  row
}

// The bar at the end is optional, and one with a backslash before it belongs to its cell.
fn split_row(line: Str) -> List<Text> {
  var cells = List<Text>()
  for part in line.trim()[1..].split('|') {
    if edit cells.last() is some(cell) and cell.ends_with("\\") {
      _ = cell.pop()
      cell.add("|{part}")
    } else {
      cells.push(part)
    }
  }

  if cells.size > 1 and cells[cells.size - 1].is_empty() { _ = cells.pop() }
  cells
}

const border_bytes = ascii_set("|+-: ")

// Such as |---|---| or +---+---+, with three or more dashes in every cell. "+ ---" is a bullet.
pub fn is_border(line: Str) -> Bool {
  line.bytes.skip(0, border_bytes) == line.size
    and (line.trim().starts_with("|") or (line.trim().starts_with("+") and line.count("+") > 1))
    and split_border(line).all(cell => is_rule(cell.trim()) and cell.contains("---"))
}

fn split_border(line: Str) -> List<Text> { split_row(line.replace("+", "|")) }

fn is_rule(cell: Str) -> Bool {
  dashes = cell.trim_prefix(":").trim_suffix(":")
  not dashes.is_empty() and dashes.bytes.all(byte => byte == '-')
}

fn alignment(rule: Str) -> Align {
  if not rule.ends_with(":") { :left } else if rule.starts_with(":") { :center } else { :right }
}
