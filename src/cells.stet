// Reads the lines of a table.
import ./builder { Builder }
import ./manual { Align, Shape, Span, Table, row_has }

// Adds the words of the table's cells, a row at a time. Every line begins with a bar.
pub fn read_table(edit builder: Builder, lines: [Str]) -> Table {
  proved require builder.is_between_blocks()
  claim Shape.tabular(result).covers(builder.pending_words())
  claim Shape.tabular(result).ends_by(builder.pending_words().end)

  var aligns = List<Align>(), rows = List<List<Span>>(), column_count: Size = 0
  for index, line in lines {
    invariant every row in rows {
      row.size <= column_count and every cell in row { cell.end <= builder.pending_words().end }
    }

    invariant every word in builder.pending_words().start..builder.pending_words().end {
      any row in rows { row_has(row, row.size, word) }
    }

    cells = split_row(line)
    if index == 1 and cells.all(cell => is_rule(cell.trim())) {
      aligns = cells.map(cell => alignment(cell.trim()))
      continue
    }

    rows.push(read_row(edit builder, cells))
    column_count = max(column_count, cells.size)
  }

  aligns.truncate(column_count)
  aligns.grow_to(column_count, :left)
  Table { aligns, rows }
}

fn read_row(edit builder: Builder, cells: [Text]) -> List<Span> {
  spec first = (old builder).pending_words().end
  claim result.size == cells.size
  claim builder.pending_words().start == (old builder).pending_words().start
    and first <= builder.pending_words().end
  claim every cell in result { cell.end <= builder.pending_words().end }
  claim every word in first..builder.pending_words().end { row_has(result, result.size, word) }

  var row = List<Span>()
  for index, cell in cells {
    invariant row.size == index
      and if index == 0 { builder.pending_words().end == first } else { row[0].start == first }

    row.push(builder.add_words(cell))
  }

  row
}

// The bar at the end is optional, and one with a backslash before it belongs to its cell.
fn split_row(line: Str) -> List<Text> {
  var cells = List<Text>()
  for part in line.trim()[1..].split('|') {
    if edit cells.last() is some(cell) and cell.ends_with("\\") {
      _ = cell.pop()
      cell.add("|{part}")
    } else {
      cells.push(part)
    }
  }

  if cells.size > 1 and cells[cells.size - 1].is_empty() { _ = cells.pop() }
  cells
}

fn is_rule(cell: Str) -> Bool {
  dashes = cell.trim_prefix(":").trim_suffix(":")
  not dashes.is_empty() and dashes.bytes.all(byte => byte == '-')
}

fn alignment(rule: Str) -> Align {
  if not rule.ends_with(":") { :left } else if rule.starts_with(":") { :center } else { :right }
}
