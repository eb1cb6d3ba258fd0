// Lays out a table as a grid, or as labeled stacks if its columns don't fit.
import ./columns { Grid }
import ./manual { Align, Manual, Span, Table }
import ./page { Line, Role, affordable_margin, flow, indent, ornament }
import ./wrap { Width }

pub fn table_lines(manual: Manual, contents: Table, width: Width) -> List<Line> {
  if columns.fit(manual.words, contents, width) is some(grid) {
    grid_lines(manual, contents, grid)
  } else {
    stack_lines(manual, contents, width)
  }
}

fn cell_lines(manual: Manual, row: [Span], column: Size, width: Size, role: Role) -> List<Line> {
  if row.get(column) is some(cell) and cell.size() > 0 {
    flow(manual, cell, width, role)
  } else {
    []
  }
}

fn grid_lines(manual: Manual, contents: Table, grid: Grid) -> List<Line> {
  rows = List.filled_by(contents.rows.size, index => {
    role: Role = if index == 0 { :label } else { :body }
    row_lines(manual, contents.rows[index], contents.aligns, grid, role)
  })

  // Once a cell wraps, it takes a rule to show where a row ends.
  rules_every_row = rows[1..].any(row => row.size > 1)
  padding = "─".repeat(grid.gap / 2)
  rule = grid.widths.map(width => "─".repeat(width)).join("{padding}┼{padding}")
  var lines = List<Line>()
  for index, row in take rows {
    if index == 1 or (index > 1 and rules_every_row) { lines.push(page.rule(rule)) }
    lines.append(row)
  }

  lines
}

fn row_lines(manual: Manual, row: [Span], aligns: [Align], grid: Grid, role: Role) -> List<Line> {
  cells = List.filled_by(
    aligns.size,
    column => cell_lines(manual, row, column, grid.widths[column], role),
  )
  var lines: List<Line> = [Line {}], left: Size = 0
  for cell in cells { lines.grow_to(cell.size, Line {}) }
  for column, cell in cells {
    width = grid.widths[column]
    for index, part in cell {
      lines[index].add(part, left + offset(aligns[column], width - part.width()))
    }

    if column + 1 < cells.size {
      for edit line in lines {
        line.pieces.push(ornament(left + width + grid.gap / 2, "│", :rule))
      }
    }

    left += width + grid.gap
  }

  lines
}

table offset(align: Align, spare: Size) -> Size {
  :left   | _ => 0
  :center | _ => spare / 2
  :right  | _ => spare
}

// The columns between a label and a value beside it, or before a value that's under its label.
const label_gap = 2

// Where a stack's values begin, and whether that's beside their labels or under them.
type StackForm = beside(Size) | under(Size)

// Chooses the most compact form that leaves room for the longest word.
fn stack_form(manual: Manual, contents: Table, width: Width) -> StackForm {
  var label_width: Size = 0, word_width: Size = 0
  for column in 0..contents.aligns.size {
    label_width = max(label_width, columns.longest_cell(manual.words, contents.rows[..1], column))
    word_width = max(word_width, columns.longest_word(manual.words, contents.rows[1..], column))
  }

  margin = label_width + label_gap
  if affordable_margin(margin, width) == margin and margin + word_width <= width {
    return :beside(margin)
  }

  // A word that's wider than the window is broken whatever the margin.
  :under(
    if word_width <= width < word_width + label_gap {
      0
    } else {
      affordable_margin(label_gap, width)
    }
  )
}

// Each row becomes a stack of its cells, labeled by the header. The first stack's labels are the
// header's own words, so it has all of them. The others' are copies.
fn stack_lines(manual: Manual, contents: Table, width: Width) -> List<Line> {
  form = stack_form(manual, contents, width)
  header = contents.rows[0]
  var lines = List<Line>()
  for column in 0..contents.aligns.size {
    label = cell_lines(manual, header, column, width, :label)
    lines.append(labeled(manual, label, contents.rows.get(1) else [], column, form, width))
  }

  for index in 2..contents.rows.size {
    lines.push(page.rule("─".repeat(width)))
    for column in 0..contents.rows[index].size {
      label = cell_lines(manual, header, column, width, :label).map(line => line.echo(manual))
      lines.append(labeled(manual, label, contents.rows[index], column, form, width))
    }
  }

  lines
}

fn labeled(
  manual: Manual,
  take label: List<Line>,
  row: [Span],
  column: Size,
  form: StackForm,
  width: Width,
) -> List<Line> {
  match form {
    :under(margin) =>
      label.append(indent(cell_lines(manual, row, column, width - margin, :body), margin))
    :beside(margin) => {
      value = cell_lines(manual, row, column, width - margin, :body)
      label.grow_to(value.size, Line {})
      for index, part in value { label[index].add(part, margin) }
    }
  }

  label
}
