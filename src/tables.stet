// Lays out a table as a grid, or as labeled stacks if its columns don't fit.
import ./columns { Grid, can_fit }
import ./manual { Align, Manual, Span, Table }
import ./page {
  Line, Role, affordable_margin, carries, flow, has_unbroken, has_words, indent, ornament, overlays,
}
import ./wrap { Width }

// These lines have the words of the row's first cells, up to `count` of them.
spec fn has_cells(lines: [Line], manual: Manual, row: [Span], count: Int) -> Bool {
  every column in 0..min(row.size, count) { has_words(lines, manual, row[column]) }
}

pub spec fn has_table(lines: [Line], manual: Manual, contents: Table) -> Bool {
  every row in contents.rows { has_cells(lines, manual, row, contents.aligns.size) }
}

// The line has all of this cell's first word, if it has one.
spec fn begins_cell(line: Line, manual: Manual, cell: Span) -> Bool {
  if cell.start < min(cell.end, manual.words.size) { line.shows_all(manual.words[cell.start]) }
}

spec fn has_unbroken_cell(lines: [Line], manual: Manual, cell: Span) -> Bool {
  every at in cell.start..cell.end {
    if at < manual.words.size { has_unbroken(lines, manual.words[at]) }
  }
}

// The row isn't stacked: its cells begin side by side on one line, and no word of theirs is broken.
pub spec fn is_in_columns(lines: [Line], manual: Manual, row: [Span], count: Int) -> Bool {
  (any line in lines {
    every column in 0..min(row.size, count) { begins_cell(line, manual, row[column]) }
  }) and every column in 0..min(row.size, count) { has_unbroken_cell(lines, manual, row[column]) }
}

pub spec fn is_grid(lines: [Line], manual: Manual, contents: Table) -> Bool {
  every row in contents.rows { is_in_columns(lines, manual, row, contents.aligns.size) }
}

pub proof fn carrying_keeps_columns(
  lines: [Line],
  inner: [Line],
  manual: Manual,
  row: [Span],
  count: Int,
) {
  about carries(lines, inner), is_in_columns(inner, manual, row, count)

  require carries(lines, inner) and is_in_columns(inner, manual, row, count)

  claim is_in_columns(lines, manual, row, count)
}

spec fn cell_fits(manual: Manual, cell: Span, width: Int) -> Bool {
  every at in cell.start..cell.end {
    if at < manual.words.size { manual.words[at].width <= width }
  }
}

proof fn carrying_keeps_cells(
  lines: [Line],
  inner: [Line],
  manual: Manual,
  row: [Span],
  count: Int,
) {
  about carries(lines, inner), has_cells(inner, manual, row, count)

  require carries(lines, inner) and has_cells(inner, manual, row, count)

  claim has_cells(lines, manual, row, count)
}

pub fn table_lines(manual: Manual, contents: Table, width: Width) -> List<Line> {
  claim has_table(result, manual, contents)
  claim if can_fit(manual.words, contents, width) { is_grid(result, manual, contents) }

  if columns.fit(manual.words, contents, width) is some(grid) {
    grid_lines(manual, contents, grid)
  } else {
    stack_lines(manual, contents, width)
  }
}

fn cell_lines(manual: Manual, row: [Span], column: Size, width: Size, role: Role) -> List<Line> {
  claim if column < row.size { has_words(result, manual, row[column]) }
  claim if column < row.size and cell_fits(manual, row[column], width) {
    has_unbroken_cell(result, manual, row[column])
      and (row[column].start == row[column].end
        or (result.size > 0 and begins_cell(result[0], manual, row[column])))
  }

  if row.get(column) is some(cell) and cell.size() > 0 {
    flow(manual, cell, width, role)
  } else {
    []
  }
}

fn grid_lines(manual: Manual, contents: Table, grid: Grid) -> List<Line> {
  proved require grid.widths.size == contents.aligns.size
  proved require every column in 0..grid.widths.size {
    columns.holds_words(manual.words, contents.rows, column, grid.widths[column])
  }

  claim has_table(result, manual, contents) and is_grid(result, manual, contents)

  rows = List.filled_by(contents.rows.size, index => {
    role: Role = if index == 0 { :label } else { :body }
    row_lines(manual, contents.rows[index], contents.aligns, grid, role)
  })

  // Once a cell wraps, it takes a rule to show where a row ends.
  rules_every_row = rows[1..].any(row => row.size > 1)
  padding = "─".repeat(grid.gap / 2)
  rule = grid.widths.map(width => "─".repeat(width)).join("{padding}┼{padding}")
  var lines = List<Line>()
  spec all_rows = rows
  for index, row in take rows {
    invariant every i in 0..index { carries(lines, all_rows[i]) }

    if index == 1 or (index > 1 and rules_every_row) {
      page.append(edit lines, [page.rule(rule, :grid_rule)])
    }

    page.append(edit lines, row)
  }

  lines
}

fn row_lines(manual: Manual, row: [Span], aligns: [Align], grid: Grid, role: Role) -> List<Line> {
  claim has_cells(result, manual, row, aligns.size)
  claim if grid.widths.size == aligns.size and every column in 0..min(row.size, aligns.size) {
    cell_fits(manual, row[column], grid.widths[column])
  } {
    is_in_columns(result, manual, row, aligns.size)
  }

  cells = List.filled_by(
    aligns.size,
    column => cell_lines(manual, row, column, grid.widths[column], role),
  )
  var lines: List<Line> = [Line {}], left: Size = 0
  for cell in cells { lines.grow_to(cell.size, Line {}) }
  for column, cell in cells {
    invariant lines.size > 0 and every i in 0..column { overlays(lines, cells[i]) }

    width = grid.widths[column]
    add_cell(edit lines, cell, left, width, aligns[column])
    if column + 1 < cells.size { add_bar(edit lines, left + width + grid.gap / 2) }
    left += width + grid.gap
  }

  lines
}

// Adds a cell's lines to the ends of the first lines, in the `width` columns from `left`.
fn add_cell(edit lines: List<Line>, cell: [Line], left: Size, width: Size, align: Align) {
  claim overlays(lines, old lines) and overlays(lines, cell)

  for index, part in cell {
    lines[index].add(part, left + offset(align, width - part.width()))
  }
}

fn add_bar(edit lines: List<Line>, column: Size) {
  claim overlays(lines, old lines)

  for edit line in lines { line.push(ornament(column, "│", :rule)) }
}

table offset(align: Align, spare: Size) -> Size {
  :left   | _ => 0
  :center | _ => spare / 2
  :right  | _ => spare
}

// The columns between a label and a value beside it, or before a value that's under its label.
const label_gap = 2

// Where a stack's values begin, and whether that's beside their labels or under them.
type StackForm = beside(Size) | under(Size)

// Chooses the most compact form that leaves room for the longest word.
fn stack_form(manual: Manual, contents: Table, width: Width) -> StackForm {
  var label_width: Size = 0, word_width: Size = 0
  for column in 0..contents.aligns.size {
    label_width = max(label_width, columns.longest_cell(manual.words, contents.rows[..1], column))
    word_width = max(word_width, columns.longest_word(manual.words, contents.rows[1..], column))
  }

  margin = label_width + label_gap
  if affordable_margin(margin, width) == margin and margin + word_width <= width {
    return :beside(margin)
  }

  // A word that's wider than the window is broken whatever the margin.
  :under(
    if word_width <= width < word_width + label_gap {
      0
    } else {
      affordable_margin(label_gap, width)
    }
  )
}

// Each row becomes a stack of its cells, labeled by the header. The first stack's labels are the
// header's own words, so it has all of them. The others' are copies.
fn stack_lines(manual: Manual, contents: Table, width: Width) -> List<Line> {
  claim has_table(result, manual, contents)

  form = stack_form(manual, contents, width)
  header = contents.rows[0]
  var lines = List<Line>()
  first = contents.rows.get(1) else []
  for column in 0..contents.aligns.size {
    invariant has_cells(lines, manual, header, column) and has_cells(lines, manual, first, column)

    label = cell_lines(manual, header, column, width, :label)
    page.append(edit lines, labeled(manual, label, first, column, form, width))
  }

  for index in 2..contents.rows.size {
    invariant every i in 0..min(index, contents.rows.size) {
      has_cells(lines, manual, contents.rows[i], contents.aligns.size)
    }

    page.append(edit lines, later_stack(manual, header, contents.rows[index], form, width))
  }

  lines
}

fn later_stack(
  manual: Manual,
  header: [Span],
  row: [Span],
  form: StackForm,
  width: Width,
) -> List<Line> {
  claim has_cells(result, manual, row, row.size)

  var lines: List<Line> = [page.rule("─".repeat(width))]
  for column in 0..row.size {
    label = cell_lines(manual, header, column, width, :label).map(line => line.echo(manual))
    page.append(edit lines, labeled(manual, label, row, column, form, width))
  }

  lines
}

fn labeled(
  manual: Manual,
  take label: List<Line>,
  row: [Span],
  column: Size,
  form: StackForm,
  width: Width,
) -> List<Line> {
  claim carries(result, old label)
  claim if column < row.size { has_words(result, manual, row[column]) }

  match form {
    :under(margin) => page.append(
      edit label,
      indent(cell_lines(manual, row, column, width - margin, :body), margin),
    )
    :beside(margin) => {
      value = cell_lines(manual, row, column, width - margin, :body)
      label.grow_to(value.size, Line {})
      add_cell(edit label, value, margin, width - margin, :left)
    }
  }

  label
}
