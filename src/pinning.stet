// Keeps a table's header at the top of the screen, once it has scrolled off.
import ./manual { Span }
import ./page { GridLines, Page }
import ./viewport { Height }

// The page's lines that are on the screen: a copy of a header, which may be empty, and then
// `lines`.
pub data Visible { pinned: Span = Span { start: 0, end: 0 }, lines: Span }

// The screen row of one of `lines`, or where it would be if the screen went on.
pub fn Visible.row_of(self, line: Size) -> Int { @pinned.size() + line - @lines.start }

// `plain` is the lines that would be on the screen with nothing pinned, and `line` is the one with
// the reading position. The header covers the first of them, so that the others stay on their rows.
pub fn pin_header(page: Page, height: Height, plain: Span, line: Size) -> Visible {
  require plain.has(line) and plain.end <= page.lines.size and plain.size() <= height

  // The reading position is never covered, and all of this fits in the window.
  claim result.lines.has(line) and result.pinned.size() + result.lines.size() <= height

  // What's pinned is the header of the table that the next line is in. It isn't among the lines.
  claim result.pinned.size() == 0 or any grid in page.grids {
    result.pinned == grid.header() and grid.body <= result.lines.start < grid.end
  }

  // Nothing changes unless the top is inside a table.
  claim result == Visible { lines: plain }
    or any grid in page.grids { grid.start < plain.start < grid.end }

  grid = pinnable_at(page, height, plain.start) else return Visible { lines: plain }
  header = grid.header()
  var first = plain.start + header.size()
  if first < grid.end and page.lines[first].is_grid_rule() { first += 1 }
  first = min(first, line)

  // The reading position is so near the header that it's shown in its own place.
  if first <= grid.body {
    return Visible { lines: lines_from(page, grid.start, height) }
  }

  // The header would cover the last rows, which mustn't be shown without it.
  if first >= grid.end { return Visible { lines: lines_from(page, grid.end, height) } }
  Visible { pinned: header, lines: lines_from(page, first, height - header.size()) }
}

fn lines_from(page: Page, start: Size, rows: Size) -> Span {
  Span { start, end: min(start + rows, page.lines.size) }
}

// How many rows a header takes above this line, when the screen shows no other line before it.
pub fn headroom(page: Page, height: Height, line: Int) -> Size {
  grid = pinnable_at(page, height, line) else return 0
  min(grid.header().size(), line - grid.start)
}

// Returns the table that has this line, unless its header would fill the window, or begins there.
fn pinnable_at(page: Page, height: Height, line: Int) -> GridLines? {
  grid = try page.grid_at(line)
  if grid.start < line and grid.header().size() < height { grid } else { none }
}
