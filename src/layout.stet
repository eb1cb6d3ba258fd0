// Decides how each kind of block looks at a given width.
import ./columns
import ./manual { Block, Level, Manual, Nesting, Note, Span }
import ./page {
  GridLines, Line, Page, Piece, Role, affordable_margin, carries, flow, has_words, indent, ornament,
  overlays,
}
import ./tables
import ./wrap { Width }
import ./zoom { Detail, Zoom }

// If the block is a table whose columns can fit the width, its rows that begin before the word
// `end` aren't stacked.
pub spec fn keeps_columns(
  lines: [Line],
  manual: Manual,
  block: Block,
  end: Int,
  width: Int,
) -> Bool {
  if block.shape is :tabular(contents) and columns.can_fit(manual.words, contents, width) {
    every row in contents.rows {
      if row.size > 0 and row[0].start < end {
        tables.is_in_columns(lines, manual, row, contents.aligns.size)
      }
    }
  }
}

// The lines have these words of the block, and stack it only if they have to.
spec fn is_set_out(lines: [Line], manual: Manual, block: Block, shown: Span, width: Int) -> Bool {
  (if block.is_whole() { has_words(lines, manual, shown) })
    and if shown.start < shown.end { keeps_columns(lines, manual, block, shown.end, width) }
}

proof fn carrying_keeps_block(
  lines: [Line],
  inner: [Line],
  manual: Manual,
  block: Block,
  shown: Span,
  width: Int,
) {
  about carries(lines, inner), is_set_out(inner, manual, block, shown, width)

  require carries(lines, inner) and is_set_out(inner, manual, block, shown, width)

  claim is_set_out(lines, manual, block, shown, width)
}

// The lines from `start` on have all that the zoom shows of the block at this index.
spec fn has_block(
  lines: [Line],
  start: Int,
  manual: Manual,
  index: Size,
  width: Int,
  detail: Detail,
) -> Bool {
  0 <= start <= lines.size
    and index < manual.blocks.size
    and is_set_out(
      lines[start..],
      manual,
      manual.blocks[index],
      detail.shown_words(manual, index),
      width,
    )
}

pub spec fn has_blocks(laid_out: Page, manual: Manual, width: Int, detail: Detail) -> Bool {
  laid_out.block_starts.size == manual.blocks.size and every index in 0..manual.blocks.size {
    has_block(laid_out.lines, laid_out.block_starts[index], manual, index, width, detail)
  }
}

// The grid's lines are all those of one table, and its header ends with the first rule.
pub spec fn is_one_table(
  lines: [Line],
  grid: GridLines,
  manual: Manual,
  width: Width,
  detail: Detail,
) -> Bool {
  grid.end <= lines.size
    and lines[grid.body - 1].is_grid_rule()
    and (every at in grid.start..grid.body - 1 { not lines[at].is_grid_rule() })
    and any index in 0..manual.blocks.size {
      manual.blocks[index].shape is :tabular(_)
        and lines[grid.start..grid.end] == shown_lines(manual, index, width, detail)
    }
}

pub fn lay_out(manual: Manual, width: Width, detail: Detail) -> Page {
  claim has_blocks(result, manual, width, detail)
  claim every grid in result.grids { is_one_table(result.lines, grid, manual, width, detail) }

  var lines = List<Line>(), block_starts = List<Size>(), last_shown: Size? = none
  var grids = List<GridLines>()
  for index, block in manual.blocks {
    invariant every done in 0..index {
      has_block(lines, block_starts[done], manual, done, width, detail)
    }

    invariant every grid in grids { is_one_table(lines, grid, manual, width, detail) }

    is_shown = detail.shown_words(manual, index).size() > 0
    if is_shown and last_shown is some(above) {
      if line_between(manual.blocks[above], block, width, detail.zoom) is some(line) {
        lines.push(line)
      }
    }

    block_starts.push(lines.size)
    if is_shown {
      lines.append(shown_lines(manual, index, width, detail))
      last_shown = index
    }

    if block.shape is :tabular(_) and detail.is_in_full(block.section) {
      if grid_from(lines, block_starts[index]) is some(grid) { grids.push(grid) }
    }
  }

  Page { lines, block_starts, grids }
}

// The lines from `start` on are one table's. Returns none if it's stacked, or is only a header.
fn grid_from(lines: [Line], start: Size) -> GridLines? {
  rule = try lines[start..].find_where(line => line.is_grid_rule())
  GridLines { start, body: start + rule + 1, end: lines.size }
}

// Lays out as much of the block at this index as the zoom shows.
fn shown_lines(manual: Manual, index: Size, width: Width, detail: Detail) -> List<Line> {
  claim is_set_out(result, manual, manual.blocks[index], detail.shown_words(manual, index), width)

  block = manual.blocks[index]
  if detail.zoom is :headings and block.shape is :heading(level) {
    return outline_lines(manual, index, level, width, detail)
  }

  shown = detail.shown_words(manual, index)
  if shown == block.words { return block_lines(manual, block, width) }
  var lines = block_lines(manual, zoom.shortened(block, shown.end), width)
  add_ellipsis(edit lines, block.note, width)
  lines
}

// Shows that a block goes on beyond its last line here.
fn add_ellipsis(edit lines: List<Line>, note: Note?, width: Width) {
  claim overlays(lines, old lines)

  end = lines[lines.size - 1].width()
  if end < width {
    lines[lines.size - 1].push(ornament(min(end + 1, width - 1), "…", :rule))
  } else {
    var line = blank_line(note, width)
    line.push(ornament(width - 1, "…", :rule))
    lines.push(line)
  }
}

fn line_between(above: Block, below: Block, width: Width, scale: Zoom) -> Line? {
  if scale is :headings and above.shape is :heading(_) and below.shape is :heading(_) {
    return none
  }

  if above.note != below.note { return Line {} }
  is_after_item = above.shape is :prose and above.nesting.marker is not none
  if is_after_item and below.nesting.marker is not none { return none }
  blank_line(below.note, width)
}

// Inside a note, even a line with no text has the bar.
fn blank_line(inside: Note?, width: Width) -> Line {
  if inside is some(note) and has_room_for_bar(width) { return Line { pieces: [bar(note)] } }
  Line {}
}

// The bar down the side of a note, and the space after it.
const bar_columns = 2

fn has_room_for_bar(width: Width) -> Bool { affordable_margin(bar_columns, width) == bar_columns }

fn bar(note: Note) -> Piece { ornament(0, "▌", :note_bar(note.tone)) }

// A table in a note does without the bar if that's all that stops its columns from fitting.
fn bar_would_stack(manual: Manual, block: Block, width: Width) -> Bool {
  block.shape is :tabular(contents)
    and columns.fit(manual.words, contents, width - bar_columns) is none
    and columns.fit(manual.words, contents, width) is not none
}

fn block_lines(manual: Manual, block: Block, width: Width) -> List<Line> {
  claim if block.shape.covers(block.words) { has_words(result, manual, block.words) }
  claim if block.shape is :tabular(contents) and columns.can_fit(manual.words, contents, width) {
    tables.is_grid(result, manual, contents)
  }

  if block.note is some(note)
      and has_room_for_bar(width)
      and not bar_would_stack(manual, block, width) {
    var lines = indent(shape_lines(manual, block, width - bar_columns), bar_columns)
    prepend_from(edit lines, 0, bar(note))
    return lines
  }

  shape_lines(manual, block, width)
}

// Puts the piece at the start of each line from `first` on.
fn prepend_from(edit lines: List<Line>, first: Size, piece: Piece) {
  claim overlays(lines, old lines)

  for index in first..lines.size { lines[index].prepend(piece) }
}

fn shape_lines(manual: Manual, block: Block, width: Width) -> List<Line> {
  claim if block.shape.covers(block.words) { has_words(result, manual, block.words) }
  claim if block.shape is :tabular(contents) and columns.can_fit(manual.words, contents, width) {
    tables.is_grid(result, manual, contents)
  }

  match block.shape {
    :heading(level) => heading_lines(manual, block, level, width)
    :prose => prose_lines(manual, block.words, block.nesting, width)
    :example(lines) => example_lines(manual, lines, block.nesting, width)
    :tabular(contents) => tables.table_lines(manual, contents, width)
  }
}

table underline(level: Level) -> Str? {
  1    => "━"
  2    => "─"
  else => none
}

fn heading_lines(manual: Manual, block: Block, level: Level, width: Width) -> List<Line> {
  claim has_words(result, manual, block.words)

  var lines = flow(manual, block.words, width, :heading)
  if underline(level) is some(stroke) {
    length = min(wrap.text_width(manual.text_of(block.words)), width)
    page.append(edit lines, [page.rule(stroke.repeat(length))])
  }

  lines
}

// In the outline, a heading is indented by its level, and an arrow says that it has text to open.
fn outline_lines(
  manual: Manual,
  section: Size,
  level: Level,
  width: Width,
  detail: Detail,
) -> List<Line> {
  claim has_words(result, manual, manual.blocks[section].words)

  has_text = manual.blocks.get(section + 1)?.section == section
  arrow = if not has_text { " " } else if detail.is_in_full(section) { "▾" } else { "▸" }
  words = manual.blocks[section].words
  hanging(manual, ornament(0, arrow, :marker), words, 2 * (level - 1), width, :heading)
    else flow(manual, words, width, :heading)
}

// Lays out a paragraph, or an item's marker with its text. If there's no room for a bullet, it's
// left out.
fn prose_lines(manual: Manual, words: Span, nesting: Nesting, width: Width) -> List<Line> {
  claim has_words(result, manual, words)

  marker = match nesting.marker {
    some(:bullet) => ornament(0, "•", :marker)
    some(:number) => page.word_piece(0, manual.words[words.start], :marker)
    none => {
      margin = affordable_margin(nesting.indent, width)
      return indent(flow(manual, words, width - margin, :body), margin)
    }
  }

  hanging(manual, marker, nesting.after_number(words), nesting.indent, width, :body)
    else flow(manual, words, width, :body)
}

// Hangs words beside a marker, which is indented by `wanted`, or by less in a narrow window.
// Returns none if the window can't even spare the marker's columns.
fn hanging(
  manual: Manual,
  marker: Piece,
  words: Span,
  wanted: Size,
  width: Width,
  role: Role,
) -> List<Line>? {
  claim if result is some(lines) {
    has_words(lines, manual, words) and carries(lines, [Line { pieces: [marker] }])
  }

  hang = marker.width + 1
  margin = affordable_margin(wanted + hang, width)
  column = try Size.of(margin - hang)
  var lines = indent(flow(manual, words, width - margin, role), margin)

  // An item may have only its marker, if an example opens on its line.
  if lines.is_empty() { lines.push(Line {}) }
  lines[0].prepend(Piece { ..marker, column })
  lines
}

const example_margin = 2

fn example_lines(manual: Manual, written: [Span], nesting: Nesting, width: Width) -> List<Line> {
  claim every words in written { has_words(result, manual, words) }

  // The item that it begins, if any, is set out above it like an item with no text.
  var lines = prose_lines(manual, Span { start: 0, end: 0 }, nesting, width)
  if not lines.is_empty() { lines.push(Line {}) }
  for words in written { page.append(edit lines, example_line(manual, words, width)) }

  lines
}

// Lays out one line of an example. If it has to wrap, arrows show that it's still one line.
fn example_line(manual: Manual, words: Span, width: Width) -> List<Line> {
  claim has_words(result, manual, words)

  first = manual.words_in(words).first() else return [Line {}]
  spare = width - example_margin - manual.words_in(words).sum(word => word.gap + word.width)
  wanted = example_margin + first.gap
  margin = if spare >= 0 { wanted } else { affordable_margin(wanted, width) }
  var lines = indent(flow(manual, words, width - margin, :example), margin)
  if margin >= example_margin {
    prepend_from(edit lines, 1, ornament(margin - example_margin, "↪", :rule))
  }

  lines
}
