// Decides how each kind of block looks at a given width.
import ./columns
import ./manual { Block, Level, Manual, Marker, Note, Span }
import ./page { Line, Page, Piece, affordable_margin, flow, indent, ornament }
import ./tables
import ./wrap { Width }

pub fn lay_out(manual: Manual, width: Width) -> Page {
  var result = Page {}
  for index, block in manual.blocks {
    if index > 0 and line_between(manual.blocks[index - 1], block, width) is some(line) {
      result.lines.push(line)
    }

    result.block_starts.push(result.lines.size)
    result.lines.append(block_lines(manual, block, width))
  }

  result
}

fn line_between(above: Block, below: Block, width: Width) -> Line? {
  if above.note != below.note { return Line {} }
  if above.shape is :item(..) and below.shape is :item(..) { return none }
  if below.note is some(note) and has_room_for_bar(width) { return Line { pieces: [bar(note)] } }
  Line {}
}

// The bar down the side of a note, and the space after it.
const bar_columns = 2

fn has_room_for_bar(width: Width) -> Bool { affordable_margin(bar_columns, width) == bar_columns }

fn bar(note: Note) -> Piece { ornament(0, "▌", :note_bar(note.tone)) }

// A table in a note does without the bar if that's all that stops its columns from fitting.
fn bar_would_stack(manual: Manual, block: Block, width: Width) -> Bool {
  block.shape is :tabular(contents)
    and columns.fit(manual.words, contents, width - bar_columns) is none
    and columns.fit(manual.words, contents, width) is not none
}

fn block_lines(manual: Manual, block: Block, width: Width) -> List<Line> {
  if block.note is some(note)
      and has_room_for_bar(width)
      and not bar_would_stack(manual, block, width) {
    var lines = indent(shape_lines(manual, block, width - bar_columns), bar_columns)
    for edit line in lines { line.pieces.insert(0, bar(note)) }
    return lines
  }

  shape_lines(manual, block, width)
}

fn shape_lines(manual: Manual, block: Block, width: Width) -> List<Line> {
  match block.shape {
    :heading(level) => heading_lines(manual, block, level, width)
    :paragraph(wanted) => {
      margin = affordable_margin(wanted, width)
      indent(flow(manual, block.words, width - margin, :body), margin)
    }
    :item(wanted, marker) => item_lines(manual, block.words, wanted, marker, width)
    :example(lines) => lines.flat_map(words => example_lines(manual, words, width))
    :tabular(contents) => tables.table_lines(manual, contents, width)
  }
}

table underline(level: Level) -> Str? {
  1    => "━"
  2    => "─"
  else => none
}

fn heading_lines(manual: Manual, block: Block, level: Level, width: Width) -> List<Line> {
  var lines = flow(manual, block.words, width, :heading)
  if underline(level) is some(stroke) {
    length = min(wrap.text_width(manual.text_of(block.words)), width)
    lines.push(page.rule(stroke.repeat(length)))
  }

  lines
}

// An item's text hangs beside its marker. A narrow window takes back the indent first, and then the
// marker's column.
fn item_lines(
  manual: Manual,
  words: Span,
  wanted: Size,
  marker: Marker,
  width: Width,
) -> List<Line> {
  first = manual.words[words.start]
  hang = 1 + if marker is :bullet { 1 } else { first.width }
  margin = affordable_margin(wanted + hang, width)
  if margin < hang { return flow(manual, words, width, :body) }

  (content, text): (page.Content, Span) = match marker {
    :bullet => (:ornament("•"), words)
    :number =>
      (:text(Span { start: first.start, end: first.end }), Span { ..words, start: words.start + 1 })
  }

  var lines = indent(flow(manual, text, width - margin, :body), margin)
  lines[0].pieces.insert(0, Piece { column: margin - hang, content, role: :marker })
  lines
}

const example_margin = 2

// Lays out one line of an example. If it has to wrap, arrows show that it's still one line.
fn example_lines(manual: Manual, words: Span, width: Width) -> List<Line> {
  first = manual.words_in(words).first() else return [Line {}]
  spare = width - example_margin - manual.words_in(words).sum(word => word.gap + word.width)
  wanted = example_margin + first.gap
  margin = if spare >= 0 and wanted < width { wanted } else { affordable_margin(wanted, width) }
  var lines = indent(flow(manual, words, width - margin, :example), margin)
  if margin >= example_margin {
    for edit line in lines[1..] {
      line.pieces.insert(0, ornament(margin - example_margin, "↪", :rule))
    }
  }

  lines
}
