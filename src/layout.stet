// Decides how each kind of block looks at a given width.
import ./columns
import ./manual { Block, Level, Manual, Marker, Note, Span }
import ./page { Line, Page, Piece, Role, affordable_margin, flow, indent, ornament }
import ./tables
import ./wrap { Width }
import ./zoom { Detail, Zoom }

pub fn lay_out(manual: Manual, width: Width, detail: Detail) -> Page {
  var lines = List<Line>(), block_starts = List<Size>(), last_shown: Size? = none
  for index, block in manual.blocks {
    shown = detail.shown_words(manual, index)
    if shown.size() > 0 and last_shown is some(above) {
      if line_between(manual.blocks[above], block, width, detail.zoom) is some(line) {
        lines.push(line)
      }
    }

    block_starts.push(lines.size)
    if shown.size() == 0 { continue }
    last_shown = index
    if detail.zoom is :headings and block.shape is :heading(level) {
      lines.append(outline_lines(manual, index, level, width, detail))
    } else if shown == block.words {
      lines.append(block_lines(manual, block, width))
    } else {
      lines.append(block_lines(manual, zoom.shortened(block, shown.end), width))
      add_ellipsis(edit lines, width)
    }
  }

  Page { lines, block_starts }
}

// Shows that a block goes on beyond its last line here.
fn add_ellipsis(edit lines: List<Line>, width: Width) {
  end = lines[lines.size - 1].width()
  if end < width {
    lines[lines.size - 1].pieces.push(ornament(min(end + 1, width - 1), "…", :rule))
  } else {
    lines.push(Line { pieces: [ornament(width - 1, "…", :rule)] })
  }
}

fn line_between(above: Block, below: Block, width: Width, scale: Zoom) -> Line? {
  if scale is :headings and above.shape is :heading(_) and below.shape is :heading(_) {
    return none
  }

  if above.note != below.note { return Line {} }
  if above.shape is :item(..) and below.shape is :item(..) { return none }
  if below.note is some(note) and has_room_for_bar(width) { return Line { pieces: [bar(note)] } }
  Line {}
}

// The bar down the side of a note, and the space after it.
const bar_columns = 2

fn has_room_for_bar(width: Width) -> Bool { affordable_margin(bar_columns, width) == bar_columns }

fn bar(note: Note) -> Piece { ornament(0, "▌", :note_bar(note.tone)) }

// A table in a note does without the bar if that's all that stops its columns from fitting.
fn bar_would_stack(manual: Manual, block: Block, width: Width) -> Bool {
  block.shape is :tabular(contents)
    and columns.fit(manual.words, contents, width - bar_columns) is none
    and columns.fit(manual.words, contents, width) is not none
}

fn block_lines(manual: Manual, block: Block, width: Width) -> List<Line> {
  if block.note is some(note)
      and has_room_for_bar(width)
      and not bar_would_stack(manual, block, width) {
    var lines = indent(shape_lines(manual, block, width - bar_columns), bar_columns)
    for edit line in lines { line.pieces.insert(0, bar(note)) }
    return lines
  }

  shape_lines(manual, block, width)
}

fn shape_lines(manual: Manual, block: Block, width: Width) -> List<Line> {
  match block.shape {
    :heading(level) => heading_lines(manual, block, level, width)
    :paragraph(wanted) => {
      margin = affordable_margin(wanted, width)
      indent(flow(manual, block.words, width - margin, :body), margin)
    }
    :item(wanted, marker) => item_lines(manual, block.words, wanted, marker, width)
    :example(lines) => lines.flat_map(words => example_lines(manual, words, width))
    :tabular(contents) => tables.table_lines(manual, contents, width)
  }
}

table underline(level: Level) -> Str? {
  1    => "━"
  2    => "─"
  else => none
}

fn heading_lines(manual: Manual, block: Block, level: Level, width: Width) -> List<Line> {
  var lines = flow(manual, block.words, width, :heading)
  if underline(level) is some(stroke) {
    length = min(wrap.text_width(manual.text_of(block.words)), width)
    lines.push(page.rule(stroke.repeat(length)))
  }

  lines
}

// In the outline, a heading is indented by its level, and an arrow says that it has text to open.
fn outline_lines(
  manual: Manual,
  section: Size,
  level: Level,
  width: Width,
  detail: Detail,
) -> List<Line> {
  has_text = manual.blocks.get(section + 1)?.section == section
  arrow = if not has_text { " " } else if detail.is_in_full(section) { "▾" } else { "▸" }
  words = manual.blocks[section].words
  hanging(manual, ornament(0, arrow, :marker), words, 2 * (level - 1), width, :heading)
    else flow(manual, words, width, :heading)
}

fn item_lines(
  manual: Manual,
  words: Span,
  wanted: Size,
  marker: Marker,
  width: Width,
) -> List<Line> {
  (piece, text) = match marker {
    :bullet => (ornament(0, "•", :marker), words)
    :number => (
      page.word_piece(0, manual.words[words.start], :marker),
      Span { ..words, start: words.start + 1 },
    )
  }

  hanging(manual, piece, text, wanted, width, :body) else flow(manual, words, width, :body)
}

// Hangs words beside a marker that's indented by `wanted`, or by less in a narrow window. Returns
// none if the window can't even spare the marker's columns.
fn hanging(
  manual: Manual,
  marker: Piece,
  words: Span,
  wanted: Size,
  width: Width,
  role: Role,
) -> List<Line>? {
  hang = marker.width + 1
  margin = affordable_margin(wanted + hang, width)
  if margin < hang { return none }

  var lines = indent(flow(manual, words, width - margin, role), margin)
  lines[0].pieces.insert(0, Piece { ..marker, column: margin - hang })
  lines
}

const example_margin = 2

// Lays out one line of an example. If it has to wrap, arrows show that it's still one line.
fn example_lines(manual: Manual, words: Span, width: Width) -> List<Line> {
  first = manual.words_in(words).first() else return [Line {}]
  spare = width - example_margin - manual.words_in(words).sum(word => word.gap + word.width)
  wanted = example_margin + first.gap
  margin = if spare >= 0 { wanted } else { affordable_margin(wanted, width) }
  var lines = indent(flow(manual, words, width - margin, :example), margin)
  if margin >= example_margin {
    for edit line in lines[1..] {
      line.pieces.insert(0, ornament(margin - example_margin, "↪", :rule))
    }
  }

  lines
}
