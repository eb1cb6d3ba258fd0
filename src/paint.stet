// Draws the reader's lines, the list of bookmarks and the status line, and chooses their styles.
import unicode
import extra/tui { Frame, Style }
import ./listing { Row }
import ./manual { Emphasis, Span }
import ./page { Piece, Role }
import ./reader { Reader, Screen }
import ./targets { Targets }
import ./wrap

table role_style(role: Role) -> Style {
  :body               => Style {}
  :heading            => Style { bold: true, color: :cyan }
  :label              => Style { bold: true }
  :example            => Style { color: :green }
  :rule or :grid_rule => Style { dim: true }
  :marker             => Style { color: :cyan }
  :note_bar(:plain)   => Style { color: :blue }
  :note_bar(:caution) => Style { color: :yellow }
  :note_bar(:warning) => Style { color: :red }
}

// `bookmarked` is in order.
pub fn text(edit frame: Frame, reader: Reader, bookmarked: [Span]) {
  // A lookup costs as much as its whole target, however little of the reference is on the screen.
  claim Targets.best_matches never called

  Screen { pinned, lines } = reader.screen()

  // A pinned header is only a copy, so no match or bookmark is colored in it.
  for row, line in pinned {
    for piece in line.pieces { put_piece(edit frame, reader, [], [], row, piece) }
  }

  for row, line in lines {
    for piece in line.pieces {
      put_piece(edit frame, reader, reader.matches.value, bookmarked, pinned.size + row, piece)
    }
  }
}

fn put_piece(
  edit frame: Frame,
  reader: Reader,
  matches: [Span],
  bookmarked: [Span],
  row: Size,
  piece: Piece,
) {
  match piece.content {
    :ornament(ornament) => frame.put(piece.column, row, ornament, role_style(piece.role))
    :text(span) => {
      word = reader.word()
      var column = piece.column, place = span.start
      for grapheme in unicode.graphemes(reader.manual.text[span.start..span.end]) {
        // A match, or even a word, can begin inside a grapheme.
        part = Span { start: place, end: place + grapheme.size }
        var style = text_style(reader, matches, piece.role, part)
        if part.overlaps_any(bookmarked) { style = with_bookmark(style) }
        style.reverse = part.overlaps(word.span())
        frame.put(column, row, grapheme, style)
        column += wrap.text_width(grapheme)
        place = part.end
      }
    }
  }
}

fn text_style(reader: Reader, matches: [Span], role: Role, part: Span) -> Style {
  emphasis = reader.manual.change_for(part.start)?.emphasis else Emphasis {}

  // The underline is for terminals that have no color.
  if part.overlaps_any(matches) {
    return emphasized(Style { color: :black, background: :yellow, underline: true }, emphasis)
  }

  plain = emphasized(role_style(role), emphasis)
  mark = reader.manual.marks_in(part).first() else return plain
  match mark.kind {
    :code => Style { ..plain, color: role_style(:example).color }
    :reference(_) => {
      Style { ..plain, color: if mark.is_broken { :red } else { :magenta }, underline: true }
    }
  }
}

// A match keeps its background, so that a word can be seen to be both.
fn with_bookmark(style: Style) -> Style {
  if style.background is not :usual { return Style { ..style, color: :blue } }
  Style { ..style, color: :white, background: :blue }
}

fn emphasized(style: Style, emphasis: Emphasis) -> Style {
  Style { ..style, bold: style.bold or emphasis.is_bold, italic: emphasis.is_italic }
}

pub fn list(edit frame: Frame, rows: [Row], selected: Size) {
  for y, row in rows {
    is_selected = row.index == selected
    frame.put(0, y, row.title, Style { ..role_style(:heading), reverse: is_selected })
    frame.put(wrap.text_width(row.title), y, row.rest, Style { reverse: is_selected })
  }
}

// A rule that has the headings above the reading position, and how far through the manual that is.
// A notice takes their place.
pub fn status(edit frame: Frame, reader: Reader, notice: Str) {
  frame.put(0, 0, "─".repeat(frame.columns), role_style(:rule))
  if not notice.is_empty() {
    return frame.put(0, 0, "{tui.truncate(notice, frame.columns)} ", Style {
      color: :yellow,
      bold: true,
    })
  }

  zoom = reader.spot.detail.zoom
  progress = if zoom is :full {
    " {reader.percent()}% "
  } else {
    " {zoom.name} · {reader.percent()}% "
  }

  room = frame.columns - wrap.text_width(progress)

  // Only the space before it may be cut off.
  if room >= -1 { frame.put(room, 0, progress, role_style(:rule)) }
  trail = fitted_trail(reader.manual.trail(reader.spot.place), room - 2)
  if not trail.is_empty() { frame.put(0, 0, "{trail} ", Style { bold: true }) }
}

// The nearest heading says most, so the outer ones are left out first.
fn fitted_trail(titles: [Text], room: Int) -> Text {
  for first in 0..titles.size {
    trail = titles[first..].join(" › ")
    if wrap.text_width(trail) <= room { return trail }
  }

  if titles.last() is some(nearest) { unicode.truncate(nearest, room) } else { "" }
}
