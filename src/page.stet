// A manual that has been laid out for one width.
import ./manual { Manual, Span, Tone, Word }
import ./wrap { Width }

// What a piece is for, which decides its style.
pub type Role = body | heading | label | example | rule | grid_rule | marker | note_bar(Tone)

pub type Content =
  | text(Span)      // a part of the manual's text
  | ornament(Text)  // something that the layout adds, such as a rule

pub data Piece { column: Size, width: Size, content: Content, role: Role }

pub fn ornament(column: Size, take text: Text, role: Role) -> Piece {
  Piece { column, width: wrap.text_width(text), content: :ornament(text), role }
}

fn Piece.span(self) -> Span? {
  if @content is :text(span) { span } else { none }
}

pub data Line { pieces: List<Piece> = [] }

pub fn Line.shows(self, place: Size) -> Bool {
  @pieces.any(piece => piece.span() is some(span) and span.has(place))
}

pub spec fn Line.shows_all(self, word: Word) -> Bool {
  every place in word.start..word.end { @shows(place) }
}

// No part of the word is missing from these lines, though it may be broken across them.
pub spec fn has_word(lines: [Line], word: Word) -> Bool {
  every place in word.start..word.end {
    any line in lines { line.shows(place) }
  }
}

pub spec fn has_unbroken(lines: [Line], word: Word) -> Bool {
  any line in lines { line.shows_all(word) }
}

// `words` is a span of the manual's words.
pub spec fn has_words(lines: [Line], manual: Manual, words: Span) -> Bool {
  every at in words.start..words.end {
    if at < manual.words.size { has_word(lines, manual.words[at]) }
  }
}

pub spec fn Line.keeps(self, other: Line) -> Bool {
  every place: Size {
    if other.shows(place) { @shows(place) }
  }
}

// Each line shows all that the one at its index in `under` does.
pub spec fn overlays(lines: [Line], under: [Line]) -> Bool {
  under.size <= lines.size and every i in 0..under.size { lines[i].keeps(under[i]) }
}

// What each line of `inner` shows is together on some line of `lines`.
pub spec fn carries(lines: [Line], inner: [Line]) -> Bool {
  every line in inner {
    any other in lines { other.keeps(line) }
  }
}

pub proof fn overlaying_carries(lines: [Line], under: [Line]) {
  about overlays(lines, under)

  require overlays(lines, under)

  claim carries(lines, under)
}

pub proof fn carrying_is_transitive(lines: [Line], middle: [Line], inner: [Line]) {
  about carries(lines, middle), carries(middle, inner)

  require carries(lines, middle) and carries(middle, inner)

  claim carries(lines, inner)
}

pub proof fn carrying_keeps_words(lines: [Line], inner: [Line], manual: Manual, words: Span) {
  about carries(lines, inner), has_words(inner, manual, words)

  require carries(lines, inner) and has_words(inner, manual, words)

  claim has_words(lines, manual, words)
}

fn Line.shows_any_of(self, text: Span) -> Bool {
  @pieces.any(piece => piece.span() is some(span) and span.overlaps(text))
}

pub fn rule(take strokes: Text, role: Role = :rule) -> Line {
  Line { pieces: [ornament(0, strokes, role)] }
}

// Whether it's the rule under the header, or between two rows, of a table that's in columns.
pub fn Line.is_grid_rule(self) -> Bool { @pieces.any(piece => piece.role is :grid_rule) }

fn Piece.text(self, manual: Manual) -> Str {
  match @content {
    :text(span) => manual.text[span.start..span.end]
    :ornament(text) => text
  }
}

// The columns up to the end of the line's last piece.
pub fn Line.width(self) -> Size {
  last = @pieces.last() else return 0
  last.column + last.width
}

// Adds another line's pieces to this one, starting at a column.
pub fn Line.add(edit self, other: Line, column: Size) {
  claim @keeps(old self) and @keeps(other)

  for piece in other.pieces {
    @pieces.push(Piece { ..piece, column: column + piece.column })
  }
}

// Adds a piece at the end of the line.
pub fn Line.push(edit self, take piece: Piece) {
  claim @keeps(old self)

  @pieces.push(piece)
}

// Adds a piece at the start of the line.
pub fn Line.prepend(edit self, take piece: Piece) {
  claim @pieces == [old piece] + old @pieces and @keeps(old self)

  @pieces.insert(0, piece)
}

// Returns a line that looks the same, but which the reading position can't be on.
pub fn Line.echo(self, manual: Manual) -> Line {
  Line { pieces: @pieces.map(piece => ornament(piece.column, piece.text(manual), piece.role)) }
}

// The first place that the line shows. A line that has one is a *stop* for the reading position.
fn Line.place(self) -> Size? {
  @pieces.first_where(piece => piece.span() is not none)?.span()?.start
}

// The lines of a table that's in columns. The header and its rule are those before `body`.
pub data GridLines { start: Size, body: Size, end: Size } where start < body <= end

pub fn GridLines.header(self) -> Span { Span { start: @start, end: @body } }

pub data Page {
  lines: List<Line> = [],
  block_starts: List<Size> = [],  // the first line of each of the manual's blocks
  grids: List<GridLines> = [],    // the tables whose headers can be pinned, in order
}

// Returns the table that has this line.
pub fn Page.grid_at(self, line: Int) -> GridLines? {
  claim if result is some(grid) { @grids.has(grid) and grid.start <= line < grid.end }

  grid = try @grids.get(@grids.partition_point(grid => grid.end <= line))
  if grid.start <= line { grid } else { none }
}

pub fn Page.lines_from(self, block: Size) -> [Line] { @lines[@block_starts[block]..] }

// Returns the line that shows a place in this block.
pub fn Page.line_of(self, block: Size, place: Size) -> Size {
  claim result < @lines.size and @lines[result].shows(place)

  below = @lines_from(block).find_where(line => line.shows(place))
    else panic("it isn't in a word that's shown")
  @block_starts[block] + below
}

// Returns the lines from the first to the last that show some of this part of a block. In a table,
// those needn't be the ones that show its ends.
pub fn Page.lines_of(self, block: Size, text: Span) -> Span {
  start = @block_starts[block]
  lines = @lines[start..@block_starts.get(block + 1) else @lines.size]
  first = lines.find_where(line => line.shows_any_of(text)) else panic("a word has no line")
  last = lines.find_last_where(line => line.shows_any_of(text)) else first
  Span { start: start + first, end: start + last + 1 }
}

pub fn Page.first_stop_from(self, start: Size) -> Size? {
  for index in start..@lines.size {
    if @lines[index].place() is not none { return index }
  }

  none
}

pub fn Page.last_stop_before(self, end: Size) -> Size? {
  @lines[..end].find_last_where(line => line.place() is not none)
}

pub fn Page.place_on(self, stop: Size) -> Size {
  @lines[stop].place() else panic("the line isn't a stop")
}

// The last piece of the manual's text that's on the page.
pub fn Page.last_text(self) -> Span {
  stop = @last_stop_before(@lines.size) else panic("the first word is always shown")
  @lines[stop].pieces.filter_map(piece => piece.span()).last() else panic("a stop has text")
}

// Wraps a span of the manual's words to a width.
pub fn flow(manual: Manual, words: Span, width: Width, role: Role) -> List<Line> {
  claim has_words(result, manual, words)
  claim every word in manual.words_in(words) {
    if word.width <= width { has_unbroken(result, word) }
  }

  claim if manual.words_in(words).first() is some(word) and word.width <= width {
    result.size > 0 and result[0].shows_all(word)
  }

  parts = wrap.break_long_words(manual.text, manual.words_in(words), width)
  lines = wrap.into_lines(parts, width).map(line => set_line(parts[line.start..line.end], role))
  prove every part in parts { has_unbroken(lines, part) }
  lines
}

pub fn word_piece(column: Size, word: Word, role: Role) -> Piece {
  Piece {
    column,
    width: word.width,
    content: :text(Span { start: word.start, end: word.end }),
    role,
  }
}

// Words that are spaced as they are in the manual's text share a piece.
fn set_line(words: [Word], role: Role) -> Line {
  claim every word in words { result.shows_all(word) }

  var line = Line { pieces: [word_piece(0, words[0], role)] }
  for word in words[1..] {
    invariant line.pieces.size > 0
      and line.pieces[line.pieces.size - 1].content is :text(span)
      and span.start <= span.end

    edit last = line.pieces[line.pieces.size - 1]
    if edit last.content is :text(span) and word.start == span.end + word.gap {
      span.end = word.end
      last.width += word.gap + word.width
    } else {
      line.pieces.push(word_piece(line.width() + word.gap, word, role))
    }
  }

  line
}

// This is `List.append`, with a claim that lets a proof carry words through it.
pub fn append(edit lines: List<Line>, take more: List<Line>) {
  claim lines == old lines + old more
  claim carries(lines, old lines) and carries(lines, old more)

  lines.append(more)
}

// Moves the lines to the right.
pub fn indent(take lines: List<Line>, columns: Size) -> List<Line> {
  claim result.size == (old lines).size and overlays(result, old lines)

  for edit line in lines { line.shift(columns) }
  lines
}

fn Line.shift(edit self, columns: Size) {
  claim @keeps(old self)

  for edit piece in @pieces { piece.column += columns }
}

// Returns how much of a margin a window can spare. The text always gets at least half, and room for
// a wide character.
pub fn affordable_margin(wanted: Size, width: Width) -> Size {
  claim result <= wanted and result < width

  min(wanted, min(width / 2, max(width - 2, 0)))
}
