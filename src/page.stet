// A manual that has been laid out for one width.
import ./manual { Manual, Span }
import ./wrap { Width }

// `span` is the part of the manual's text that's drawn at `column`.
pub data Piece { column: Size, span: Span }

pub data Line { pieces: List<Piece> = [] }

pub data Page { lines: List<Line> = [] }

// Wraps a span of the manual's words to a width.
pub fn flow(manual: Manual, words: Span, width: Width) -> List<Line> {
  parts = wrap.break_long_words(manual.text, manual.words_in(words), width)
  wrap.into_lines(parts, width).map(line => {
    span = Span { start: parts[line.start].start, end: parts[line.end - 1].end }
    Line { pieces: [Piece { column: 0, span }] }
  })
}
