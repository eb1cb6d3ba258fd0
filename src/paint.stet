// Draws the reader's lines, and chooses their styles.
import unicode
import extra/tui { Frame, Style }
import ./reader { Reader }
import ./wrap

pub fn page(edit frame: Frame, reader: Reader) {
  word = reader.word()
  for row, line in reader.screen() {
    for piece in line.pieces {
      var column = piece.column, place = piece.span.start
      for grapheme in unicode.graphemes(reader.manual.text[piece.span.start..piece.span.end]) {
        frame.put(column, row, grapheme, Style { reverse: word.start <= place < word.end })
        column += wrap.text_width(grapheme)
        place += grapheme.size
      }
    }
  }
}
