// Breaks words into lines.
import unicode
import extra/tui
import ./manual { Span, Word }

pub type Width = Size where it >= 1

// Returns how many columns the text takes when it's drawn a grapheme at a time, as the view does.
pub fn text_width(text: Str) -> Size {
  if text.is_ascii() { return text.size }
  var width: Size = 0
  for grapheme in unicode.graphemes(text) { width += tui.display_width(grapheme) }
  width
}

// The columns that these words take on one line.
spec fn line_width(words: [Word]) -> Int {
  if words.size == 0 { 0 } else { words.sum(word => word.gap + word.width) - words[0].gap }
}

// Returns how many of the words go on the first line.
fn count_fitting(words: [Word], width: Width) -> Size {
  require words.size > 0
  claim 1 <= result <= words.size
  claim result == 1 or line_width(words[..result]) <= width
  claim result == words.size or line_width(words[..result + 1]) > width

  var count: Size = 1, used: Int = words[0].width
  while count < words.size {
    invariant 1 <= count <= words.size and used == line_width(words[..count])

    wider = used + words[count].gap + words[count].width
    if wider > width { break }
    used = wider
    count += 1
  }

  count
}

// Returns the span of `words` that goes on each line.
pub fn into_lines(words: [Word], width: Width) -> List<Span> {
  // Every word is on exactly one line, in order.
  claim result.is_empty() == words.is_empty()
  claim if result.size > 0 {
    result[0].start == 0 and result[result.size - 1].end == words.size
  }

  claim every i in 1..result.size { result[i].start == result[i - 1].end }
  claim every line in result { is_filled(words, line, width) }

  var lines = List<Span>(), start: Size = 0
  while start < words.size {
    invariant if lines.size > 0 { lines[0].start == 0 and lines[lines.size - 1].end == start }

    end = start + count_fitting(words[start..], width)
    lines.push(Span { start, end })
    start = end
  }

  lines
}

// The line fits, unless it's a single word, and it has no room for the next word.
spec fn is_filled(words: [Word], line: Span, width: Int) -> Bool {
  line.start < line.end <= words.size
    and (line.end == line.start + 1 or line_width(words[line.start..line.end]) <= width)
    and (line.end == words.size or line_width(words[line.start..line.end + 1]) > width)
}

// Returns the words, with each that's wider than a line cut between graphemes into parts that fit.
pub fn break_long_words(text: Str, words: [Word], width: Width) -> List<Word> {
  var parts = List<Word>()
  for word in words {
    if word.width <= width {
      parts.push(word)
      continue
    }

    var part = Word { ..word, end: word.start, width: 0 }
    for grapheme in unicode.graphemes(text[word.start..word.end]) {
      columns = text_width(grapheme)
      if part.width > 0 and part.width + columns > width {
        parts.push(part)
        part = Word { start: part.end, end: part.end, width: 0, gap: 0 }
      }

      part.end += grapheme.size
      part.width += columns
    }

    parts.push(part)
  }

  parts
}
