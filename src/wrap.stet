// Breaks words into lines.
import unicode
import extra/tui
import ./manual { Span, Word }

pub type Width = Size where it >= 1

// Returns how many columns the text takes when it's drawn a grapheme at a time, as the view does.
pub fn text_width(text: Str) -> Size {
  if text.is_ascii() { return text.size }
  var width: Size = 0
  for grapheme in unicode.graphemes(text) { width += tui.display_width(grapheme) }
  width
}

// The columns that these words take on one line.
spec fn line_width(words: [Word]) -> Int {
  if words.size == 0 { 0 } else { words.sum(word => word.gap + word.width) - words[0].gap }
}

// Returns how many of the words go on the first line.
fn count_fitting(words: [Word], width: Width) -> Size {
  require words.size > 0
  claim 1 <= result <= words.size
  claim result == 1 or line_width(words[..result]) <= width
  claim result == words.size or line_width(words[..result + 1]) > width

  var count: Size = 1, used: Int = words[0].width
  while count < words.size {
    invariant 1 <= count <= words.size and used == line_width(words[..count])

    wider = used + words[count].gap + words[count].width
    if wider > width { break }
    used = wider
    count += 1
  }

  count
}

// Returns the span of `words` that goes on each line.
pub fn into_lines(words: [Word], width: Width) -> List<Span> {
  // Every word is on exactly one line, in order.
  claim result.is_empty() == words.is_empty()
  claim if result.size > 0 {
    result[0].start == 0 and result[result.size - 1].end == words.size
  }

  claim every i in 1..result.size { result[i].start == result[i - 1].end }
  claim every at in 0..words.size {
    any line in result { line.start <= at < line.end }
  }

  claim every line in result { is_filled(words, line, width) }

  var lines = List<Span>(), start: Size = 0
  while start < words.size {
    invariant if lines.size > 0 { lines[0].start == 0 and lines[lines.size - 1].end == start }

    end = start + count_fitting(words[start..], width)
    lines.push(Span { start, end })
    start = end
  }

  lines
}

// The line fits, unless it's a single word, and it has no room for the next word.
spec fn is_filled(words: [Word], line: Span, width: Int) -> Bool {
  line.start < line.end <= words.size
    and (line.end == line.start + 1 or line_width(words[line.start..line.end]) <= width)
    and (line.end == words.size or line_width(words[line.start..line.end + 1]) > width)
}

// Each place in the word is in one of the parts.
pub spec fn is_covered(word: Word, parts: [Word]) -> Bool {
  every place in word.start..word.end {
    any part in parts { part.start <= place < part.end }
  }
}

// Returns the words, with each that's wider than a line cut between graphemes into parts that fit.
pub fn break_long_words(text: Str, words: [Word], width: Width) -> List<Word> {
  claim every word in words { is_covered(word, result) }
  claim every word in words {
    if word.width <= width { result.has(word) }
  }

  claim if words.size > 0 and words[0].width <= width { result.size > 0 and result[0] == words[0] }

  var parts = List<Word>()
  for at, word in words {
    invariant if at == 0 {
      parts.size == 0
    } else if words[0].width <= width {
      parts.size > 0 and parts[0] == words[0]
    }

    if word.width <= width { parts.push(word) } else { parts.append(break_word(text, word, width)) }
  }

  parts
}

fn break_word(text: Str, word: Word, width: Width) -> List<Word> {
  claim is_covered(word, result)

  var parts = List<Word>(), part = Word { ..word, end: word.start, width: 0 }
  while part.end < word.end {
    unit = first_fitting(text[part.end..word.end], width)
    columns = text_width(unit)
    if part.width > 0 and part.width + columns > width {
      parts.push(part)
      part = Word { start: part.end, end: part.end, width: 0, gap: 0 }
    }

    part.end += unit.size
    part.width += columns
  }

  parts.push(part)
  parts
}

// The width of an emoji or a Chinese character, which can't be cut.
const wide_columns = 2

// A frame draws at most 16 characters of a grapheme. Looking no further than that keeps an enormous
// one from being scanned again for each line.
const max_grapheme_bytes = 16 * 4

// Returns the first grapheme. A cluster of letters, as in Hindi, is cut if it's wider than a line.
fn first_fitting(text: Str, width: Width) -> Str {
  var unit = unicode.graphemes(text.first_bytes(max_grapheme_bytes)).first() else text
  if text_width(unit) <= wide_columns { return unit }
  while text_width(unit) > width and unit.char_count() > 1 {
    unit = unit.first_bytes(unit.size - 1)
  }

  unit
}
