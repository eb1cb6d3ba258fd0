// Finds a block's opening, which is what's left of it when the user zooms out once.
import unicode
import ./emphasis { is_quote_or_bracket }
import ./manual { Manual, Nesting, Shape, Span }

// Returns the index of the word after the opening.
pub fn end(manual: Manual, shape: Shape, nesting: Nesting, words: Span) -> Size {
  claim if shape.ends_by(words.end) { result <= words.end }

  match shape {
    :heading(_) => words.end
    :prose => sentence_end(manual, nesting.after_number(words))
    :example(lines) => lines[0].end
    :tabular(contents) => {
      // This is the header, unless that's blank.
      row = contents.rows.first_where(row => row[row.size - 1].end > words.start)
        else panic("a table has words")
      row[row.size - 1].end
    }
  }
}

// When in doubt this reads on, since a long opening misleads less than half of one.
fn sentence_end(manual: Manual, words: Span) -> Size {
  claim result <= words.end

  for next in words.start + 1..words.end {
    word = manual.words[next - 1]
    text = manual.text[word.start..word.end]
    if not can_end(text) or not can_begin(manual, manual.words[next].start) { continue }
    is_label = next == words.start + 1 and labels.has(bare(text))
    is_inside_mark = manual.mark_at(word.end) is some(mark) and mark.span.start < word.end
    if not is_label and not is_inside_mark { return next }
  }

  words.end
}

// "Warning!" alone would say nothing about what to avoid.
const labels: List<Text> = ["caution", "danger", "important", "note", "tip", "warning"]

const abbreviations: List<Text> = [
  "approx", "cf", "dr", "e.g", "fig", "figs", "i.e", "incl", "max", "min", "mr", "mrs", "ms", "no",
  "ref", "sec", "st", "u.k", "u.s", "vs",
]

// A word's last part, if no-break spaces hold several together, without the punctuation around it.
fn bare(word: Str) -> Text {
  trimmed = unicode.trim_where(word, char => is_wrapper(char) or is_stop(char))
  unicode.split_suffix_where(trimmed, char => char != ' ').1.lower_ascii()
}

// Quotes, brackets, emphasis that isn't a mark, and the no-break spaces that come with them.
fn is_wrapper(char: Char) -> Bool { is_quote_or_bracket(char) or char is ' ' | '*' | '_' }

fn is_stop(char: Char) -> Bool { char is '.' | '!' | '?' | '।' | '؟' | '۔' | '。' }

fn can_end(word: Str) -> Bool {
  last = unicode.trim_where(word, is_wrapper).chars.next_back() else return false
  is_stop(last) and not (last == '.' and abbreviations.has(bare(word)))
}

// Like a quote, an asterisk lets any word begin a sentence.
fn can_begin(manual: Manual, place: Size) -> Bool {
  if manual.change_for(place)?.place == place { return true }
  manual.text[place..].chars.first() is some(char)
    and not unicode.is_lower(char)
    and not char.is_digit()
}
