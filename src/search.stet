// Finds phrases. It looks at the manual's text and never at a page, so neither wrapping nor zooming
// can hide one.
import text_search
import unicode
import ./manual { Direction, Manual, Span }
import ./parse { is_unspaced }

// Returns where the phrase is, in order, ignoring case, accents and the amount of space.
pub fn find(manual: Manual, phrase: Str) -> List<Span> {
  // None that the library finds is dropped, however many there are.
  claim result.size == text_search.find_all(squeeze(manual.text).text, query(phrase)).size

  squeezed = squeeze(manual.text)
  text_search.find_all(squeezed.text, query(phrase)).map(found => Span {
    start: squeezed.origin(found.start),
    end: squeezed.origin(found.end - 1) + 1,
  })
}

// A phrase may have any kind of space, but a manual's text has only plain ones.
fn query(phrase: Str) -> Text {
  squeeze(unicode.words(text_search.fold(phrase)).join(" ")).text.trim()
}

// A text without its invisible characters, and with at most one space for each run of them. Even a
// manual's text can have a run, where there was a no-break space. `cuts` has an item for each byte
// that was left out, which is the offset in `text` that it came before.
type Squeezed { text: Text, cuts: List<Size> }

// A file may be wrapped after a dash or a slash, or beside a script that has no spaces. Whether a
// space was meant there is only the parser's guess, so those spaces are left out.
fn squeeze(original: Str) -> Squeezed {
  var text = "", cuts = List<Size>(), last = '\n', is_after_space = false
  for char in original.chars {
    if char == ' ' { is_after_space = true }
    if unicode.is_default_ignorable(char)
        or (is_after_space and is_accent(char))
        or (char == ' ' and (last == ' ' or can_wrap_after(last))) {
      cuts.grow_by(char.utf8_size(), text.size)
      continue
    }

    if last == ' ' and can_wrap_before(char) { cut_last_byte(edit text, edit cuts) }
    text.push_char(char)
    is_after_space = char == ' '
    if not is_accent(char) { last = char }
  }

  Squeezed { text, cuts }
}

// Bytes that were left out after the last one now come before the same offset as it does.
fn cut_last_byte(edit text: Text, edit cuts: List<Size>) {
  _ = text.pop()
  first_later = cuts.partition_point(cut => cut <= text.size)
  for edit cut in cuts[first_later..] { cut = text.size }
  cuts.push(text.size)
}

// These judge a character as it's folded, so that a text and a phrase lose the same spaces.
fn can_wrap_after(char: Char) -> Bool {
  folded(char).chars.last() is some(last)
    and (last is '-' | '/' | '\u{2010}'..='\u{2015}' or is_unspaced(last))
}

fn can_wrap_before(char: Char) -> Bool {
  folded(char).chars.first() is some(first) and is_unspaced(first)
}

fn folded(char: Char) -> Text { text_search.fold("{char}") }

// Returns where a byte was in the original text.
fn Squeezed.origin(self, at: Size) -> Size { at + @cuts.partition_point(cut => cut <= at) }

// An accent, or anything else that folding leaves out.
fn is_accent(char: Char) -> Bool { char.utf8_size() > 1 and folded(char).is_empty() }

// Returns the index of the first span that starts beyond `place` in this direction. If there's
// none, it goes round to the other end.
pub fn next(spans: [Span], place: Int, direction: Direction) -> Size? {
  claim (result is none) == spans.is_empty()
  claim if result is some(index) { index < spans.size }

  // None is skipped.
  claim if result is some(index) and direction is :forward {
    every i in 0..spans.size {
      if spans[i].start > place { spans[index].start > place and index <= i }
    }
  }

  claim if result is some(index) and direction is :backward {
    every i in 0..spans.size {
      if spans[i].start < place { spans[index].start < place and index >= i }
    }
  }

  // Nor is one skipped in going round.
  claim if result is some(index) and direction is :forward {
    spans[index].start > place or index == 0
  }

  claim if result is some(index) and direction is :backward {
    spans[index].start < place or index == spans.size - 1
  }

  if spans.is_empty() { return none }
  match direction {
    :forward => spans.find_where(span => span.start > place) else 0
    :backward => spans.find_last_where(span => span.start < place) else spans.size - 1
  }
}
