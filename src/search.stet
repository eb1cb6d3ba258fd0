// Finds phrases. It looks at the manual's text and never at a page, so neither wrapping nor zooming
// can hide one.
import text_search
import unicode
import ./manual { Direction, Manual, Span }

// Returns where the phrase is, in order, ignoring case, accents and the amount of space.
pub fn find(manual: Manual, phrase: Str) -> List<Span> {
  // Folding comes first, or a stray accent could leave a space at either end.
  query = unicode.words(text_search.fold(phrase)).join(" ")
  text_search.find_all(manual.text, query).map(found => Span { start: found.start, end: found.end })
}

// Returns the index of the first span that starts beyond `place` in this direction. If there's
// none, it goes round to the other end.
pub fn next(spans: [Span], place: Int, direction: Direction) -> Size? {
  claim (result is none) == spans.is_empty()
  claim if result is some(index) { index < spans.size }

  // None is skipped.
  claim if result is some(index) and direction is :forward {
    every i in 0..spans.size {
      if spans[i].start > place { spans[index].start > place and index <= i }
    }
  }

  claim if result is some(index) and direction is :backward {
    every i in 0..spans.size {
      if spans[i].start < place { spans[index].start < place and index >= i }
    }
  }

  if spans.is_empty() { return none }
  match direction {
    :forward => spans.find_where(span => span.start > place) else 0
    :backward => spans.find_last_where(span => span.start < place) else spans.size - 1
  }
}
