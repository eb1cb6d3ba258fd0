// Finds phrases. It looks at the manual's text and never at a page, so neither wrapping nor zooming
// can hide one.
import text_search
import unicode
import ./line_breaks { search_skips_space_after, search_skips_space_before }
import ./manual { Direction, Manual, Span }

// Returns where the phrase is, in order, ignoring case, accents, the amount of space and hyphens
// between letters.
pub fn find(manual: Manual, phrase: Str) -> List<Span> {
  claim result.size == matches(squeeze(manual.text).text, Query.of(phrase)).size

  squeezed = squeeze(manual.text)
  matches(squeezed.text, Query.of(phrase)).map(found => Span {
    start: squeezed.origin(found.start),
    end: squeezed.origin(found.end - 1) + 1,
  })
}

// The hyphens can't just be squeezed out for the library's search, since "anti-" has to match the
// same one in "anti-seize" that "antiseize" passes over.
fn matches(text: Str, query: Query) -> List<Span> {
  // None is dropped, however many there are, unless it begins inside another.
  claim every first in query.starts(text) { is_kept(text, query, first, result) }

  var found = List<Span>()
  for first in query.starts(text) {
    if found.last() is some(last) and last.has(first.start) { continue }
    if query.match_end(text, first) is some(end) { found.push(Span { start: first.start, end }) }
  }

  found
}

spec fn is_kept(text: Str, query: Query, first: text_search.Span, found: [Span]) -> Bool {
  if query.match_end(text, first) is some(end) {
    any span in found {
      span == Span { start: first.start, end } or span.has(first.start)
    }
  }
}

// A phrase that's squeezed and folded. `is_optional` says of each byte whether it's a hyphen that
// the manual needn't have.
type Query { text: Text, is_optional: List<Bool> }

fn Query.of(phrase: Str) -> Query {
  // A phrase may have any kind of space, but a manual's text has only plain ones.
  spaced = unicode.words(phrase).join(" ")
  squeezed = squeeze(spaced)
  var text = "", is_optional = List<Bool>()
  for (at, char) in unicode.char_indices(squeezed.text.trim_end()) {
    if char == ' ' and text.is_empty() { continue }
    text.add(folded(char))
    is_optional.grow_to(text.size, is_inner_hyphen(spaced, squeezed.origin(at)))
  }

  Query { text, is_optional }
}

// The characters of the text that a match could begin in.
fn Query.starts(self, text: Str) -> List<text_search.Span> {
  first = @text.chars.first() else return []
  text_search.find_all(text, "{first}")
}

// Returns the end of the match that begins in this character, if one does.
fn Query.match_end(self, text: Str, first: text_search.Span) -> Size? {
  if first.end - first.start == 1 { return @match_rest(0, text, first.start) }

  // One such as æ is folded to several letters, and the match may begin at any of them.
  letters = text_search.fold(text[first.start..first.end])
  for skipped in 0..letters.size {
    matched = @advance(0, letters.bytes[skipped..]) else continue
    if @match_rest(matched, text, first.end) is some(end) { return end }
  }

  none
}

// Matches all but the query's first bytes, from `start` on. Returns the match's end, which is after
// any accents on its last letter.
fn Query.match_rest(self, first_bytes: Size, text: Str, start: Size) -> Size? {
  var matched = first_bytes
  for (offset, char) in unicode.char_indices(text[start..]) {
    if matched == @text.size and not is_accent(char) { return start + offset }

    // Folding is most of a search's work, and ASCII needs only its case changed.
    advanced = if char.utf8_size() == 1 {
      @advance(matched, [text[start + offset].lower_ascii()])
    } else {
      @advance(matched, folded(char).bytes)
    }

    if advanced is some(more) {
      matched = more
    } else if not is_inner_hyphen(text, start + offset) {
      return none
    }
  }

  if matched == @text.size { text.size } else { none }
}

// Returns how many of the query's bytes are matched once these follow, or none if they differ.
fn Query.advance(self, matched: Size, letters: [u8]) -> Size? {
  var at = matched
  for byte in letters {
    if at == @text.size { break }
    if @is_optional[at] and byte != '-' { at += 1 }
    if @text.get(at) != byte { return none }
    at += 1
  }

  at
}

// Whether there's a hyphen here, between two letters. Folding would make a dash look like one.
fn is_inner_hyphen(text: Str, at: Size) -> Bool {
  hyphen = text[at..].chars.first() else return false
  if hyphen is not '-' | '\u{2010}' | '\u{2011}' | '\u{ff0d}' { return false }
  (before, _) = unicode.split_suffix_where(text[..at], is_attached)
  (_, after) = unicode.split_prefix_where(text[at + hyphen.utf8_size()..], is_attached)
  before.chars.next_back() is some(last)
    and after.chars.first() is some(next)
    and unicode.is_letter(last)
    and unicode.is_letter(next)
}

// An accent, a vowel sign or something invisible, none of which parts a letter from a hyphen.
fn is_attached(char: Char) -> Bool {
  is_accent(char)
    or unicode.category(char) is :nonspacing_mark | :spacing_mark
    or unicode.is_default_ignorable(char)
}

// A text without its invisible characters, and with at most one space for each run of them. Even a
// manual's text can have a run, where there was a no-break space. `cuts` has an item for each byte
// that was left out, which is the offset in `text` that it came before.
type Squeezed { text: Text, cuts: List<Size> }

// Where the file may have been wrapped, a space is only the parser's guess, so it's left out too.
fn squeeze(original: Str) -> Squeezed {
  var text = "", cuts = List<Size>(), last = '\n', is_after_space = false
  for char in original.chars {
    if char == ' ' { is_after_space = true }
    if unicode.is_default_ignorable(char)
        or (is_after_space and is_accent(char))
        or (char == ' ' and (last == ' ' or search_skips_space_after(last))) {
      cuts.grow_by(char.utf8_size(), text.size)
      continue
    }

    if last == ' ' and search_skips_space_before(char) { cut_last_byte(edit text, edit cuts) }
    text.push_char(char)
    is_after_space = char == ' '
    if not is_accent(char) { last = char }
  }

  Squeezed { text, cuts }
}

// Bytes that were left out after the last one now come before the same offset as it does.
fn cut_last_byte(edit text: Text, edit cuts: List<Size>) {
  _ = text.pop()
  first_later = cuts.partition_point(cut => cut <= text.size)
  for edit cut in cuts[first_later..] { cut = text.size }
  cuts.push(text.size)
}

fn folded(char: Char) -> Text { text_search.fold("{char}") }

// Returns where a byte was in the original text.
fn Squeezed.origin(self, at: Size) -> Size { at + @cuts.partition_point(cut => cut <= at) }

// An accent, or anything else that folding leaves out.
fn is_accent(char: Char) -> Bool { char.utf8_size() > 1 and folded(char).is_empty() }

// Returns the index of the first span that starts beyond `place` in this direction. If there's
// none, it goes round to the other end.
pub fn next(spans: [Span], place: Int, direction: Direction) -> Size? {
  claim (result is none) == spans.is_empty()
  claim if result is some(index) { index < spans.size }

  // None is skipped.
  claim if result is some(index) and direction is :forward {
    every i in 0..spans.size {
      if spans[i].start > place { spans[index].start > place and index <= i }
    }
  }

  claim if result is some(index) and direction is :backward {
    every i in 0..spans.size {
      if spans[i].start < place { spans[index].start < place and index >= i }
    }
  }

  // Nor is one skipped in going round.
  claim if result is some(index) and direction is :forward {
    spans[index].start > place or index == 0
  }

  claim if result is some(index) and direction is :backward {
    spans[index].start < place or index == spans.size - 1
  }

  if spans.is_empty() { return none }
  match direction {
    :forward => spans.find_where(span => span.start > place) else 0
    :backward => spans.find_last_where(span => span.start < place) else spans.size - 1
  }
}
