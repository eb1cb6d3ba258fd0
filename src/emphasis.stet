// Reads the asterisks of *italic*, **bold** and ***both***.
import unicode
import ./manual { Emphasis, Span }

pub data Part { text: Str, emphasis: Emphasis }

// Cuts the text at the asterisks that are marks, and leaves those out. They're looked for in
// `masked`, which is the text with a letter for each byte of its other marks. `outer` is the
// emphasis that all of it has.
pub fn split(text: Str, masked: Str, outer: Emphasis) -> List<Part> {
  from text

  var parts = List<Part>(), start: Size = 0, emphasis = outer, italic_depth = 0, bold_depth = 0
  for edge in edges(masked) {
    parts.push(Part { text: text[start..edge.span.start], emphasis })
    step = if edge.is_opening { 1 } else { -1 }
    if edge.span.size() is 1 | 3 { italic_depth += step }
    if edge.span.size() is 2 | 3 { bold_depth += step }
    emphasis = Emphasis {
      is_italic: outer.is_italic or italic_depth > 0,
      is_bold: outer.is_bold or bold_depth > 0,
    }

    start = edge.span.end
  }

  parts.push(Part { text: text[start..], emphasis })
  parts
}

// Asterisks that open or close emphasis.
data Edge { span: Span, is_opening: Bool = false }

// Pairs asterisks that can close with the nearest that are open and as many. Returns them in order.
fn edges(text: Str) -> List<Edge> {
  var found = List<Edge>(), open_by_size = List.filled(max_asterisks + 1, List<Edge>())
  for candidate in candidates(text) {
    span = candidate.span

    // Three can close one and two together, as in "**do *not***".
    sizes: List<Size> = if span.size() == 3 and open_by_size[3].is_empty() {
      [1, 2]
    } else {
      [span.size()]
    }

    if candidate.can_close and sizes.all(size => not open_by_size[size].is_empty()) {
      for size in sizes {
        found.push(open_by_size[size].pop() else panic("one is open"))
      }

      found.push(Edge { span })
    } else if candidate.can_open {
      open_by_size[span.size()].push(Edge { span, is_opening: true })
    }
  }

  found.sort_by_int(edge => edge.span.start)
  found
}

const max_asterisks = 3

// A run of asterisks, and what its place in its word lets it do.
data Candidate { span: Span, can_open: Bool, can_close: Bool }

fn candidates(text: Str) -> List<Candidate> {
  // These end a word too. Each becomes as many spaces as it has bytes, so that no offset moves.
  spaced = text.replace("\u{a0}", "  ").replace("。", "   ")
  var found = List<Candidate>(), offset: Size = 0
  for word in spaced.split(' ') {
    if word.has('*') { found.append(candidates_in(word, text[..offset])) }
    offset += word.size + 1
  }

  found
}

// `before` is all of the text that comes before the word.
fn candidates_in(word: Str, before: Str) -> List<Candidate> {
  lead_end = unicode.split_prefix_where(word, char => char == '*' or can_enclose(char)).0.size
  tail_start = unicode.split_suffix_where(word, unicode.is_punctuation_or_symbol).0.size
  var found = List<Candidate>(), end: Size = 0
  while word[end..].find('*') is some(skipped) {
    start = end + skipped
    end = word.bytes.skip(start, "*")
    can_open = end <= lead_end
      and word[end..].chars.first() is some(next)
      and (unicode.is_letter(next) or unicode.is_digit(next) or can_enclose(next) or next == '`')
    can_close = if start == 0 { before.ends_with("。") } else { start >= tail_start }

    // In (*) and "*", the asterisk is the word.
    is_word = can_open and can_close and tail_start == 0
    if is_word or end - start > max_asterisks { continue }
    span = Span { start: before.size + start, end: before.size + end }
    found.push(Candidate { span, can_open, can_close })
  }

  found
}

fn can_enclose(char: Char) -> Bool { is_quote_or_bracket(char) or char is '<' | '>' }

pub fn is_quote_or_bracket(char: Char) -> Bool {
  match unicode.category(char) {
    :open_punctuation | :close_punctuation | :initial_punctuation | :final_punctuation => true
    else => char is '"' | '\''
  }
}
