// Chooses which of a page's lines are on the screen.
import ./manual { Span }

pub type Height = Size where it >= 1

// `line` has the reading position, and should be on screen row `row`. `word` is the lines of the
// word that's there, which are several if the word had to be broken.
pub fn visible_lines(line_count: Size, height: Height, line: Size, row: Size, word: Span) -> Span {
  require line < line_count and word.end <= line_count

  // The screen is as full as the page allows, and the reading position is on it.
  claim result.end <= line_count and result.end - result.start == min(height, line_count)
  claim result.start <= line < result.end

  // So is all of its word, if there are rows enough.
  claim if word.start <= line < word.end and word.end - word.start <= height {
    result.start <= word.start and word.end <= result.end
  }

  // Unless the word needs the room, the screen has every line that it would with `line` on `row`.
  claim if line - row <= word.start <= line < word.end <= line - row + height {
    result.start <= max(line - row, 0) and min(line - row + height, line_count) <= result.end
  }

  kept = if word.has(line) and word.end - word.start <= height {
    word
  } else {
    Span { start: line, end: line + 1 }
  }

  shown = min(height, line_count)
  top = (line - row).clamp(max(kept.end - shown, 0), min(kept.start, line_count - shown))
  Span { start: top, end: top + shown }
}

// The line stays on its row unless that would leave rows empty or hide part of the word.
expect visible_lines(100, 10, 50, 4, Span { start: 50, end: 51 }) == Span { start: 46, end: 56 }
expect visible_lines(100, 10, 98, 0, Span { start: 98, end: 99 }) == Span { start: 90, end: 100 }
expect visible_lines(100, 10, 50, 9, Span { start: 50, end: 53 }) == Span { start: 43, end: 53 }

// Returns the row for `line` that's nearest to `wanted` and shows all of the lines around it. If
// there are too many, those after it come first.
pub fn row_showing(lines: Span, line: Size, height: Height, wanted: Size) -> Size {
  claim if lines.has(line) and lines.end - lines.start <= height {
    line - result <= lines.start and lines.end <= line - result + height
  }

  max(min(max(wanted, line - lines.start), height - (lines.end - line)), 0)
}
