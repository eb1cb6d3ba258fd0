// Decides whether a table's columns fit side by side, and how wide each is.
import ./manual { Span, Table, Word }
import ./wrap { Width }

// `gap` is the columns between one cell and the next: a bar, with a space each side if there's
// room.
pub data Grid { widths: List<Size>, gap: Size }

const tight_gap = 1
const roomy_gap = 3

// No word in this column is wider than `width`.
pub spec fn holds_words(words: [Word], rows: [List<Span>], column: Int, width: Int) -> Bool {
  every row in rows {
    if 0 <= column < row.size {
      every at in row[column].start..row[column].end {
        if at < words.size { words[at].width <= width }
      }
    }
  }
}

// With these widths, and a gap between them, the columns fit the window and no word is broken.
pub spec fn works(words: [Word], contents: Table, widths: [Size], gap: Int, width: Int) -> Bool {
  widths.size == contents.aligns.size
    and gap >= 1
    and widths.sum() + gap * (widths.size - 1) <= width
    and every column in 0..widths.size { holds_words(words, contents.rows, column, widths[column]) }
}

pub spec fn can_fit(words: [Word], contents: Table, width: Int) -> Bool {
  any widths: List<Size> {
    any gap: Size { works(words, contents, widths, gap, width) }
  }
}

// A table is stacked only if no choice of widths would have worked.
pub proof fn stacks_only_when_it_must(
  words: [Word],
  contents: Table,
  width: Width,
  widths: [Size],
  gap: Size,
) {
  require works(words, contents, widths, gap, width)
  claim if fit(words, contents, width) returns grid { grid is not none }
}

// Returns none if the table has to be stacked. `words` is all of the manual's words.
pub fn fit(words: [Word], contents: Table, width: Width) -> Grid? {
  claim if result is some(grid) { works(words, contents, grid.widths, grid.gap, width) }
  claim if result is none { not can_fit(words, contents, width) }

  count = contents.aligns.size
  narrowest = List.filled_by(count, column => longest_word(words, contents.rows, column))
  spare = width - narrowest.sum()
  gap = if roomy_gap * (count - 1) <= spare { roomy_gap } else { tight_gap }
  if gap * (count - 1) > spare { return none }

  unwrapped = List.filled_by(count, column => longest_cell(words, contents.rows, column))
  Grid { widths: widen(narrowest, unwrapped, spare - gap * (count - 1)), gap }
}

pub fn longest_word(words: [Word], rows: [List<Span>], column: Size) -> Size {
  claim holds_words(words, rows, column, result)
  claim every other: Size {
    if holds_words(words, rows, column, other) { result <= other }
  }

  var longest: Size = 0
  for row in rows {
    cell = row.get(column) else continue
    for at in cell.start..cell.end { longest = max(longest, words[at].width) }
  }

  longest
}

// The width at which none of a column's cells would wrap.
pub fn longest_cell(words: [Word], rows: [List<Span>], column: Size) -> Size {
  var longest: Size = 0
  for row in rows {
    cell = row.get(column) else continue
    inside = words[cell.start..cell.end]
    first = inside.first() else continue
    longest = max(longest, inside.sum(word => word.gap + word.width) - first.gap)
  }

  longest
}

// Shares out the spare room. The narrowest column that still wraps goes first, so that short values
// such as "12 Nm" stay on one line and long descriptions do the wrapping.
fn widen(narrowest: [Size], unwrapped: [Size], spare: Size) -> List<Size> {
  claim result.size == narrowest.size and result.sum() <= narrowest.sum() + spare
  claim every column in 0..result.size { result[column] >= narrowest[column] }

  var widths = copy narrowest
  for _ in 0..spare {
    var neediest: Size? = none
    for column, width in widths {
      if width < unwrapped[column] and (neediest.map(other => width < widths[other]) else true) {
        neediest = column
      }
    }

    widths[neediest else break] += 1
  }

  widths
}
