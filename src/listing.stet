// Lays out the list of bookmarks for a window.
import ./bookmarks { Entry }
import ./manual { Span, Word }
import ./viewport { Height }
import ./wrap { Width }

// A line of the entry at `index`. It has a part of the title, a part of the rest, or both.
pub data Row { index: Size, title: Text, rest: Text }

// The rows to draw, from the top of the window.
pub fn screen(entries: [Entry], selected: Size, width: Width, height: Height) -> List<Row> {
  require selected < entries.size

  // The selected entry's word is on the screen, whatever the window's size.
  claim result.size <= height and result.any(row => row.index == selected and row.rest.size > 0)

  var rows = List<Row>()
  for index, entry in entries { rows.append(entry_rows(entry, index, width)) }

  own = Span {
    start: rows.count(row => row.index < selected),
    end: rows.count(row => row.index <= selected),
  }

  word_line = rows.find_where(row => row.index == selected and row.rest.size > 0)
    else panic("an entry has a word")

  // One that's too tall shows as much of its start as it can.
  wanted_row = if own.size() <= height { height / 2 } else { word_line - own.start }
  visible = viewport.visible_lines(rows.size, height, word_line, wanted_row, own)
  rows[visible.start..visible.end]
}

fn entry_rows(entry: Entry, index: Size, width: Width) -> List<Row> {
  title: Text = if entry.bookmark.title.is_empty() { "" } else { "{entry.bookmark.title}: " }
  text = "{title}{entry.bookmark.excerpt}{if entry.word is none { " (changed)" } else { "" }}"
  wrapped(text, title.size, width).map(line => {
    cut = title.size.clamp(line.start, line.end)
    Row { index, title: text[line.start..cut], rest: text[cut..line.end] }
  })
}

// Returns the part of the text that goes on each line. The bookmarked word begins at `word_start`.
fn wrapped(text: Str, word_start: Size, width: Width) -> List<Span> {
  var words = List<Word>(), start: Size = 0
  while start <= text.size {
    // A space there was a no-break space, and may be all of the word, so a line can't drop it.
    kept = if start == word_start { start + 1 } else { start }
    end = kept + text.bytes[kept..].find_or_end(' ')
    words.push(Word { start, end, width: wrap.text_width(text[start..end]), gap: 1 })
    start = end + 1
  }

  parts = wrap.break_long_words(text, words, width)
  wrap.into_lines(parts, width)
    .map(line => Span { start: parts[line.start].start, end: parts[line.end - 1].end })
}
