// Reads a manual's marks. Any text is a valid manual: what isn't a mark is shown as it's written.
import ./builder { Builder, no_break_space }
import ./manual { Manual }

pub fn parse(source: Str) -> Manual {
  cleaned = clean(source)
  lines = cleaned.lines()
  var builder = Builder.new(), at = 0
  while at < lines.size {
    at += if lines[at].is_blank() { 1 } else { read_paragraph(edit builder, lines[at..]) }
  }

  builder.finish()
}

const tab_columns = 4

// Returns the source with LF as its only line ending, and with no tabs or other control characters.
fn clean(source: Str) -> Text {
  var cleaned = "", column = 0
  for char in source.replace("\r\n", "\n").chars {
    match char {
      '\n' | '\r' => {
        cleaned.push('\n')
        column = 0
      }
      '\t' => {
        spaces = tab_columns - column % tab_columns
        cleaned.add(" ".repeat(spaces))
        column += spaces
      }
      '\u{feff}' => {}
      else => {
        cleaned.push_char(printable(char))
        column += 1
      }
    }
  }

  cleaned
}

fn printable(char: Char) -> Char {
  if char.is_space() and char != no_break_space { return ' ' }
  if char is '\u{0}'..='\u{1f}' | '\u{7f}'..='\u{9f}' { '\u{fffd}' } else { char }
}

// Each function that reads a block is given the lines from the block's first to the end of the
// file, and returns how many of them it has used.
fn read_paragraph(edit builder: Builder, lines: [Str]) -> Size {
  count = lines.find_where(line => line.is_blank()) else lines.size
  builder.add_block(builder.add_words(lines[..count].join(" ")))
  count
}
