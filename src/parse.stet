// Reads a manual's marks. Any text is a valid manual: what isn't a mark is shown as it's written.
import ./builder { Builder, no_break_space }
import ./manual { Level, Manual }

pub fn parse(source: Str) -> Manual {
  cleaned = clean(source)
  lines = cleaned.lines()
  var builder = Builder.new(), at = 0
  while at < lines.size { at += read_block(edit builder, lines[at..]) }
  builder.finish()
}

const tab_columns = 4

// Returns the source with LF as its only line ending, and with no tabs or other control characters.
fn clean(source: Str) -> Text {
  var cleaned = "", column = 0
  for char in source.replace("\r\n", "\n").chars {
    match char {
      '\n' | '\r' => {
        cleaned.push('\n')
        column = 0
      }
      '\t' => {
        spaces = tab_columns - column % tab_columns
        cleaned.add(" ".repeat(spaces))
        column += spaces
      }
      '\u{feff}' => {}
      else => {
        cleaned.push_char(printable(char))
        column += 1
      }
    }
  }

  cleaned
}

fn printable(char: Char) -> Char {
  if char.is_space() and char != no_break_space { return ' ' }
  if char is '\u{0}'..='\u{1f}' | '\u{7f}'..='\u{9f}' { '\u{fffd}' } else { char }
}

// What a line begins, judged by that line alone. The text is what follows the mark.
type Opening = blank | heading(Level, Str) | text

fn opening(line: Str) -> Opening {
  if line.is_blank() { return :blank }
  hashes = line.bytes.skip(0, "#")
  if Level.of(hashes) is some(level) and after_space(line[hashes..]) is some(title) {
    return :heading(level, title)
  }

  :text
}

// A mark counts only if a space and then some text follow it. Returns that text.
fn after_space(rest: Str) -> Str? {
  if rest.starts_with(" ") and not rest.is_blank() { rest.trim() } else { none }
}

// Each function that reads a block is given the lines from the block's first to the end of the
// file, and returns how many of them it has used.
fn read_block(edit builder: Builder, lines: [Str]) -> Size {
  match opening(lines[0]) {
    :blank => 1
    :heading(level, title) => {
      builder.add_block(:heading(level), builder.add_words(title))
      1
    }
    :text => read_paragraph(edit builder, lines)
  }
}

fn read_paragraph(edit builder: Builder, lines: [Str]) -> Size {
  count = lines.find_where(line => opening(line) is not :text) else lines.size
  builder.add_block(:paragraph, builder.add_words(lines[..count].join(" ")))
  count
}
