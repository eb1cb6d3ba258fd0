// Reads a manual's marks. Any text is a valid manual: what isn't a mark is shown as it's written.
import unicode
import ./builder { Builder, has_several_words, no_break_space }
import ./cells
import ./inline
import ./line_breaks
import ./manual { Level, Manual, Marker, Nesting, Span, Tone }

// Today's rules are the defaults. Only first_edition.stet passes others, to regain old saved
// places.
pub data Rules {
  joins_lines: fn(Str, Str) -> Bool = line_breaks.joins_lines,
  reference_text: fn(Str) -> Text = inline.without_backticks,
}

pub fn parse(source: Str, rules: Rules = Rules {}) -> Manual {
  claim result.is_sound()

  var parser = Parser { builder: Builder.new(rules.reference_text), joins_lines: rules.joins_lines }
  parser.read_blocks(clean(source))
  parser.builder.finish()
}

const tab_columns = 4

// It takes two columns in an example, and is a plain space anywhere else.
const ideographic_space = '\u{3000}'

// Returns the source with LF as its only line ending, and with no tabs or other control characters.
fn clean(source: Str) -> Text {
  var cleaned = "", column = 0
  for char in source.replace("\r\n", "\n").chars {
    match char {
      '\n' | '\r' => {
        cleaned.push('\n')
        column = 0
      }
      '\t' => {
        spaces = tab_columns - column % tab_columns
        cleaned.add(" ".repeat(spaces))
        column += spaces
      }
      '\u{feff}' => {}
      else => {
        shown = printable(char)
        cleaned.push_char(shown)
        column += unicode.char_width(shown)
      }
    }
  }

  cleaned
}

fn printable(char: Char) -> Char {
  if char == no_break_space or char is '\u{2007}' | '\u{202f}' { return no_break_space }
  if char.is_space() and char != ideographic_space { return ' ' }
  if char is '\u{0}'..='\u{1f}' | '\u{7f}'..='\u{9f}' { '\u{fffd}' } else { char }
}

// What a line begins, judged by that line alone. The text is what follows the mark, and for a
// numbered item it includes the number. A fence has its backticks.
type LineKind =
  | blank
  | heading(Level, Str)
  | item(Marker, Str)
  | note
  | fence(Str)
  | table_row
  | border
  | text

const digits = ascii_set("0123456789")

fn kind_of(line: Str) -> LineKind {
  trimmed = line.trim()
  if trimmed.is_empty() { return :blank }
  if trimmed == ">" or trimmed.starts_with("> ") { return :note }
  if cells.is_border(trimmed) { return :border }
  if trimmed[0] == '|' { return :table_row }

  if fence(trimmed) is some(ticks) { return :fence(ticks) }

  hashes = line.bytes.skip(0, "#")
  if Level.of(hashes) is some(level) and after_space(line[hashes..]) is some(title) {
    return :heading(level, title)
  }

  if trimmed[0] is '-' | '*' | '+' and after_space(trimmed[1..]) is some(rest) {
    return :item(:bullet, rest)
  }

  number_end = trimmed.bytes.skip(0, digits)
  if number_end > 0 and trimmed.get(number_end) is some('.' | ')') {
    if after_space(trimmed[number_end + 1..]) is not none { return :item(:number, trimmed) }
  }

  :text
}

// Returns the backticks at the start of this text, if they can open an example.
fn fence(text: Str) -> Str? {
  ticks = text.bytes.skip(0, "`")
  if ticks >= 3 and not text[ticks..].has('`') { text[..ticks] } else { none }
}

// An example can open on an item's own line, just after its bullet or number.
fn item_fence(line: Str) -> Str? { fence((try line.trim().cut(' ').1).trim()) }

// Returns the caption on an example's opening line, or "". One word there is a language's name.
fn caption(line: Str) -> Str {
  words = line.cut_last('`').1 else panic("a fence has backticks")
  if has_several_words(words) { words } else { "" }
}

// A mark counts only if a space and then some text follow it. Returns that text.
fn after_space(rest: Str) -> Str? {
  if rest.starts_with(" ") and not rest.is_blank() { rest.trim() } else { none }
}

fn indentation(line: Str) -> Size { line.bytes.skip(0, " ") }

// A list item that later blocks may belong to. Its marker is at `source_indent` in the file, and
// its text is at `text_indent` on the screen.
type OpenItem { source_indent: Size, marker_width: Size, text_indent: Size }

// `items` goes from the outermost to the innermost.
type Parser { builder: Builder, joins_lines: fn(Str, Str) -> Bool, items: List<OpenItem> = [] }
  claim @builder.is_between_blocks()

// A note can't hold a heading or another note.
fn Parser.kind_of(self, line: Str) -> LineKind {
  from line

  found = kind_of(line)
  if @builder.is_in_note() and found is :heading(..) | :note { :text } else { found }
}

// A line of the file. `plain` is what marks and prose are read from, and has a plain space for each
// ideographic one. `verbatim` still has those, since an example has to keep their width.
data SourceLine { plain: Str, verbatim: Str }

fn Parser.read_blocks(edit self, source: Str) {
  plain_source = source.replace("{ideographic_space}", " ")
  (plain, verbatim) = (plain_source.lines(), source.lines())
  lines = List.filled_by(plain.size, at => SourceLine { plain: plain[at], verbatim: verbatim[at] })
  var at = 0
  while at < lines.size { at += @read_block(lines[at..]) }
}

// Each method that reads a block is given the lines from the block's first onward, and returns how
// many of them it has used.
fn Parser.read_block(edit self, lines: [SourceLine]) -> Size {
  line = lines[0].plain
  match @kind_of(line) {
    :blank => 1
    :heading(level, title) => {
      @items.clear()
      @builder.add_heading(level, title)
      1
    }
    :item(marker, text) => @read_item(marker, text, lines)
    :note => @read_note(lines)
    :fence(ticks) => @read_example(ticks, caption(line), none, lines)
    :table_row => @read_table(lines)
    :border if begins_table(lines) => @read_table(lines)
    :text | :border => @read_prose(line, @close_items(line), lines)
  }
}

fn Parser.read_item(edit self, marker: Marker, text: Str, lines: [SourceLine]) -> Size {
  line = lines[0].plain
  item = @open_item(marker, text, line)
  if item_fence(line) is some(ticks) {
    number = if marker is :number { number_of(text) } else { "" }
    @read_example(ticks, "{number} {caption(line)}", item, lines)
  } else {
    @read_prose(text, item, lines)
  }
}

// Returns the number at the start of a numbered item's text, with its full stop or bracket.
fn number_of(text: Str) -> Str { text.cut(' ').0 }

// Opens the item that this line begins, and returns the nesting of its first block.
fn Parser.open_item(edit self, marker: Marker, text: Str, line: Str) -> Nesting {
  indent = @close_items(line).indent
  marker_width = if marker is :number { number_of(text).size } else { 1 }
  text_indent = indent + marker_width + 1
  @items.push(OpenItem { source_indent: indentation(line), marker_width, text_indent })
  Nesting { indent, marker }
}

// Closes the items that this line isn't indented under, and returns its nesting in the rest.
fn Parser.close_items(edit self, line: Str) -> Nesting {
  while @items.last() is some(item) and indentation(line) < item.source_indent + 2 {
    _ = @items.pop()
  }

  Nesting { indent: @items.last()?.text_indent else 0 }
}

// A border belongs to a table only if it leads to a row.
fn begins_table(lines: [SourceLine]) -> Bool {
  lines.first_where(line => kind_of(line.plain) is not :border) is some(line)
    and kind_of(line.plain) is :table_row
}

fn Parser.read_table(edit self, lines: [SourceLine]) -> Size {
  count = lines.find_where(line => kind_of(line.plain) is not :table_row | :border) else lines.size
  found = cells.read_table(edit @builder, lines[..count].map(line => line.plain))
  @builder.end_block(:tabular(found))
  count
}

// `first` is the first line without its mark.
fn Parser.read_prose(edit self, first: Str, nesting: Nesting, lines: [SourceLine]) -> Size {
  var more = lines[1..].find_where(line => not @continues_prose(line.plain)) else lines.size - 1
  if begins_table(lines[1 + more..]) {
    // The borders just above a table are its own.
    while more > 0 and kind_of(lines[more].plain) is :border { more -= 1 }
  }

  var text: Text = first.trim()
  for line in lines[1..1 + more] {
    if not @joins_lines(text, line.plain.trim()) { text.push(' ') }
    text.add(line.plain.trim())
  }

  @builder.add_prose(text, nesting)
  1 + more
}

fn Parser.continues_prose(self, line: Str) -> Bool {
  match @kind_of(line) {
    :text | :border => true

    // A sentence that ends in a number may have been wrapped just before it. So only the
    // number 1, or a step that opens an example, can interrupt it with a new list.
    :item(:number, text) if item_fence(line) is none => {
      @would_begin_list(line) and text[..text.bytes.skip(0, digits)] != "1"
    }
    else => false
  }
}

// The line is outside any list, or is indented as far as the text of the innermost item.
fn Parser.would_begin_list(self, line: Str) -> Bool {
  item = @items.last() else return true
  indentation(line) > item.source_indent + item.marker_width
}

// `lead` is the prose that goes above the example: its caption, after any step's number. `item` is
// the item on whose line it opens. An example that's never closed runs to the end of the lines.
fn Parser.read_example(
  edit self,
  ticks: Str,
  lead: Str,
  item: Nesting?,
  lines: [SourceLine],
) -> Size {
  if not lead.is_empty() {
    @builder.add_prose(lead.trim(), item else @close_items(lines[0].plain))
  }

  // A bullet with nothing to see beside it goes to the example.
  nesting = if item is some(bullet) and lead.is_blank() { bullet } else { Nesting {} }
  closing = lines[1..].find_where(line => closes(line.plain, ticks))
  inside = if closing is some(count) { lines[1..1 + count] } else { lines[1..] }
  @add_example(inside, lines[0].widened().find_or_end('`'), nesting)
  inside.size + if closing is none { 1 } else { 2 }
}

// The lines lose as much indentation as the opening backticks have, and blank ones at either end
// are left out. If all are blank, there's no block.
fn Parser.add_example(edit self, lines: [SourceLine], fence_indent: Size, nesting: Nesting) {
  first = lines.find_where(line => not line.verbatim.is_blank()) else return
  last = lines.find_last_where(line => not line.verbatim.is_blank()) else first
  var spans = List<Span>()
  for line in lines[first..last + 1] {
    spaced = line.widened()
    spans.push(@builder.add_spaced_words(spaced[min(fence_indent, indentation(spaced))..]))
  }

  @builder.end_block(:example(spans), nesting)
}

// An example ends at a line of as many backticks as began it, or more.
fn closes(line: Str, ticks: Str) -> Bool {
  kind_of(line) is :fence(found) and found == line.trim() and found.size >= ticks.size
}

fn SourceLine.widened(self) -> Text { @verbatim.replace("{ideographic_space}", "  ") }

fn Parser.read_note(edit self, lines: [SourceLine]) -> Size {
  count = lines.find_where(line => kind_of(line.plain) is not :note) else lines.size
  var inside = ""
  for line in lines[..count] {
    rest = line.verbatim.cut('>').1 else panic("a note has its mark")
    inside.add("{rest.strip_prefix(" ") else rest.trim_prefix("{ideographic_space}")}\n")
  }

  outer_items = replace(edit @items, [])
  @builder.begin_note(tone(inside))
  @read_blocks(inside)
  @builder.end_note()
  @items = outer_items
  count
}

// A note's first word says how serious it is.
fn tone(note: Str) -> Tone {
  (_, rest) = unicode.split_prefix_where(note, char => not unicode.is_letter(char))
  (word, _) = unicode.split_prefix_where(rest, unicode.is_letter)
  match word.lower_ascii() {
    "danger" | "warning" => :warning
    "caution" | "important" => :caution
    else => :plain
  }
}
