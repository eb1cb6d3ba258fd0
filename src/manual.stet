// A manual with its marks taken out. Nothing here depends on the window's size.
import ./passages { Passages }
import ./targets { Target, Targets }

// The positions from `start` up to but not including `end`, in a text or a list.
pub data Span { start: Size, end: Size }

pub fn Span.has(self, at: Int) -> Bool { @start <= at < @end }

pub fn Span.includes(self, other: Span) -> Bool { @start <= other.start and other.end <= @end }

pub fn Span.size(self) -> Size { @end - @start }

pub fn Span.overlaps(self, other: Span) -> Bool { @start < other.end and other.start < @end }

// The spans are in order, and don't overlap each other.
pub fn Span.overlaps_any(self, spans: [Span]) -> Bool {
  spans.get(spans.partition_point(span => span.end <= @start)) is some(span) and @overlaps(span)
}

pub type Direction = forward | backward

// `start` and `end` are offsets in the manual's text. `width` is in columns, and so is `gap`, which
// is the space before the word when it doesn't begin a line.
pub data Word { start: Size, end: Size, width: Size, gap: Size } where start <= end

pub fn Word.span(self) -> Span { Span { start: @start, end: @end } }

pub type Level = Int where 1 <= it <= 6

// A numbered item's first word is its number, so that it can be searched for and is never left out.
pub type Marker = bullet | number

// Where a block stands in a list. `indent` is the columns that the items around it take, and
// `marker` is that of the item that it begins. That block is prose, or an example if a bullet has
// no text.
pub data Nesting { indent: Size = 0, marker: Marker? = none }

pub fn Nesting.has_number(self) -> Bool { @marker == :number }

// Returns a block's words without the step's number, if it has one.
pub fn Nesting.after_number(self, words: Span) -> Span {
  Span { ..words, start: words.start + if @has_number() { 1 } else { 0 } }
}

pub type Align = left | center | right

// `aligns` has an item for each column. The first row is the header. A row has the words of each of
// its cells, and may stop short of the last columns.
pub data Table { aligns: List<Align>, rows: List<List<Span>> }

// Prose is a paragraph or an item's text. An example has the words of each of its lines, and the
// first word's gap is that line's indentation.
pub type Shape = heading(Level) | prose | example(lines: List<Span>) | tabular(Table)

pub type Tone = plain | caution | warning

// A note can hold several blocks. `first` is the index of its first, which tells it from the next.
pub data Note { first: Size, tone: Tone }

// `words` is a span of the manual's words, and is never empty. A *section* runs from one heading to
// the next of any level, and is known by the index of its first block. Text before the first
// heading is a section too.
pub data Block {
  shape: Shape,
  nesting: Nesting,
  words: Span,
  opening_end: Size,  // the first word that's hidden by zooming out once
  section: Size,
  note: Note?,
}

// The word at this index is in one of the row's first `count` cells.
pub spec fn row_has(row: [Span], count: Int, word: Int) -> Bool {
  any column in 0..min(row.size, count) {
    row[0].start <= row[column].start <= word < row[column].end
  }
}

// An example's lines, or a table's cells, have each of these words.
pub spec fn Shape.covers(self, words: Span) -> Bool {
  match self {
    :heading(_) | :prose => true
    :example(lines) => every word in words.start..words.end {
      any line in lines { line.start <= word < line.end }
    }
    :tabular(contents) => every word in words.start..words.end {
      any row in contents.rows { row_has(row, contents.aligns.size, word) }
    }
  }
}

// None of an example's lines, or of a table's cells, goes beyond this word.
pub spec fn Shape.ends_by(self, end: Int) -> Bool {
  match self {
    :heading(_) | :prose => true
    :example(lines) => every line in lines { line.end <= end }
    :tabular(contents) => every row in contents.rows {
      every cell in row { cell.end <= end }
    }
  }
}

pub spec fn Block.is_whole(self) -> Bool { @shape.covers(@words) and @opening_end <= @words.end }

pub type MarkKind = code | reference(Target)

// `span` is a part of the manual's text. A reference is broken if it leads to no heading.
pub data Mark { span: Span, kind: MarkKind, is_broken: Bool = false }

pub data Emphasis { is_italic: Bool = false, is_bold: Bool = false }

// Asterisks were left out just before `place`, and the text has this emphasis until the next were.
pub data EmphasisChange { place: Size, emphasis: Emphasis }

pub data Manual {
  // Every word in order, with one space between words and a line break between blocks. An offset in
  // this text names the same place at any width.
  text: Text = "",
  words: List<Word> = [],
  blocks: List<Block> = [],
  marks: List<Mark> = [],                       // in order
  emphasis_changes: List<EmphasisChange> = [],  // in order
  targets: Targets = Targets.new(),
  passages: Passages = Passages.new(),
}

// The blocks are whole, and share out the first `count` words in order.
pub spec fn are_tiled(blocks: [Block], count: Int) -> Bool {
  count == (if blocks.size == 0 { 0 } else { blocks[blocks.size - 1].words.end })
    and (every block in blocks {
      block.is_whole() and block.words.start < block.words.end <= count
    })
    and (every j in 0..blocks.size {
      every i in 0..j { blocks[i].words.end <= blocks[j].words.start }
    })
    and (every word in 0..count {
      any block in blocks { block.words.start <= word < block.words.end }
    })
}

// The words don't overlap, and are within a text of this size.
pub spec fn are_in_order(words: [Word], text_size: Int) -> Bool {
  (every word in words { word.end <= text_size })
    and (every j in 0..words.size {
      every i in 0..j { words[i].end <= words[j].start }
    })
}

// What the layout relies on, and the parser guarantees.
pub spec fn Manual.is_sound(self) -> Bool {
  are_in_order(@words, @text.size) and are_tiled(@blocks, @words.size)
}

pub fn Manual.words_in(self, span: Span) -> [Word] { @words[span.start..span.end] }

// A *place* is an offset in the text. These return the index of the word or the block that has it.
pub fn Manual.word_at(self, place: Size) -> Size {
  claim if @is_sound() {
    every at, word in @words {
      if word.start <= place < word.end { result == at }
    }
  }

  @words.partition_point(word => word.start <= place) - 1
}

pub fn Manual.block_at(self, place: Size) -> Size {
  claim if @is_sound() {
    result < @blocks.size and @blocks[result].words.has(@word_at(place))
  }

  @blocks.partition_point(block => @start_of(block) <= place) - 1
}

pub fn Manual.start_of(self, block: Block) -> Size { @words[block.words.start].start }

pub fn Manual.section_at(self, place: Size) -> Size { @blocks[@block_at(place)].section }

pub fn Manual.text_of(self, words: Span) -> Str {
  @text[@words[words.start].start..@words[words.end - 1].end]
}

// Returns the section and the level of each heading that a place is under, from the innermost.
fn Manual.headings_above(self, place: Size) -> List<(Size, Level)> {
  var found = List<(Size, Level)>(), end = @block_at(place) + 1
  while end > 0 {
    end = @blocks[end - 1].section
    if @blocks[end].shape is :heading(level)
        and (found.last().map(((_, inner)) => level < inner) else true) {
      found.push((end, level))
    }
  }

  found
}

// Returns the titles of the headings that a place is under, from the outermost.
pub fn Manual.trail(self, place: Size) -> List<Text> {
  @headings_above(place).reversed().map(((section, _)) => "{@text_of(@blocks[section].words)}")
}

// Returns the blocks of each heading that a place is under, with all its subheadings, from the
// innermost.
pub fn Manual.scopes(self, place: Size) -> List<Span> {
  @headings_above(place).map(((section, level)) => {
    next =
      @blocks[section + 1..].find_where(block => block.shape is :heading(other) and other <= level)
    Span { start: section, end: next.map(skipped => section + 1 + skipped) else @blocks.size }
  })
}

// Returns the marks that overlap this part of the text.
pub fn Manual.marks_in(self, text: Span) -> [Mark] {
  later = @marks[@marks.partition_point(mark => mark.span.end <= text.start)..]
  later[..later.partition_point(mark => mark.span.start < text.end)]
}

pub fn Manual.mark_at(self, place: Size) -> read Mark? {
  @marks_in(Span { start: place, end: place + 1 }).first()
}

// Returns the change that gives a place its emphasis.
pub fn Manual.change_for(self, place: Size) -> EmphasisChange? {
  @emphasis_changes.get(@emphasis_changes.partition_point(change => change.place <= place) - 1)
}
