// Decides which words are shown at each zoom. A block only ever loses words from its end.
import ./manual { Block, Manual, Span, Table }

pub table Zoom | closer: Zoom | further: Zoom {
  full         | :full        | :sentences
  sentences    | :full        | :headings
  headings     | :sentences   | :headings
}

// `opened` is a section that's shown in full whatever the zoom.
pub data Detail { zoom: Zoom = :full, opened: Size? = none }

pub fn Detail.is_in_full(self, section: Size) -> Bool { @zoom is :full or @opened == section }

// Returns the words that are shown of the block at this index, which may be none.
pub fn Detail.shown_words(self, manual: Manual, index: Size) -> Span {
  block = manual.blocks[index]
  if @is_in_full(block.section) { return block.words }

  // A section's first block is its heading, or stands in for the one that it lacks.
  is_shown = @zoom is :sentences or index == block.section
  Span { ..block.words, end: if is_shown { block.opening_end } else { block.words.start } }
}

// Returns the block without the words from `end` on.
pub fn shortened(block: Block, end: Size) -> Block {
  claim result.words == Span { ..block.words, end }
  claim if block.shape.covers(block.words) and end <= block.words.end {
    result.shape.covers(result.words)
  }

  shape = match block.shape {
    :heading(_) | :prose => block.shape
    :example(lines) => :example(lines.filter(line => line.start < end))
    :tabular(contents) => :tabular(Table {
      aligns: contents.aligns,
      rows: contents.rows.filter(row => row[0].start < end),
    })
  }

  Block { ..block, shape, words: Span { ..block.words, end } }
}

pub fn Detail.shows(self, manual: Manual, place: Size) -> Bool {
  @shown_words(manual, manual.block_at(place)).has(manual.word_at(place))
}

// Returns the place itself if it's shown, and else the start of its block or of its section.
pub fn Detail.stand_in(self, manual: Manual, place: Size) -> Size {
  claim if @shows(manual, place) { result == place }

  if @shows(manual, place) { return place }
  index = manual.block_at(place)
  is_block_shown = @shown_words(manual, index).size() > 0
  manual.start_of(manual.blocks[if is_block_shown { index } else { manual.blocks[index].section }])
}

// These take and return the index of a word.
pub fn Detail.first_shown_from(self, manual: Manual, start: Size) -> Size? {
  for index in manual.blocks.partition_point(
    block => block.words.end <= start
  )..manual.blocks.size {
    shown = @shown_words(manual, index)
    first = max(start, shown.start)
    if shown.has(first) { return first }
  }

  none
}

pub fn Detail.last_shown_before(self, manual: Manual, end: Size) -> Size? {
  for index in reverse 0..manual.blocks.partition_point(block => block.words.start < end) {
    shown = @shown_words(manual, index)
    last = min(end, shown.end) - 1
    if shown.has(last) { return last }
  }

  none
}
