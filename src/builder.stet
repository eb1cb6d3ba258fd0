// Collects a manual's words and blocks as they're read.
import unicode
import ./inline { Run }
import ./manual {
  Block, Emphasis, EmphasisChange, Level, Manual, Mark, Nesting, Note, Shape, Span, Tone, Word,
  are_in_order, are_tiled,
}
import ./opening
import ./passages { Passages }
import ./wrap

pub const no_break_space = '\u{a0}'

// `reference_text` returns what's shown of a part of a reference.
pub type Builder { reference_text: fn(Str) -> Text, manual: Manual = Manual {}, note: Note? = none }
  claim are_in_order(@manual.words, @manual.text.size)
  claim are_tiled(@manual.blocks, @pending_words().start)
    and @pending_words().start <= @manual.words.size

pub fn Builder.new(take reference_text: fn(Str) -> Text) -> Builder {
  claim result.is_between_blocks()

  Builder { reference_text }
}

// Every word so far is in a block.
pub spec fn Builder.is_between_blocks(self) -> Bool {
  @pending_words().start == @pending_words().end
}

// These words, and nothing else, have been added to the block that's being read.
pub spec fn Builder.has_added(self, before: Builder, words: Span) -> Bool {
  words.start == before.pending_words().end <= words.end
    and @pending_words() == Span { start: before.pending_words().start, end: words.end }
}

// Adds the words and marks of this text to the block that's being read, and returns the words'
// span.
pub fn Builder.add_words(edit self, text: Str) -> Span {
  claim @has_added(old self, result)

  first = @manual.words.size

  // A mark can begin or end inside a word, as it does before a comma.
  var is_mid_word = false
  for index, part in inline.parts(text) {
    if index > 0 { @change_emphasis(part.emphasis, is_mid_word) }
    for run in inline.runs(part.text) { @add_run(run, part.emphasis, edit is_mid_word) }
  }

  @measure_from(first)
}

fn Builder.add_run(edit self, run: Run, outer: Emphasis, edit is_mid_word: Bool) {
  is_reference = run.kind is some(:reference(_))
  var start: Size? = none
  for index, part in run.parts(outer) {
    if index > 0 { @change_emphasis(part.emphasis, is_mid_word) }
    shown: Text = if is_reference { @reference_text(part.text) } else { part.text }
    for spaces, piece in shown.split(' ') {
      if spaces > 0 { is_mid_word = false }
      if piece.is_empty() { continue }
      if not is_mid_word { @begin_word(1) }
      if start is none { start = @manual.text.size }
      @extend_word(piece)
      is_mid_word = true
    }
  }

  if run.kind is some(kind) {
    span = Span { start: start else panic("a mark has text"), end: @manual.text.size }
    @manual.marks.push(Mark { span, kind })
  }
}

// The change applies from the next character, and not to a space that's still due before it.
fn Builder.change_emphasis(edit self, emphasis: Emphasis, is_mid_word: Bool) {
  place = @manual.text.size + if not is_mid_word and @ends_in_word() { 1 } else { 0 }
  @manual.emphasis_changes.push(EmphasisChange { place, emphasis })
}

fn Builder.ends_in_word(self) -> Bool {
  not @manual.text.is_empty() and not @manual.text.ends_with("\n")
}

// Like `add_words`, but it reads no marks, and each word keeps the spaces before it.
pub fn Builder.add_spaced_words(edit self, line: Str) -> Span {
  claim @has_added(old self, result)

  first = @manual.words.size
  var gap: Size = 0
  for word in line.split(' ') {
    if not word.is_empty() {
      @begin_word(gap)
      @extend_word(word)
      gap = 0
    }

    gap += 1
  }

  @measure_from(first)
}

fn Builder.begin_word(edit self, gap: Size) {
  if @ends_in_word() { @manual.text.push(' ') }
  @manual.words.push(Word { start: @manual.text.size, end: @manual.text.size, width: 0, gap })
}

fn Builder.extend_word(edit self, part: Str) {
  for char in part.chars { @add_char(char) }
}

fn Builder.add_char(edit self, char: Char) {
  if begins_unspaced_word(@manual.text, char) {
    @manual.words.push(Word { start: @manual.text.size, end: @manual.text.size, width: 0, gap: 0 })
  }

  // A no-break space has done its job once it's inside a word, and a search is for a plain one.
  @manual.text.push_char(if char == no_break_space { ' ' } else { char })
  @manual.words[@manual.words.size - 1].end = @manual.text.size
}

// An opening is made of whole words, and no space follows a Chinese or Japanese full stop.
fn begins_unspaced_word(before: Str, char: Char) -> Bool {
  before.ends_with("。") and unicode.is_letter(char)
}

// Words that a no-break space holds together count as several.
pub fn has_several_words(text: Str) -> Bool {
  unicode.words(text).size > 1
    or unicode.char_indices(text).any(((at, char)) => begins_unspaced_word(text[..at], char))
}

// Sets the widths of the words from this one on, and returns their span.
fn Builder.measure_from(edit self, first: Size) -> Span {
  for edit word in @manual.words[first..] {
    // A word of invisible characters still needs a column, or its cell in a table would have none.
    word.width = max(wrap.text_width(@manual.text[word.start..word.end]), 1)
  }

  Span { start: first, end: @manual.words.size }
}

pub fn Builder.add_prose(edit self, text: Str, nesting: Nesting) {
  claim @is_between_blocks()

  _ = @add_words(text)
  @end_block(:prose, nesting)
}

pub fn Builder.add_heading(edit self, level: Level, heading: Str) {
  claim @is_between_blocks()

  (title, name) = inline.split_name(heading)
  words = @add_words(title)
  shown: Text = @manual.text_of(words)
  @manual.targets.add(@manual.blocks.size, shown, name)
  @end_block(:heading(level))
}

// The words that have been added since the last block ended.
pub fn Builder.pending_words(self) -> Span {
  Span { start: @manual.blocks.last()?.words.end else 0, end: @manual.words.size }
}

// Makes a block of the words that have been added since the last one. One with none is left out.
pub fn Builder.end_block(edit self, take shape: Shape, nesting: Nesting = Nesting {}) {
  proved require shape.covers(@pending_words()) and shape.ends_by(@pending_words().end)
  claim @is_between_blocks()

  words = @pending_words()
  if words.size() == 0 { return }
  @manual.text.push('\n')
  section = if shape is not :heading(_) and @manual.blocks.last() is some(previous) {
    previous.section
  } else {
    @manual.blocks.size
  }

  opening_end = opening.end(@manual, shape, nesting, words)
  @manual.blocks.push(Block { shape, nesting, words, opening_end, section, note: @note })
}

// The blocks that are added from here until `end_note` make one note.
pub fn Builder.begin_note(edit self, tone: Tone) {
  @note = Note { first: @manual.blocks.size, tone }
}

pub fn Builder.end_note(edit self) { @note = none }

pub fn Builder.is_in_note(self) -> Bool { @note is not none }

pub fn Builder.finish(take self) -> Manual {
  claim if (old self).is_between_blocks() { result.is_sound() }

  for edit mark in @manual.marks {
    mark.is_broken =
      mark.kind is :reference(target) and @manual.targets.best_matches(target).is_empty()
  }

  @manual.passages = Passages.of(@manual)
  take @manual
}
