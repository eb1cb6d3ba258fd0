// Collects a manual's words and blocks as they're read.
import ./manual { Block, Manual, Note, Shape, Span, Tone, Word }
import ./wrap

pub const no_break_space = '\u{a0}'

pub type Builder { manual: Manual = Manual {}, note: Note? = none }

pub fn Builder.new() -> Builder { Builder {} }

// Adds the words of this text to the block that's being read, and returns their span.
pub fn Builder.add_words(edit self, text: Str) -> Span {
  first = @manual.words.size
  for word in text.words() { @add_word(word, 1) }
  Span { start: first, end: @manual.words.size }
}

// Like `add_words`, but each word keeps the spaces before it.
pub fn Builder.add_spaced_words(edit self, line: Str) -> Span {
  first = @manual.words.size
  var gap: Size = 0
  for word in line.split(' ') {
    if not word.is_empty() {
      @add_word(word, gap)
      gap = 0
    }

    gap += 1
  }

  Span { start: first, end: @manual.words.size }
}

// The words that have been added since the last block ended.
fn Builder.pending_words(self) -> Span {
  Span { start: @manual.blocks.last()?.words.end else 0, end: @manual.words.size }
}

fn Builder.add_word(edit self, word: Str, gap: Size) {
  edit text = @manual.text
  if not text.is_empty() and not text.ends_with("\n") { text.push(' ') }
  start = text.size

  // A no-break space has done its job once it's inside a word, and a search is for a plain one.
  for char in word.chars {
    text.push_char(if char == no_break_space { ' ' } else { char })
  }

  @manual.words.push(Word { start, end: text.size, width: wrap.text_width(text[start..]), gap })
}

// Makes a block of the words that have been added since the last one. One with none is left out.
pub fn Builder.end_block(edit self, take shape: Shape) {
  words = @pending_words()
  if words.size() == 0 { return }
  @manual.text.push('\n')
  section = if shape is not :heading(_) and @manual.blocks.last() is some(previous) {
    previous.section
  } else {
    @manual.blocks.size
  }

  @manual.blocks.push(Block { shape, words, section, note: @note })
}

// The blocks that are added from here until `end_note` make one note.
pub fn Builder.begin_note(edit self, tone: Tone) {
  @note = Note { first: @manual.blocks.size, tone }
}

pub fn Builder.end_note(edit self) { @note = none }

pub fn Builder.is_in_note(self) -> Bool { @note is not none }

pub fn Builder.finish(take self) -> Manual { take @manual }
