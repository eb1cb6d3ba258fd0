// A helper for tests: writes a manual from generated values, and remembers what it put in it.

// How many letters a word has after its number. No two words are the same.
pub type Length = Int where 0 <= it <= 12

pub type Depth = Int where 0 <= it <= 3

pub data Phrase { first: Length, rest: List<(Length, Ending)> }

// What follows the word before.
pub type Ending = space | new_line | full_stop

pub type Part =
  | heading(Depth, Phrase)
  | paragraph(Phrase)
  | bullet(Depth, Phrase)
  | note(Phrase)
  | example(Depth, Phrase)
  | grid(List<List<Phrase?>>)
  | link(Length)

// `phrases` has the words of each heading, paragraph, item, note, example and cell, in order.
pub data Draft { source: Text = "", phrases: List<List<Text>> = [], word_count: Size = 0 }

pub fn Draft.of(parts: [Part]) -> Draft {
  var draft = Draft {}
  draft.add(:heading(0, Phrase { first: 0, rest: [] }))
  for part in parts.first_items(12) { draft.add(part) }
  draft
}

pub fn Draft.words(self) -> List<Text> { @phrases.flat_map(phrase => phrase) }

fn Draft.add(edit self, part: Part) {
  text = match part {
    :heading(depth, phrase) => "{"#".repeat(depth + 1)} {@write(phrase, " ")}"
    :paragraph(phrase) => @write(phrase, "\n")
    :bullet(depth, phrase) => "{"  ".repeat(depth)}- {@write(phrase, "\n")}"
    :note(phrase) => "> {@write(phrase, "\n> ")}"
    :example(depth, phrase) => "```\n{@write(phrase, "\n{"   ".repeat(depth)}")}\n```"
    :grid(rows) => @write_table(rows)
    :link(length) => "[{@write(Phrase { first: length, rest: [] }, " ")}](#w0)"
  }

  @source.add("{text}\n\n")
}

fn Draft.write_table(edit self, rows: [List<Phrase?>]) -> Text {
  var text = ""
  for row in rows.first_items(4) {
    text.add("|")
    for cell in row.first_items(4) {
      if cell is some(phrase) { text.add(@write(phrase, " ")) }
      text.add(" |")
    }

    text.add("\n")
  }

  text
}

fn Draft.write(edit self, phrase: Phrase, line_break: Str) -> Text {
  var words: List<Text> = [@new_word(phrase.first)], text = ""
  for (length, ending) in phrase.rest.first_items(8) {
    if ending is :full_stop { words[words.size - 1].push('.') }
    text.add("{words[words.size - 1]}{if ending is :new_line { line_break } else { " " }}")
    words.push(@new_word(length))
  }

  text.add(words[words.size - 1])
  @phrases.push(words)
  text
}

fn Draft.new_word(edit self, length: Length) -> Text {
  @word_count += 1
  "W{@word_count - 1}{"x".repeat(length)};"
}
