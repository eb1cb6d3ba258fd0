// A helper for tests: writes a manual from generated values, and remembers what it put in it.

// How many letters a word has after its number. No two words are the same.
pub type Length = Int where 0 <= it <= 12

pub type Depth = Int where 0 <= it <= 3

// `typed` is what a search would be given for it.
pub table Letter | written: Str | typed: Str | columns: Size {
  plain          | "x"          | "x"        | 1
  accented       | "É"          | "e"        | 1
  combining      | "o\u{308}"   | "o"        | 1
  wide           | "日"         | "日"       | 2
}

pub data Spelling { letter: Letter = :plain, length: Length = 0 }

pub fn Spelling.text(self) -> Text { @letter.written.repeat(@length) }

pub data Phrase { first: Spelling, rest: List<(Spelling, Ending)> }

// What follows the word before.
pub type Ending = space | new_line | full_stop

// What can stand by itself or inside a note. A link may have words before it, and leads to the
// heading with that number, if there is one.
pub type Body =
  | paragraph(Phrase)
  | bullet(Depth, Phrase)
  | step(Depth, Phrase)
  | example(Depth, Phrase)
  | grid(List<List<Phrase?>>)
  | link(Phrase?, Phrase, Depth)

pub type Part = heading(Depth, Phrase) | body(Body) | note(Body, List<Body>)

// `phrases` has the words of each heading, paragraph, item, example, link and cell, in order.
// `tables` has all the words of each table.
pub data Draft {
  source: Text = "",
  phrases: List<List<Text>> = [],
  tables: List<List<Text>> = [],
  word_count: Size = 0,
  heading_count: Size = 0,
}

pub fn Draft.of(parts: [Part]) -> Draft {
  var draft = Draft {}
  draft.add(:heading(0, Phrase { first: Spelling {}, rest: [] }))
  for part in parts.first_items(12) { draft.add(part) }
  draft
}

pub fn Draft.words(self) -> List<Text> { @phrases.flat_map(phrase => phrase) }

// The columns that a draft's text or an ornament takes, worked out without the program's help.
pub fn columns_of(text: Str) -> Size {
  Letter.all.sum(
    letter => text.count(letter.written) * (letter.columns - letter.written.char_count())
  ) + text.char_count()
}

// A window one column wide can't show a double-width character.
pub fn drawable(text: Str, columns: Int) -> Text {
  if columns == 1 { text.replace(Letter.wide.written, "") } else { text }
}

// Returns a draft's text in lower case and without accents.
pub fn typed(text: Str) -> Text {
  var result = text.lower_ascii()
  for letter in Letter.all { result = result.replace(letter.written, letter.typed) }
  result
}

fn Draft.add(edit self, part: Part) {
  text = match part {
    :heading(depth, phrase) => {
      @heading_count += 1
      "{"#".repeat(depth + 1)} {@write(phrase, " ")} \{#h{@heading_count - 1}}"
    }
    :body(body) => @write_body(body)
    :note(first, rest) => {
      var inside = @write_body(first)
      for body in rest.first_items(2) { inside.add("\n\n{@write_body(body)}") }
      "> {inside.replace("\n", "\n> ")}"
    }
  }

  @source.add("{text}\n\n")
}

fn Draft.write_body(edit self, body: Body) -> Text {
  match body {
    :paragraph(phrase) => @write(phrase, "\n")
    :bullet(depth, phrase) => "{"  ".repeat(depth)}- {@write(phrase, "\n")}"
    :step(depth, phrase) => {
      number = "{@word_count}."
      text = @write(phrase, "\n")
      @phrases[@phrases.size - 1].insert(0, number)
      "{"   ".repeat(depth)}{number} {text}"
    }
    :example(depth, phrase) => "```\n{@write(phrase, "\n{"   ".repeat(depth)}")}\n```"
    :grid(rows) => @write_table(rows)
    :link(lead, phrase, heading) => {
      before = if lead is some(words) { "{@write(words, "\n")} " } else { "" }
      "{before}[{@write(phrase, "\n")}](#h{heading})"
    }
  }
}

fn Draft.write_table(edit self, rows: [List<Phrase?>]) -> Text {
  var text = ""
  first_cell = @phrases.size
  for row in rows.first_items(4) {
    text.add("|")
    for cell in row.first_items(4) {
      if cell is some(phrase) { text.add(@write(phrase, " ")) }
      text.add(" |")
    }

    text.add("\n")
  }

  @tables.push(@phrases[first_cell..].flat_map(phrase => phrase))
  text
}

fn Draft.write(edit self, phrase: Phrase, line_break: Str) -> Text {
  var words: List<Text> = [@new_word(phrase.first)], text = ""
  for (spelling, ending) in phrase.rest.first_items(8) {
    if ending is :full_stop { words[words.size - 1].push('.') }
    text.add("{words[words.size - 1]}{if ending is :new_line { line_break } else { " " }}")
    words.push(@new_word(spelling))
  }

  text.add(words[words.size - 1])
  @phrases.push(words)
  text
}

fn Draft.new_word(edit self, spelling: Spelling) -> Text {
  @word_count += 1
  "W{@word_count - 1}{spelling.text()};"
}
