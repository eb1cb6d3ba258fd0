import ./parse { parse }
import ./sources { jumble, numbered_words }
import ./window { Window }

// Going to a match, and showing it

test "n and N visit every match, and go round at the ends" {
  var window = Window.new("oil1 x oil2 x oil3", 30, 5)
  for (keys, word) in [
    ("ll/oil\r", "oil2"),
    ("n", "oil3"),
    ("n", "oil1"),
    ("N", "oil3"),
    ("N", "oil2"),
  ] {
    window.press(keys)
    expect window.word() == word
  }
}

test "the last of thousands of matches can be reached" {
  var window = Window.new(numbered_words(5000), 30, 5)
  window.press("/w\rN")
  expect window.word() == "w5000" and window.status().starts_with("Match 5000 of 5000")
}

test "a search that fails or is canceled leaves the place alone" {
  var window = Window.new("one two\n\nthree", 30, 5)
  window.press("l/two three\r")
  expect window.word() == "two" and window.status().starts_with("Not found: two three")
  window.press("/quit")
  expect window.status() == "/quit"
  window.press("\x1b")
  window.press("/\r/\u{301}\rn")
  expect window.word() == "two" and window.status().starts_with("No matches")
}

test "Escape takes the highlights away" {
  var window = Window.new("one two", 30, 5)
  window.press("/two\r\x1b")
  expect window.underlined() == "" and window.word() == "two"
}

test "a match in a collapsed section opens just that section" {
  var window = Window.new("# A\nOne. Red wire.\n# B\nTwo. Red wire.\n# C\nThree.", 20, 10)
  window.press("--/red wire\r")
  expect window.text() == "▾ A\n\nOne. Red wire.\n\n▸ B\n▸ C" and window.word() == "Red"
  window.press("n")
  expect window.text() == "▸ A\n▾ B\n\nTwo. Red wire.\n\n▸ C"
}

test "a match that runs past an opening sentence opens its section" {
  var window = Window.new("Stop it. Then wait.", 30, 10)
  window.press("-/stop\r")
  expect window.text() == "Stop it. …"
  window.press("/it. then\r")
  expect window.underlined() == "it. Then"
}

test "the screen scrolls to show all of a match, and only if it has to" {
  var window = Window.new(numbered_words(50), 3, 7)
  window.press("/w5 w6\r")
  expect window.text().starts_with("w1\n")
  window.press("/w20 w21 w22 w23 w24 w25\r")
  expect window.underlined() == "w20|w21|w22|w23|w24|w25"
}

test "all of a match is shown when it goes on in the next cell, higher up" {
  var window = Window.new("| a b c d e f | g |\n\n{numbered_words(9)}", 3, 8)
  window.press("G/f g\r")
  expect window.underlined() == "g|f"
}

test "all of a match is shown when its middle is lower than its ends" {
  var window = Window.new("{numbered_words(9)}\n\n| a | b c d e f g | h |", 5, 8)
  window.press("/a b c d e f g h\r")
  expect window.matched() == "abhcdefg"
}

test "all of a match's first word comes before the rest of the match" {
  var window = Window.new("aaaabbbc dd", 4, 3)
  window.press("/c dd\r")
  expect window.text() == "aaaa\nbbbc"
}

// Case, accents, spaces and invisible characters

test "a phrase is found across lines, whatever its case, accents and spacing" {
  var window = Window.new("First close the\nInlet válve now.", 16, 5)
  window.press("/the  inlet VALVE \r")
  expect window.word() == "the" and window.underlined() == "the|Inlet válve"
  expect window.status().starts_with("Match 1 of 1")
}

test "a phrase is found in a wrapped cell, an example, a broken word or a list's number" {
  for (source, phrase, shown) in [
    ("| a | b |\n| fan housing bolt | x |", "housing bolt", "housing|bolt"),
    ("```\nset   x\n  go\n```", "x go", "x|go"),
    ("electromechanical", "mechanical", "mechan|ical"),
    ("2. Stop it", "2. stop", "2.Stop"),
    ("to 10\u{a0}Nm", "10 nm", "10 Nm"),
    ("use anti-\nseize", "anti-seize", "anti-seize"),
    ("pre-\nand post", "pre- and", "pre- and"),
    ("日本\n語", "本語", "本語"),
  ] {
    var window = Window.new(source, 13, 10)
    window.press("/{phrase}\r")
    expect window.underlined() == shown
  }
}

test "a no-break space or an invisible character doesn't hide a phrase" {
  between = each("\u{a0} ", "\u{a0}\u{a0}", " \u{a0} ", " \u{301} ", "\u{200b} ", " \u{200e}")
  var window = Window.new("Now\u{a0} stop.{between}Then wait.", 40, 5)
  window.press("/stop. then wait\r")
  expect window.word().starts_with("stop.") and window.status().starts_with("Match 1 of 1")
  expect window.matched().starts_with("stop.") and window.matched().ends_with("wait")
}

test "a soft hyphen, a variation selector or an Arabic letter mark doesn't hide a phrase" {
  (source, phrase) = each(
    ("main\u{ad}tenance", "maintenance"),
    ("⚠\u{fe0f} Hot", "⚠ hot"),
    ("to \u{61c}10", "to 10"),
  )

  expect find(parse(source), phrase) == [Span { start: 0, end: source.size }]
}

test "a phrase is found beside full-width letters and punctuation" {
  (source, phrase) = each(("Ｍ８ bolt", "m8 bolt"), ("ボルト（\nM8\n）", "ボルト（M8）"))
  expect find(parse(source), phrase).size == 1
}

test "each ASCII character finds itself" {
  for code in 0x21..0x7f {
    phrase = "a{Char(u8(code))}"
    expect (phrase, find(parse(phrase), phrase).size) == (phrase, 1)
  }
}

// Folding can change what kind of character it is, as from a full-width letter to a plain one.
test "a phrase is found as it's written, whatever character it has" {
  for code in 0xa1..0x10000 {
    char = Char.of(u32(code)) else continue
    phrase = "a {char} b{char} {char}c- {char}{char} {char}-{char} 日"
    expect (char, find(parse(phrase), phrase).size) == (char, 1)
  }
}

const folding: List<Text> = ["s", "S", "ß", "e", "æ", "a", "f", "i", "ﬃ", "é", "e\u{301}"]

test "a match can begin or end inside a letter such as ß, as the library's can" (
  picks: List<u8>,
  part: (u8, u8),
) {
  text = jumble(folding, picks)
  letters = text_search.fold(text)
  phrase = letters[part.0 % (letters.size + 1)..].first_bytes(1 + part.1 % 4)
  first = text_search.find_all(text, phrase).first()
  expect find(parse(text), phrase).first().map(found => (found.start, found.end))
    == first.map(found => (found.start, found.end))
}

// There are few letters, so that a phrase is often there, and often overlaps itself.
const scraps: List<Text> = [
  "a",
  "a",
  "A",
  "á",
  "b",
  "B",
  "日",
  "\u{301}",
  "\u{200b}",
  " ",
  " ",
  "\u{a0}",
  "\n",
  "\n\n",
  "`",
]

// Returns a jumble without its case, its accents, what's invisible, the spaces beside Japanese, and
// all but one of each other run of spaces.
fn simplified(text: Str) -> Text {
  var result = text.lower_ascii().replace("á", "a").replace("\u{a0}", " ")
  result = result.replace("\u{301}", "").replace("\u{200b}", "")
  while result.contains("  ") { result = result.replace("  ", " ") }
  result.replace(" 日", "日").replace("日 ", "日")
}

fn ends_in_letter(text: Str) -> Bool {
  not text.ends_with("\u{200b}")
    and not text.replace("\u{301}", "").replace("\u{200b}", "").ends_with(" ")
}

// Tries every part of the text, from the left. A match takes in the accents on its last letter.
fn plain_search(text: Str, phrase: Str) -> List<Span> {
  wanted: Text = simplified(phrase).trim()
  var found = List<Span>(), offsets: List<Size> = [0]
  for char in text.chars { offsets.push(offsets[offsets.size - 1] + char.utf8_size()) }
  for index, start in offsets[..offsets.size - 1] {
    is_free = start >= (found.last()?.end else 0)
    if not is_free or simplified(text[start..offsets[index + 1]]).is_blank() { continue }
    end = offsets[index + 1..].last_where(
      end => simplified(text[start..end]) == wanted and ends_in_letter(text[start..end])
    )
    if end is some(last) { found.push(Span { start, end: last }) }
  }

  found
}

test "the matches are those of a plain search" (picks: List<u8>, typed: List<u8>) {
  manual = parse(jumble(scraps, picks.first_items(60)))
  phrase = jumble(scraps, typed.first_items(4)).replace("\n", " ")
  expect find(manual, phrase) == plain_search(manual.text, phrase)
}

test "any part of a block is found, as a plain search finds it" (picks: List<u8>, part: (u8, u8)) {
  manual = parse(jumble(scraps, picks.first_items(60)))
  chars = manual.text.char_list()
  taken = chars[part.0 % (chars.size + 1)..].first_items(1 + part.1 % 8)
  phrase: Text = taken.map(char => "{char}").join("").cut('\n').0
  expect find(manual, phrase) == plain_search(manual.text, phrase)
  expect find(manual, phrase).is_empty() == simplified(phrase).is_blank()
}

// Where the file was wrapped

test "a phrase is found where the file was wrapped without a space, or seems to have been" {
  (source, phrase) = each(
    ("Fit the CP-\n40 seal", "CP-40"),
    ("a how-\nto guide", "how-to"),
    ("the V-\nterminal", "V- terminal"),
    ("10–\n20 bar", "10–20"),
    ("inlet/\noutlet", "inlet/outlet"),
    ("ボルトを\nM8で", "ボルトをM8"),
    ("ปิด\nวาล์ว", "ปิดวาล์ว"),
  )

  var window = Window.new(source, 30, 5)
  window.press("/{phrase}\r")
  expect window.matched().replace(" ", "") == phrase.replace(" ", "")
}

test "a word is found, and shown whole, where the file's line ends at its soft hyphen" {
  (first, later) = each(("", ""), ("1. ", "   "), ("> ", "> "))
  var window = Window.new("{first}Do the main\u{ad}\n{later}tenance every week.", 40, 5)
  expect window.text() == Window.new("{first}Do the main\u{ad}tenance every week.", 40, 5).text()
  window.press("/{each("maintenance", "main-tenance")}\r")
  expect window.status().starts_with("Match 1 of 1")
  expect find(parse("Do the main\u{ad}\n\ntenance every week."), "maintenance").is_empty()
}

// An editor may end a line at a space, after a dash or a slash, or beside a script without spaces.
table Token | written: Str | wraps_before: Bool | wraps_after: Bool {
  letter    | "a"          | false              | false
  accented  | "e\u{301}"   | false              | false
  small     | "to"         | false              | false
  number    | "40"         | false              | false
  hyphen    | "b-"         | false              | true
  dash      | "4–"         | false              | true
  slash     | "/"          | false              | true
  japanese  | "日"         | true               | true
  thai      | "ปิ"          | true               | true
}

data Written { token: Token, is_spaced: Bool, is_wrapped: Bool, is_code: Bool }

test "a phrase is found wherever the file's lines end" (items: List<Written>, part: (u8, u8)) {
  var source = "z", phrases = List<Text>(), previous = Token.letter
  for item in items {
    space = if item.is_spaced { " " } else { "" }
    can_wrap = item.is_spaced or previous.wraps_after or item.token.wraps_before
    tick = if item.is_code { "`" } else { "" }
    source.add(if item.is_wrapped and can_wrap { "\n" } else { space })
    source.add("{tick}{item.token.written}{tick}")
    phrases.push("{space}{item.token.written}")
    previous = item.token
  }

  if phrases.is_empty() { return }
  phrase = phrases[part.0 % phrases.size..].first_items(1 + part.1 % 8).join("")
  expect not find(parse(source), phrase).is_empty()
}

// Hyphens

test "a hyphen between two letters is ignored, and any other in a phrase is matched" {
  (phrase, marked) = each(
    ("maintenance", "main-tenance"),
    ("main-tenance", "main-tenance"),
    ("antiseize", "anti-seize"),
    ("anti-seize", "anti-seize"),
    ("anti-", "anti-"),
    ("-seize", "-seize"),
    ("-v", "-v"),
    ("-5", "-5"),
  )

  source = "Regular main-\ntenance needs anti-seize on a valve. Use -v at -5 C for 5 min."
  var window = Window.new(source, 80, 5)
  window.press("/{phrase}\r")
  expect window.status().starts_with("Match 1 of 1") and window.matched() == marked
}

test "a hyphen is ignored in any script, but a dash or a hyphen before a space isn't" {
  (source, phrase, count) = each(
    ("operat-\nor", "operator", 1),
    ("main-\n**tenance**", "maintenance", 1),
    ("anti\u{2011}seize anti\u{2010}seize", "antiseize", 2),
    ("antiseize", "anti\u{2011}seize", 1),
    ("pre\u{301}-e\u{301}tabli", "PREETABLI", 1),
    ("पानी-पंप", "पानीपंप", 1),
    ("main-tenance-free", "mainte-nance-", 1),
    ("stop—then stop–then", "stopthen", 0),
    ("stopthen", "stop—then", 0),
    ("stop—then", "stop-then", 1),
    ("preand", "pre- and", 0),
    ("main-\n\ntenance", "maintenance", 0),
  )

  expect find(parse(source), phrase).size == count
}

// Whether the byte here is a hyphen between two letters.
fn joins_letters(text: Str, at: Size) -> Bool {
  text[at] == '-' and [at - 1, at + 1].all(side => text.get(side) is some('a' | 'b'))
}

// Whether these parts are the same, for some choice of the hyphens between letters to leave out.
fn can_be_same(text: Str, part: Span, phrase: Str, at: Size) -> Bool {
  if part.size() == 0 or at == phrase.size { return part.size() == 0 and at == phrase.size }
  rest = Span { ..part, start: part.start + 1 }
  (text[part.start] == phrase[at] and can_be_same(text, rest, phrase, at + 1))
    or (joins_letters(phrase, at) and can_be_same(text, part, phrase, at + 1))
    or (at > 0 and joins_letters(text, part.start) and can_be_same(text, rest, phrase, at))
}

// Every text of up to this many bytes.
fn hyphenated(size: Size) -> List<Text> {
  if size == 0 { return [""] }
  [""] + hyphenated(size - 1).flat_map(text => ["a", "b", "-", "5"].map(last => text + last))
}

test "every short phrase has just the matches that its hyphens allow, in every short text" {
  set_time_limit(120s)
  texts = hyphenated(5).join(";")
  manual = parse(texts)
  for phrase in hyphenated(3)[1..] {
    var expected = List<Span>()
    for start in 0..texts.size {
      if texts[start] != phrase[0] or start < (expected.last()?.end else 0) { continue }
      for end in start + 1..=min(start + 5, texts.size) {
        part = Span { start, end }
        if can_be_same(texts, part, phrase, 0) { expected.push(part) }
      }
    }

    expect (phrase, find(manual, phrase) == expected) == (phrase, true)
  }
}
