// Finds the section that a cross-reference means.
import text_search
import unicode
import ./manual { Span }

// What a reference names, as it was written. A *fragment* is a target that comes after `(#`, as in
// a URL.
pub data Target { text: Text, is_fragment: Bool = false }

// Each map leads to the sections that have a key, in order. They're tried in this order, so that
// "C" and "C++" can be told apart though they have one slug.
pub type Targets {
  by_exact_name: Map<Text, List<Size>> = Map(),
  by_exact_title: Map<Text, List<Size>> = Map(),
  by_name: Map<Text, List<Size>> = Map(),
  by_title: Map<Text, List<Size>> = Map(),
  by_bare_title: Map<BareTitle, List<Size>> = Map(),
  by_slug: Map<Text, List<Size>> = Map(),
}

pub fn Targets.new() -> Targets { Targets {} }

pub fn Targets.add(edit self, section: Size, title: Str, name: Str?) {
  if name is some(given) {
    @by_exact_name.get_or_insert(exact_key(given), []).push(section)
    @by_name.get_or_insert(folded_key(given), []).push(section)
  }

  @by_exact_title.get_or_insert(exact_key(title), []).push(section)
  @by_title.get_or_insert(folded_key(title), []).push(section)
  bare = BareTitle.of(title)
  @by_bare_title.get_or_insert(bare, []).push(section)
  @by_bare_title.get_or_insert(bare.as_fragment(), []).push(section)
  @by_slug.get_or_insert(bare.slug, []).push(section)
}

// `scopes` is the sections that each heading above the reference takes in, from the innermost.
pub fn Targets.find(self, target: Target, scopes: [Span]) -> Size? {
  // Being near never makes up for being a worse match.
  claim (result is none) == @best_matches(target).is_empty()
  claim if result is some(section) { @best_matches(target).has(section) }

  matches = @best_matches(target)
  if not target.is_fragment {
    for scope in scopes {
      if matches.find_where(section => scope.has(section)) is some(at) { return matches[at] }
    }
  }

  matches.get(0)
}

// Returns the sections that match best, all equally well.
pub fn Targets.best_matches(self, target: Target) -> [Size] {
  from self

  exact = exact_key(target.text)
  if @by_exact_name.get(exact) is some(found) { return found }
  if @by_exact_title.get(exact) is some(found) { return found }
  folded = folded_key(target.text)
  if @by_name.get(folded) is some(found) { return found }
  if @by_title.get(folded) is some(found) { return found }
  bare = BareTitle.of(target.text)
  if bare.slug.is_empty() { return [] }
  if not target.is_fragment { return @by_bare_title.get(bare) else [] }
  if @by_bare_title.get(bare.as_fragment()) is some(found) { return found }

  // Markdown's own fragment for "11.2 Fuses" is #112-fuses, so here alone the numbers may differ.
  are_plain = bare.numbers.all(number => number.trim_prefix("-").chars.all(unicode.is_digit))
  if are_plain { @by_slug.get(bare.slug) else [] } else { [] }
}

// A title without its punctuation, except for what belongs to its numbers.
data BareTitle { slug: Text, numbers: List<Text>, is_fragment: Bool = false }

fn BareTitle.of(title: Str) -> BareTitle {
  BareTitle { slug: slug(title), numbers: numbers(title) + roman_numbers(title) }
}

// A fragment has hyphens for spaces, so it can't tell the number "1-5" from the two in "1 5".
fn BareTitle.as_fragment(self) -> BareTitle {
  BareTitle { slug: @slug, numbers: [@numbers.join("-")], is_fragment: true }
}

// Texts have the same one if they have the same letters, case, accents and punctuation.
fn exact_key(text: Str) -> Text {
  var visible = ""
  for char in text.chars {
    // A joiner is invisible too, but is part of a word's spelling in Persian and Hindi.
    is_joiner = char is '\u{200c}' | '\u{200d}'
    if is_joiner or not unicode.is_default_ignorable(char) { visible.push_char(char) }
  }

  unicode.words(unicode.nfc(visible)).join(" ")
}

fn folded_key(text: Str) -> Text { unicode.words(text_search.fold(text)).join(" ") }

// "What's inside?" becomes "whats-inside", as it does in a link to a Markdown heading.
fn slug(text: Str) -> Text {
  var kept = ""
  for char in text_search.fold(text).chars {
    if unicode.is_letter(char) or unicode.is_digit(char) {
      kept.push_char(char)
    } else if char is ' ' | '-' {
      kept.push(' ')
    }
  }

  kept.words().list().join("-")
}

// Returns each number with its sign, and with the punctuation between its digits.
fn numbers(text: Str) -> List<Text> {
  var found = List<Text>(), last = ' ', punctuation = ""
  for char in text_search.fold(text).chars {
    if is_numeral(char) and is_numeral(last) {
      found[found.size - 1].add("{punctuation}{char}")
    } else if is_numeral(char) {
      found.push("{sign(last, punctuation)}{char}")
    } else if not unicode.is_letter(char) and not char.is_space() {
      punctuation.push_char(char)
      continue
    }

    last = char
    punctuation.clear()
  }

  found
}

// Returns each word such as "I.II", whose numerals would run together without their punctuation.
// A slug keeps them apart at a hyphen.
fn roman_numbers(text: Str) -> List<Text> {
  var found = List<Text>()
  for word in text_search.fold(text).replace("-", " ").words() {
    parts = unicode.split_where(word, unicode.is_punctuation_or_symbol)
      .filter(part => not part.is_empty())
    if parts.count(part => part.chars.all(char => char is 'i' | 'v' | 'x')) > 1 {
      found.push(unicode.trim_where(word, unicode.is_punctuation_or_symbol))
    }
  }

  found
}

// A digit, or the like of ½ and ②.
fn is_numeral(char: Char) -> Bool {
  unicode.category(char) is :decimal_number | :letter_number | :other_number
}

// Returns as much of the punctuation between `last` and a number as changes its value. That's all
// of it in "-5" and ".5", and none in "CP-40" and "Fig.5".
fn sign(last: Char, punctuation: Str) -> Str {
  (before, found) = unicode.split_suffix_where(punctuation, char => char is '-' | '±' | '.' | ',')
  if before.is_empty() and unicode.is_letter(last) { "" } else { found }
}
