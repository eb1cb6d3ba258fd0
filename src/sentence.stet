// Finds where a paragraph's first sentence ends. When in doubt it reads on, since a long opening
// misleads less than half of one.
import unicode
import ./manual { Manual, Span }

// Returns the first sentence of these words, which is all of them if none ends before the last.
pub fn first(manual: Manual, words: Span) -> Span {
  claim result.start == words.start and result.end <= words.end

  for next in words.start + 1..words.end {
    word = manual.words[next - 1]
    text = manual.text[word.start..word.end]
    if not can_end(text) or not can_begin(manual.text[manual.words[next].start..]) { continue }
    is_label = next == words.start + 1 and labels.has(bare(text))
    is_inside_mark = manual.mark_at(word.end) is not none
    if not is_label and not is_inside_mark { return Span { start: words.start, end: next } }
  }

  words
}

// "Warning!" alone would say nothing about what to avoid.
const labels: List<Text> = ["caution", "danger", "important", "note", "tip", "warning"]

const abbreviations: List<Text> = [
  "approx", "cf", "dr", "e.g", "fig", "figs", "i.e", "incl", "max", "min", "mr", "mrs", "ms", "no",
  "ref", "sec", "st", "u.k", "u.s", "vs",
]

fn bare(word: Str) -> Text { word.trim_chars(ascii_set("([*\"'])!?.")).lower_ascii() }

fn can_end(word: Str) -> Bool {
  unquoted = word.trim_chars(ascii_set(")]*\"'")).trim_suffix("”").trim_suffix("’")
  unquoted.ends_with("!")
    or unquoted.ends_with("?")
    or (unquoted.ends_with(".") and not abbreviations.has(bare(word)))
}

fn can_begin(text: Str) -> Bool {
  text.chars.first() is some(char) and not unicode.is_lower(char) and not char.is_digit()
}
