// Where a manual's file may have been wrapped, though no space was meant. An editor can end a line
// after a dash or a slash, or beside a script that has no spaces. Three rules allow for that, and
// they differ on purpose, since each has something else to lose by a wrong guess.
//
//                                 joins_lines   is_wording_joined   search_skips_space_…
//   "anti-" and "seize"           no space      no space            no space
//   "CP-" and "40", "a/" and "b"  a space       no space            no space
//   "-" and "5"                   a space       a space             no space
//   "日" and "本"                 no space      no space            no space
//   "M8" and "ボルト"             a space       no space            no space
//
// Take care: the first two decide a passage's wording, whose digest is saved with each bookmark. If
// either gives another answer, or a helper of theirs does, saved places seem to have changed though
// their file hasn't. first_edition.stet shows what it takes to regain them.
import text_search
import unicode

pub const soft_hyphen = '\u{ad}'

// Whether the parser joins two lines of prose with no space. The result is shown, so this is the
// most cautious of the three: "pre- and post-wash" does need its space.
pub fn joins_lines(before: Str, after: Str) -> Bool {
  before.chars.next_back() == soft_hyphen or splits_visibly(before, after)
}

// The line ends at the hyphen in a word such as "anti-seize", or within a script without spaces.
pub fn splits_visibly(before: Str, after: Str) -> Bool {
  last = before.chars.next_back() else return false
  next = after.chars.first() else return false
  if is_wide_punctuation(last) or is_wide_punctuation(next) { return true }
  if last != '-' { return is_unspaced(last) and is_unspaced(next) }
  before.trim_suffix("-").chars.next_back() is some(letter)
    and unicode.is_letter(letter)
    and unicode.is_letter(next)
    and after.cut(' ').0.trim_chars("*") is not "and" | "or" | "to"
}

// Whether a passage's wording leaves out the space between two words, so that rewrapping the file
// isn't a change. A dash that stands alone keeps it, since "- 5" isn't "-5".
pub fn is_wording_joined(before: Str, after: Str) -> Bool {
  last = before.chars.next_back() else panic("a word has text")
  next = after.chars.first() else panic("a word has text")
  (is_dash_or_slash(last) and before.size > last.utf8_size())
    or is_unspaced(last)
    or is_unspaced(next)
}

// Whether a search leaves out a space beside this character. A match too many does less harm than a
// missed one, so these allow the most. They judge the character as it's folded, so that a text and
// a phrase lose the same spaces.
pub fn search_skips_space_after(char: Char) -> Bool {
  text_search.fold("{char}").chars.last() is some(last)
    and (is_dash_or_slash(last) or is_unspaced(last))
}

pub fn search_skips_space_before(char: Char) -> Bool {
  text_search.fold("{char}").chars.first() is some(first) and is_unspaced(first)
}

fn is_dash_or_slash(char: Char) -> Bool { char is '-' | '/' | '\u{2010}'..='\u{2015}' }

// Such as 。 or （, which bring their own space.
fn is_wide_punctuation(char: Char) -> Bool {
  unicode.char_width(char) == 2
    and unicode.category(char) is :open_punctuation | :close_punctuation | :other_punctuation
}

// Whether a character's script is written without spaces between its words.
fn is_unspaced(char: Char) -> Bool {
  match unicode.script(char) {
    :thai | :lao | :khmer | :myanmar => true
    :hangul => false
    else => unicode.char_width(char) == 2
  }
}
