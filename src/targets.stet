// Finds the section that a cross-reference means.
import text_search
import unicode

// Each map leads to a section. They're tried in this order, so that "C" and "C++" can be told apart
// though they have one slug. If two headings have the same key, the first keeps it.
pub type Targets {
  by_name: Map<Text, Size> = Map(),
  by_title: Map<Text, Size> = Map(),
  by_slug: Map<Text, Size> = Map(),
}

pub fn Targets.new() -> Targets { Targets {} }

pub fn Targets.add(edit self, section: Size, title: Str, name: Str?) {
  if name is some(given) { _ = @by_name.get_or_insert(key(given), section) }
  _ = @by_title.get_or_insert(key(title), section)
  _ = @by_slug.get_or_insert(slug(title), section)
}

pub fn Targets.find(self, target: Str) -> Size? {
  exact = @by_name.get(key(target)) else @by_title.get(key(target))
  if exact is some(section) { return section }
  if slug(target).is_empty() { none } else { @by_slug.get(slug(target)) }
}

fn key(text: Str) -> Text { unicode.words(text_search.fold(text)).join(" ") }

// "What's inside?" becomes "whats-inside", as it does in a link to a Markdown heading.
fn slug(text: Str) -> Text {
  var kept = ""
  for char in text_search.fold(text).chars {
    if unicode.is_letter(char) or unicode.is_digit(char) {
      kept.push_char(char)
    } else if char is ' ' | '-' {
      kept.push(' ')
    }
  }

  kept.words().list().join("-")
}
