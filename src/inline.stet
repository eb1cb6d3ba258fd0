// Reads the marks inside a line: `code`, [[A heading]] and [some text](#name).
import ./manual { MarkKind }
import ./targets { Target }

// `text` is what's shown. A run that has a kind is never blank, so no mark makes its text vanish.
pub data Run { text: Str, kind: MarkKind? = none }

const openers = ascii_set("`[")
const brackets = ascii_set("[]")
const name_ends = ascii_set("[() ")

pub fn runs(text: Str) -> List<Run> {
  var found = List<Run>(), plain_start: Size = 0, at: Size = 0
  while text.bytes[at..].find_in(openers) is some(skipped) {
    at += skipped
    rest = text[at..]
    (run, size) = code(rest) else heading_reference(rest) else named_reference(rest) else {
      at += 1
      continue
    }

    found.push(Run { text: text[plain_start..at] })
    found.push(run)
    at += size
    plain_start = at
  }

  found.push(Run { text: text[plain_start..] })
  found
}

// Each of these reads a mark at the start of the text, and returns it with its size in the file.
fn code(text: Str) -> (Run, Size)? {
  (inside, some(rest)) = (try text.strip_prefix("`")).cut('`') else return none
  if inside.is_blank() { return none }
  (Run { text: inside, kind: :code }, text.size - rest.size)
}

fn heading_reference(text: Str) -> (Run, Size)? {
  (title, rest) = try until_bracket(try text.strip_prefix("[["))
  after = try rest.strip_prefix("]]")
  (Run { text: title, kind: :reference(Target { text: title.trim() }) }, text.size - after.size)
}

fn named_reference(text: Str) -> (Run, Size)? {
  (shown, rest) = try until_bracket(try text.strip_prefix("["))
  target = try rest.strip_prefix("](#")
  name_end = try target.bytes.find_in(name_ends)
  after = try target[name_end..].strip_prefix(")")
  anchor = Target { text: target[..name_end], is_anchor: true }
  (Run { text: shown, kind: :reference(anchor) }, text.size - after.size)
}

// Stopping at either bracket keeps a line full of unclosed ones from being scanned again and again.
fn until_bracket(text: Str) -> (Str, Str)? {
  end = try text.bytes.find_in(brackets)
  if text[..end].is_blank() { none } else { (text[..end], text[end..]) }
}

// Splits a heading such as "Seals {#seals}" into its title and its name.
pub fn split_name(heading: Str) -> (Str, Str?) {
  if heading.cut_last(' ') is (title, some(last))
      and last.strip_prefix("\{#")?.strip_suffix("}") is some(name) {
    return (title, name)
  }

  (heading, none)
}
