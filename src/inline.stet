// Reads the marks inside a line: *emphasis*, `code`, [[A heading]] and [some text](#name).
import ./emphasis { Part }
import ./manual { Emphasis, MarkKind }
import ./targets { Target }

// `text` is what's shown. A run that has a kind is never blank, so no mark makes its text vanish.
pub data Run { text: Str, size_in_file: Size, kind: MarkKind? = none }

// Cuts the text where its emphasis changes, which is never inside code or a reference.
pub fn parts(text: Str, outer: Emphasis = Emphasis {}) -> List<Part> {
  if not text.has('*') { return [Part { text, emphasis: outer }] }
  var masked = ""
  for run in runs(text) {
    if run.kind is none { masked.add(run.text) } else { masked.add("x".repeat(run.size_in_file)) }
  }

  emphasis.split(text, masked, outer)
}

// A reference can have emphasis of its own.
pub fn Run.parts(self, outer: Emphasis) -> List<Part> {
  if @kind is some(:reference(_)) { return parts(@text, outer) }
  [Part { text: @text, emphasis: outer }]
}

// A reference can have code too. Returns what's shown of one of its parts.
pub fn without_backticks(part: Str) -> Text { runs(part).map(run => run.text).join("") }

const openers = ascii_set("`[")
const brackets = ascii_set("[]")
const name_ends = ascii_set("[() ")

pub fn runs(text: Str) -> List<Run> {
  var found = List<Run>(), plain_start: Size = 0, at: Size = 0
  while text.bytes[at..].find_in(openers) is some(skipped) {
    at += skipped
    rest = text[at..]
    run = code(rest) else heading_reference(rest) else named_reference(rest) else {
      at += 1
      continue
    }

    found.push(plain(text[plain_start..at]))
    at += run.size_in_file
    found.push(run)
    plain_start = at
  }

  found.push(plain(text[plain_start..]))
  found
}

fn plain(text: Str) -> Run { Run { text, size_in_file: text.size } }

// Each of these reads a mark at the start of the text.
fn code(text: Str) -> Run? {
  (inside, some(rest)) = (try text.strip_prefix("`")).cut('`') else return none
  if inside.is_blank() { return none }
  Run { text: inside, size_in_file: text.size - rest.size, kind: :code }
}

fn heading_reference(text: Str) -> Run? {
  (title, rest) = try until_bracket(try text.strip_prefix("[["))
  after = try rest.strip_prefix("]]")
  target = Target { text: parts(title.trim()).map(part => without_backticks(part.text)).join("") }
  Run { text: title, size_in_file: text.size - after.size, kind: :reference(target) }
}

fn named_reference(text: Str) -> Run? {
  (shown, rest) = try until_bracket(try text.strip_prefix("["))
  target = try rest.strip_prefix("](#")
  name_end = try target.bytes.find_in(name_ends)
  after = try target[name_end..].strip_prefix(")")
  fragment = Target { text: target[..name_end], is_fragment: true }
  Run { text: shown, size_in_file: text.size - after.size, kind: :reference(fragment) }
}

// Stopping at either bracket keeps a line full of unclosed ones from being scanned again and again.
fn until_bracket(text: Str) -> (Str, Str)? {
  end = try text.bytes.find_in(brackets)
  if text[..end].is_blank() { none } else { (text[..end], text[end..]) }
}

// Splits a heading such as "Seals {#seals}" into its title and its name.
pub fn split_name(heading: Str) -> (Str, Str?) {
  if heading.cut_last(' ') is (title, some(last))
      and last.strip_prefix("\{#")?.strip_suffix("}") is some(name) {
    return (title, name)
  }

  (heading, none)
}
