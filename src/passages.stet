// Divides a manual into passages, and recognizes them in another revision of it. A *passage* is a
// heading, a paragraph, an item, a table's row or a line of an example.
import ./digest { Digest, digest }
import ./manual { Block, Level, Manual, Span }
import ./parse { is_unspaced }

// `words` is a span of the manual's words. Passages are *alike* if they have the same `wording`,
// which leaves out marks, wrapping and a step's number. `chain` stands for the titles above.
pub data Passage { words: Span, has_number: Bool, wording: Digest, chain: Digest }

// All that's needed to look for a passage in another revision.
pub data Identity {
  wording: Digest,
  chain: Digest,
  is_unique: Bool,  // in the whole manual
  count: Size,      // of those like it under its chain of titles
  rank: Size,       // how many of those come before it
}

// The two maps have indexes in `all`, in order.
pub type Passages {
  pub readonly all: List<Passage> = [],
  by_wording: Map<Digest, List<Size>> = Map(),
  by_wording_and_chain: Map<(Digest, Digest), List<Size>> = Map(),
}

pub fn Passages.new() -> Passages { Passages {} }

pub fn Passages.of(manual: Manual) -> Passages {
  var all = List<Passage>(), headings = List<(Level, Digest)>()
  for block in manual.blocks {
    has_number = block.shape is :item(_, :number)
    for words in passage_spans(block) {
      text = Span { ..words, start: words.start + if has_number { 1 } else { 0 } }
      wording = digest(wording_of(manual, text, is_example: block.shape is :example(_)))
      if block.shape is :heading(level) {
        headings.retain(((outer, _)) => outer < level)
        headings.push((level, digest(wording.le_bytes(), before: chain_of(headings))))
      }

      all.push(Passage { words, has_number, wording, chain: chain_of(headings) })
    }
  }

  indexes: List<Size> = List.filled_by(all.size, index => index)
  by_wording = indexes.group_by(index => all[index].wording)
  by_wording_and_chain = indexes.group_by(index => (all[index].wording, all[index].chain))
  Passages { all, by_wording, by_wording_and_chain }
}

// Each heading has the chain that ends with it.
fn chain_of(headings: [(Level, Digest)]) -> Digest { headings.last()?.1 else 0 }

fn passage_spans(block: Block) -> List<Span> {
  spans: List<Span> = match block.shape {
    :heading(_) | :paragraph(_) | :item(..) => return [block.words]
    :example(lines) => lines
    :tabular(contents) => contents.rows.map(row => Span { ..row[0], end: row[row.size - 1].end })
  }

  spans.filter(words => words.size() > 0)
}

fn wording_of(manual: Manual, words: Span, is_example: Bool) -> Text {
  var wording = "", previous: Str? = none
  for word in manual.words_in(words) {
    text = manual.text[word.start..word.end]
    if previous is some(before) and (is_example or not may_be_wrapped(before, text)) {
      wording.push(' ')
    }

    wording.add(text)
    previous = text
  }

  wording
}

// Whether a space between these words may come and go with the file's wrapping, as in "CP- 40".
fn may_be_wrapped(before: Str, after: Str) -> Bool {
  last = before.last_bytes(4).chars.last() else panic("a word has text")
  next = after.chars.first() else panic("a word has text")
  (last is '-' | '/' | '\u{2010}'..='\u{2015}' and before.size > last.utf8_size())
    or is_unspaced(last)
    or is_unspaced(next)
}

pub fn Passages.identify(self, index: Size) -> Identity {
  Passage { wording, chain, .. } = @all[index]
  alike = @by_wording.get(wording) else panic("it's like itself")
  peers = @by_wording_and_chain.get((wording, chain)) else panic("it's like itself")
  rank = peers.partition_point(peer => peer < index)
  Identity { wording, chain, is_unique: alike.size == 1, count: peers.size, rank }
}

// Returns the index of a passage from any revision, or none if it has changed.
pub fn Passages.find(self, wanted: Identity) -> Size? {
  alike = try @by_wording.get(wanted.wording)
  if wanted.is_unique and alike.size == 1 { return alike[0] }
  peers = try @by_wording_and_chain.get((wanted.wording, wanted.chain))
  if peers.size == wanted.count { peers.get(wanted.rank) } else { none }
}
