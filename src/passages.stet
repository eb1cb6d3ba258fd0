// Divides a manual into passages, and recognizes them in another revision of it. A *passage* is a
// heading, a paragraph, an item, a table's row or a line of an example.
import ./digest { Digest, digest }
import ./line_breaks { is_wording_joined }
import ./manual { Block, Level, Manual, Span }

// `words` is a span of the manual's words. Passages are *alike* if they have the same `wording`,
// which leaves out marks, wrapping and a step's number. `chain` stands for the titles above.
pub data Passage { words: Span, has_number: Bool, wording: Digest, chain: Digest }

// All that's needed to look for a passage in another revision.
pub data Identity {
  wording: Digest,
  chain: Digest,
  is_unique: Bool,  // in the whole manual
  count: Size,      // of those like it under its chain of titles
  rank: Size,       // how many of those come before it
}

// `index` is that of a passage with this wording and chain.
data SortKey { wording: Digest, chain: Digest, index: Size }

pub type Passages {
  pub readonly all: List<Passage> = [],
  // Where each of the manual's words ends in its passage's wording. A step's number ends at 0.
  pub readonly word_ends: List<Size> = [],
  // A key for each passage, sorted by its fields. A map would take twice the memory.
  keys: List<SortKey> = [],
}
  claim every key in @keys {
    key.index < @all.size and key == key_for(@all[key.index], key.index)
  }
  claim every index, passage in @all { @keys.has(key_for(passage, index)) }
  claim every j in 0..@keys.size {
    every i in 0..j { @keys[i].is_before(@keys[j]) }
  }

fn key_for(passage: Passage, index: Size) -> SortKey {
  SortKey { wording: passage.wording, chain: passage.chain, index }
}

spec fn SortKey.is_before(self, other: SortKey) -> Bool {
  @wording < other.wording
    or (@wording == other.wording
      and (@chain < other.chain or (@chain == other.chain and @index < other.index)))
}

pub fn Passages.new() -> Passages { Passages {} }

pub fn Passages.of(manual: Manual) -> Passages {
  var all = List<Passage>(), word_ends = List<Size>(), headings = List<(Level, Digest)>()
  for block in manual.blocks {
    has_number = block.nesting.has_number()
    for words in passage_spans(block) {
      text = block.nesting.after_number(words)
      if has_number { word_ends.push(0) }
      wording = digest(wording_of(manual, text, block.shape is :example(_), edit word_ends))
      if block.shape is :heading(level) {
        headings.retain(((outer, _)) => outer < level)
        headings.push((level, digest(u64.wrap(wording).le_bytes(), before: chain_of(headings))))
      }

      all.push(Passage { words, has_number, wording, chain: chain_of(headings) })
    }
  }

  Passages.indexed(all, word_ends)
}

fn Passages.indexed(take all: List<Passage>, take word_ends: List<Size>) -> Passages {
  var keys = List.filled_by(all.size, index => key_for(all[index], index))
  keys.sort_by_int(key => key.chain)
  keys.sort_by_int(key => key.wording)
  Passages { all, word_ends, keys }
}

// Each heading has the chain that ends with it.
fn chain_of(headings: [(Level, Digest)]) -> Digest { headings.last()?.1 else 0 }

fn passage_spans(block: Block) -> List<Span> {
  spans: List<Span> = match block.shape {
    :heading(_) | :prose => return [block.words]
    :example(lines) => lines
    :tabular(contents) => contents.rows.map(row => Span { ..row[0], end: row[row.size - 1].end })
  }

  spans.filter(words => words.size() > 0)
}

// Joins the words, and adds where each ends to `ends`. The result's digest is saved, so a change
// here would lose users their bookmarks.
fn wording_of(manual: Manual, words: Span, is_example: Bool, edit ends: List<Size>) -> Text {
  var wording = "", previous: Str? = none
  for word in manual.words_in(words) {
    text = manual.text[word.start..word.end]
    if previous is some(before) and (is_example or not is_wording_joined(before, text)) {
      wording.push(' ')
    }

    wording.add(text)
    ends.push(wording.size)
    previous = text
  }

  wording
}

// Returns the index of the passage that has the word at this index.
pub fn Passages.index_of(self, word: Size) -> Size {
  @all.partition_point(passage => passage.words.start <= word) - 1
}

fn Passages.alike(self, wording: Digest) -> [SortKey] {
  later = @keys[@keys.partition_point(key => key.wording < wording)..]
  later[..later.partition_point(key => key.wording <= wording)]
}

// Of passages that are alike, returns those under this chain of titles.
fn under(alike: [SortKey], chain: Digest) -> [SortKey] {
  later = alike[alike.partition_point(key => key.chain < chain)..]
  later[..later.partition_point(key => key.chain <= chain)]
}

spec fn Passages.is_unique(self, index: Size) -> Bool {
  index < @all.size
    and every other, passage in @all { other == index or passage.wording != @all[index].wording }
}

// In a manual that hasn't been revised, every passage is found, and is never taken for its twin.
pub proof fn finds_itself(passages: Passages, index: Size) {
  require index < passages.all.size
  claim passages.find(passages.identify(index)) == index
}

pub fn Passages.identify(self, index: Size) -> Identity {
  claim result.wording == @all[index].wording and result.chain == @all[index].chain
  claim result.is_unique == @is_unique(index)

  Passage { wording, chain, .. } = @all[index]
  alike = @alike(wording)
  peers = under(alike, chain)
  rank = peers.partition_point(peer => peer.index < index)
  Identity { wording, chain, is_unique: alike.size == 1, count: peers.size, rank }
}

// Returns the index of a passage from any revision, or none if it has changed.
pub fn Passages.find(self, wanted: Identity) -> Size? {
  // What's found has the same words. It's under other titles only if nothing was or is like it.
  claim if result is some(index) {
    index < @all.size
      and @all[index].wording == wanted.wording
      and (@all[index].chain == wanted.chain or (wanted.is_unique and @is_unique(index)))
  }

  // One that had and has no other like it is found, wherever it is.
  claim every index, passage in @all {
    if wanted.is_unique and passage.wording == wanted.wording and @is_unique(index) {
      result == index
    }
  }

  alike = @alike(wanted.wording)
  if wanted.is_unique and alike.size == 1 { return alike[0].index }
  peers = under(alike, wanted.chain)
  if peers.size == wanted.count { peers.get(wanted.rank)?.index } else { none }
}
