// Keeps the bookmarks and the place that the former edition saved in passages that it read
// differently. Those would otherwise seem to have changed, though the file hasn't.
import ./anchor { Anchor }
import ./bookmarks { Bookmark }
import ./line_breaks { soft_hyphen }
import ./manual { Manual }
import ./parse { parse }
import ./position { Position }
import ./saved { Change, Saved }

// Returns the changes that save them as this edition would have. `manual` was read from `source`.
pub fn renewals(saved: Saved, source: [u8], manual: Manual) -> List<Change> {
  // Reading the file a second time takes as long as the first.
  if not has_lost_any(saved, manual) or not may_differ(source) { return [] }
  former = parse(source.utf8_lossy(), :former)

  var changes = List<Change>()
  for bookmark in saved.bookmarks {
    place = regained(bookmark.anchor, former, manual) else continue
    changes.push(:carry(Bookmark.at(manual, place, bookmark.id)))
  }

  if saved.position is some(position) {
    anchor = renewed(position.anchor, former, manual)
    opened = position.opened.map(inside => renewed(inside, former, manual))
    if anchor != position.anchor or opened != position.opened {
      changes.push(:leave(Position { ..position, anchor, opened }))
    }
  }

  changes
}

fn has_lost_any(saved: Saved, manual: Manual) -> Bool {
  saved.bookmarks.any(bookmark => bookmark.anchor.find(manual) is none)
    or (saved.position is some(position) and position.has_changed(manual))
}

// Whether there's a soft hyphen, or a backtick between square brackets.
fn may_differ(source: [u8]) -> Bool {
  source.contains("{soft_hyphen}")
    or source.split('[').any(rest => rest.cut(']') is (inside, some(_)) and inside.has('`'))
}

fn renewed(anchor: Anchor, former: Manual, manual: Manual) -> Anchor {
  regained(anchor, former, manual).map(place => Anchor.of(manual, place)) else anchor
}

// Returns the place of an anchor that's lost only because its passage is read differently now.
fn regained(anchor: Anchor, former: Manual, manual: Manual) -> Size? {
  if anchor.find(manual) is not none { return none }
  place = try same_word(try anchor.find(former), former, manual)

  // One that's read the same is lost for another reason, such as that it now has a twin.
  if Anchor.of(manual, place).passage.wording == anchor.passage.wording { none } else { place }
}

// Returns where the word at a former place begins now. The two manuals have the same blocks, but
// the former's have more backticks and spaces.
fn same_word(place: Size, former: Manual, manual: Manual) -> Size? {
  word = former.words[former.word_at(place)]
  if former.text[word.start..word.end].replace("`", "").is_blank() { return none }
  block = former.block_at(place)
  var at = manual.start_of(manual.blocks[block])
  for byte in former.text.bytes[former.start_of(former.blocks[block])..word.start] {
    if manual.text[at] == byte { at += 1 } else if byte is not '`' | ' ' { return none }
  }

  at
}
