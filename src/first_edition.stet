// All of this file is for old saved data, and none of it is needed to read a manual today.
//
// The *first edition* is the program up to commit 9d703aa. It showed the backticks in a reference,
// and put a space where a line ended in a soft hyphen. So it gave those passages another wording,
// and the places that it saved in them would seem to have changed, though the file hasn't. Such a
// place is looked for in the manual as the first edition read it, and is then saved anew.
import ./anchor { Anchor }
import ./bookmarks { Bookmark }
import ./line_breaks { soft_hyphen, splits_visibly }
import ./manual { Manual }
import ./parse { Rules, parse }
import ./position { Position }
import ./saved { Change, Saved }

fn parse_as_first_edition(source: Str) -> Manual {
  parse(source, Rules { joins_lines: splits_visibly, reference_text: with_backticks })
}

fn with_backticks(part: Str) -> Text { part }

// Returns the changes that save the regained places as today's program would have. `manual` was
// read from `source`.
pub fn renewals(saved: Saved, source: [u8], manual: Manual) -> List<Change> {
  // Reading the file a second time takes as long as the first.
  if not has_lost_any(saved, manual) or not may_differ(source) { return [] }
  earlier = parse_as_first_edition(source.utf8_lossy())

  var changes = List<Change>()
  for bookmark in saved.bookmarks {
    place = regained(bookmark.anchor, earlier, manual) else continue
    changes.push(:carry(Bookmark.at(manual, place, bookmark.id)))
  }

  if saved.position is some(position) {
    anchor = renewed(position.anchor, earlier, manual)
    opened = position.opened.map(inside => renewed(inside, earlier, manual))
    if anchor != position.anchor or opened != position.opened {
      changes.push(:leave(Position { ..position, anchor, opened }))
    }
  }

  changes
}

fn has_lost_any(saved: Saved, manual: Manual) -> Bool {
  saved.bookmarks.any(bookmark => bookmark.anchor.find(manual) is none)
    or (saved.position is some(position) and position.has_changed(manual))
}

// Whether there's a soft hyphen, or a backtick between square brackets.
fn may_differ(source: [u8]) -> Bool {
  source.contains("{soft_hyphen}")
    or source.split('[').any(rest => rest.cut(']') is (inside, some(_)) and inside.has('`'))
}

fn renewed(anchor: Anchor, earlier: Manual, manual: Manual) -> Anchor {
  regained(anchor, earlier, manual).map(place => Anchor.of(manual, place)) else anchor
}

// Returns the place of an anchor that's lost only because its passage is read differently now.
fn regained(anchor: Anchor, earlier: Manual, manual: Manual) -> Size? {
  if anchor.find(manual) is not none { return none }
  place = try same_word(try anchor.find(earlier), earlier, manual)

  // One that's read the same is lost for another reason, such as that it now has a twin.
  if Anchor.of(manual, place).passage.wording == anchor.passage.wording { none } else { place }
}

// Returns where the word at a place in `earlier` begins in `manual`, or none if it's gone.
fn same_word(place: Size, earlier: Manual, manual: Manual) -> Size? {
  word = earlier.words[earlier.word_at(place)]

  // A word that was only backticks may not be shown at all now.
  if earlier.text[word.start..word.end].replace("`", "").is_blank() { return none }

  // Both readings have the same blocks, but their words can't be counted off, since some are
  // joined.
  block = earlier.block_at(place)
  before_word = earlier.text[earlier.start_of(earlier.blocks[block])..word.start]
  start = manual.start_of(manual.blocks[block])
  start + (try size_today(before_word, manual.text[start..]))
}

// Returns how many bytes at the start of today's text stand for this earlier one. That has the same
// bytes in the same order, with extra backticks and spaces. Returns none if it differs in any other
// way.
fn size_today(earlier: Str, today: Str) -> Size? {
  var size: Size = 0
  for byte in earlier.bytes {
    if today[size] == byte { size += 1 } else if byte is not '`' | ' ' { return none }
  }

  size
}
