// What's saved for one manual, how it changes, and its bytes.
import bytes { Bytes }
import ./bookmarks { Bookmark }
import ./digest { digest }
import ./position { Position }

// `position` is where the last window to close was.
pub data Saved { position: Position? = none, bookmarks: List<Bookmark> = [] }

Saved is Bytes { is_saved = true }

// A window saves its changes and never its own copy of the whole, which may be out of date.
pub type Change =
  | leave(Position)
  | add(Bookmark)
  | carry(Bookmark)  // into a new revision, unless it has been removed meanwhile
  | remove(id: Int)

pub spec fn Saved.has_bookmark(self, id: Int) -> Bool {
  any bookmark in @bookmarks { bookmark.id == id }
}

spec fn adds(changes: [Change], id: Int) -> Bool {
  any change in changes { change is :add(new) and new.id == id }
}

pub fn Saved.apply(edit self, changes: [Change]) {
  // A bookmark goes only when it's removed, and comes only when it's added.
  claim every id: Int {
    if (old self).has_bookmark(id) or adds(changes, id) {
      @has_bookmark(id) or changes.has(:remove(id))
    }
  }

  claim every id: Int {
    if @has_bookmark(id) { (old self).has_bookmark(id) or adds(changes, id) }
  }

  for change in changes {
    match change {
      :leave(position) => @position = position

      // A save that seemed to fail may have worked, and is tried again.
      :add(new) => if not @bookmarks.any(bookmark => bookmark.id == new.id) { @bookmarks.push(new) }
      :carry(new) => if @bookmarks.find_where(bookmark => bookmark.id == new.id) is some(at) {
        @bookmarks[at] = new
      }
      :remove(id) => @bookmarks.retain(bookmark => bookmark.id != id)
    }
  }
}

// A checksum comes first, since damage that still decoded could move a place to another word.
const checksum_size = 8

pub fn Saved.encode(self) -> List<u8> {
  body = bytes.encode(self)
  concat([checksum(body), body])
}

// Returns none if the bytes are damaged.
pub fn decode(contents: [u8]) -> Saved? {
  body = try contents.slice(checksum_size, contents.size)
  if contents.starts_with(checksum(body)) { bytes.try_decode<Saved>(body) } else { none }
}

fn checksum(body: [u8]) -> [u8; checksum_size] { u64.wrap(digest(body)).le_bytes() }
