// Bookmarks, and where they are in one revision of the manual.
import ./anchor { Anchor }
import ./manual { Manual, Span }

// `id` stays the same through revisions, so that windows on different ones can agree. The rest is
// from the last revision that it was found in. `title` is empty before the first heading.
pub data Bookmark { id: Int, anchor: Anchor, place: Size, title: Text, excerpt: Text }

const following_words = 5

pub fn Bookmark.at(manual: Manual, place: Size, id: Int) -> Bookmark {
  word = manual.word_at(place)
  passage = manual.passages.all[manual.passages.index_of(word)]
  excerpt = Span { start: word, end: min(word + 1 + following_words, passage.words.end) }
  first = manual.blocks[manual.section_at(place)]
  Bookmark {
    id,
    anchor: Anchor.of(manual, place),
    place,
    title: if first.shape is :heading(_) { manual.text_of(first.words) } else { "" },
    excerpt: manual.text_of(excerpt),
  }
}

// Returns the bookmark as it is in this revision, or none if its passage has changed.
pub fn Bookmark.carried(self, manual: Manual) -> Bookmark? {
  Bookmark.at(manual, try @anchor.find(manual), @id)
}

// `word` is a part of the manual's text, or none if the bookmark's passage has changed.
pub data Entry { bookmark: Bookmark, word: Span? }

pub fn Bookmark.entry(self, manual: Manual) -> Entry {
  bookmark = @carried(manual) else return Entry { bookmark: self, word: none }
  Entry { word: manual.words[manual.word_at(bookmark.place)].span(), bookmark }
}

// Returns an entry for each bookmarked word, in the manual's order, and then those that changed.
pub fn entries(bookmarks: [Bookmark], manual: Manual) -> List<Entry> {
  var found = bookmarks.map(bookmark => bookmark.entry(manual))
  found.sort_by(entry => (entry.word is none, entry.bookmark.place))
  found.dedup_by(entry => (entry.word, if entry.word is none { entry.bookmark.id } else { 0 }))
  found
}
