// Keeps one window's bookmarks, and saves its position. Each pub method that's given the manual
// reads what other windows have saved if it needs to, and leaves `entries` up to date.
import ./bookmarks { Bookmark, Entry }
import ./first_edition
import ./manual { Manual, Span }
import ./position { Position }
import ./saved { Change }
import ./saved_copy { SavedCopy }
import ./store { Store }

pub type Keeper {
  saved: SavedCopy,
  // The bookmarks, as they are in this window's revision of the manual.
  pub readonly entries: List<Entry> = [],
}

// With no store, bookmarks last only for the run.
pub fn Keeper.new(take store: Store?) -> Keeper { Keeper { saved: SavedCopy.new(store) } }

// `position` is where the manual was last left. `is_readable` is false if what was saved is damaged
// or can't be read.
pub data Loaded { position: Position?, is_readable: Bool }

// Reads what was saved for a manual that has just been read from `source`.
pub fn Keeper.load(edit self, source: [u8], manual: Manual) -> Loaded {
  is_readable = @saved.read()
  renewals = first_edition.renewals(@saved.known, source, manual)
  if not renewals.is_empty() { _ = @saved.change(renewals) }
  loaded = Loaded { position: @saved.known.position, is_readable }
  @carry_into(manual)
  loaded
}

// Goes on with a revision that has just been read. `store` is its file's, and `position` is where
// the user was before it.
pub fn Keeper.reload(edit self, store: Store?, position: Position, manual: Manual) {
  // A link that has been pointed at another file leads to another manual's saved places.
  if store is some(other) and not @saved.is_in(other) {
    @save_position(position)
    @saved = SavedCopy.new(other)
  }

  _ = @saved.read()
  @carry_into(manual)
}

// Saves the bookmarks as they are in this revision, so that the next is compared with it. This is
// only for a file that has just been read, since a window can have an older one than they came
// from.
fn Keeper.carry_into(edit self, manual: Manual) {
  var changes = List<Change>()
  for bookmark in @saved.known.bookmarks {
    carried = bookmark.carried(manual) else continue
    if carried != bookmark { changes.push(:carry(carried)) }
  }

  if not changes.is_empty() { _ = @saved.change(changes) }
  @list_entries(manual)
}

pub fn Keeper.save_position(edit self, position: Position) { _ = @saved.change([:leave(position)]) }

// Takes in what other windows have saved.
pub fn Keeper.refresh(edit self, manual: Manual) {
  _ = @saved.read()
  @list_entries(manual)
}

fn Keeper.list_entries(edit self, manual: Manual) {
  @entries = bookmarks.entries(@saved.known.bookmarks, manual)
}

// The bookmarked words, in order.
pub fn Keeper.words(self) -> List<Span> { @entries.filter_map(entry => entry.word) }

// A change that's `unsaved` still lasts for the run.
pub type Outcome = added | removed | unsaved

// It goes by what this window shows, or else it could undo a change that the user hasn't seen.
pub fn Keeper.toggle(edit self, word: Span, manual: Manual) -> Outcome {
  if @entries.first_where(entry => entry.word == word) is some(entry) {
    return @remove(entry, manual)
  }

  var changes = List<Change>()
  if @read_ids_on(word, manual).is_empty() {
    id = Random.below(Int.max_value())
    changes.push(:add(Bookmark.at(manual, word.start, id)))
  }

  if @save(changes, manual) { :added } else { :unsaved }
}

// Removes the entry's bookmark, and any others that are on its word.
pub fn Keeper.remove(edit self, entry: Entry, manual: Manual) -> Outcome {
  var ids: List<Int> = [entry.bookmark.id]
  if entry.word is some(word) { ids.append(@read_ids_on(word, manual)) }
  if @save(ids.map(id => Change.remove(id)), manual) { :removed } else { :unsaved }
}

// Returns the ids of the bookmarks that are on a word now, whichever windows made them.
fn Keeper.read_ids_on(edit self, word: Span, manual: Manual) -> List<Int> {
  _ = @saved.read()
  @saved.known.bookmarks
    .filter(bookmark => bookmark.entry(manual).word == word)
    .map(bookmark => bookmark.id)
}

fn Keeper.save(edit self, changes: [Change], manual: Manual) -> Bool {
  is_saved = @saved.change(changes)
  @list_entries(manual)
  is_saved
}
