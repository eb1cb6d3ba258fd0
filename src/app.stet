// The state of the interface around the reader, and what it tells the user.
import file_details
import ./bookmarks { Bookmark, Entry }
import ./first_edition
import ./manual { Direction, Manual, Span }
import ./parse { parse }
import ./position { Spot }
import ./reader { Reader }
import ./saved { Change }
import ./saved_copy { SavedCopy }
import ./store { Store }

const help: [u8] = embed "help.md"

const changed_notice = "That passage has changed"
pub const no_bookmarks = "No bookmarks"

// What the window shows above its status line.
pub type Mode =
  | reading
  | help(own: Reader)     // The help is a manual too. The user's own waits here meanwhile.
  | list(selected: Size)  // of bookmarks

pub data App {
  file: Path,
  reader: Reader,
  places: SavedCopy = SavedCopy.new(none),
  // The bookmarks, as they are in the user's own manual.
  entries: List<Entry> = [],
  mode: Mode = :reading,
  // What has been typed after the slash, while a search of the manual or the help is being entered.
  query: Text? = none,
  // Shown on the status line until the next key.
  notice: Text = "",
}

// Opens the manual that was read from `source`, which is this file's contents, where it was last
// left.
pub fn App.open(file: Path, source: [u8], take manual: Manual) -> App {
  require manual.words.size > 0
  proved require manual.is_sound()

  var places = SavedCopy.new(Store.of(file)), spot = Spot {}, notice = "Press ? for help"
  if not places.read() { notice = "Can't read saved places" }
  renewals = first_edition.renewals(places.known, source, manual)
  if not renewals.is_empty() { _ = places.change(renewals) }
  if places.known.position is some(position) {
    spot = position.spot_in(manual)
    if position.has_changed(manual) { notice = changed_notice }
  }

  // The view gives it the window's real size.
  var app = App { file, reader: Reader.new(manual, 80, 24, spot), places, notice }
  app.carry_bookmarks()
  app
}

// Saves the position in the user's own manual, and never that in the help.
pub fn App.save_position(edit self) {
  position = if @mode is :help(own) { own.position() } else { @reader.position() }
  _ = @places.change([:leave(position)])
}

pub fn App.toggle_help(edit self) {
  if @mode is :help(own) {
    @reader = own
    @mode = :reading
  } else {
    help_reader = Reader.new(parse(help.utf8_lossy()), @reader.width, @reader.height)
    @mode = :help(replace(edit @reader, help_reader))
  }
}

pub fn App.submit_search(edit self) {
  phrase = @query.take() else return
  if phrase.is_blank() { return }
  found = @reader.search(phrase)
  @notice = if found is some(index) { @match_notice(index) } else { "Not found: {phrase}" }
}

pub fn App.next_match(edit self, direction: Direction) {
  found = @reader.next_match(direction)
  @notice = if found is some(index) { @match_notice(index) } else { "No matches. / searches" }
}

fn App.match_notice(self, index: Size) -> Text { "Match {index + 1} of {@reader.matches.size}" }

pub fn App.next_reference(edit self, direction: Direction) {
  if not @reader.next_reference(direction) { @notice = "No references at this zoom" }
}

// Follows the reference at the cursor. If there's none, it opens or closes the section.
pub fn App.activate(edit self) {
  target = @reader.reference() else return @reader.toggle_section()
  scopes = @reader.manual.scopes(@reader.cursor())
  if @reader.manual.targets.find(target, scopes) is some(section) {
    @reader.jump_to_section(section)
  } else {
    @notice = "No such heading: {target.text}"
  }
}

pub fn App.go_back(edit self) {
  if not @reader.go_back() { @notice = "Nothing to go back to" }
}

pub fn App.go_forward(edit self) {
  if not @reader.go_forward() { @notice = "Nothing to go forward to" }
}

pub fn App.reload(edit self) {
  // A pipe has nothing more to give, and waiting on one would freeze the screen.
  source: List<u8> = file_details.open_regular_file(@file).read_all() catch _ { [] }
  manual = parse(source.utf8_lossy())
  if manual.words.is_empty() {
    @notice = "Can't reload"
    return
  }

  // A link that has been pointed at another file leads to another manual's saved places.
  if Store.of(@file) is some(store) and not @places.is_in(store) {
    @save_position()
    @places = SavedCopy.new(store)
  }

  // In a narrow window the end of a notice is cut off, so the warning comes first.
  has_changed = @reader.position().has_changed(manual)
  @notice = if has_changed { "{changed_notice} · Reloaded" } else { "Reloaded" }
  @reader = @reader.revised(manual)
  _ = @places.read()
  @carry_bookmarks()
}

// Saves the bookmarks as they are in this revision, so that the next is compared with it. This is
// only for a file that has just been read, since a window can have an older one than they came
// from.
fn App.carry_bookmarks(edit self) {
  var changes = List<Change>()
  for bookmark in @places.known.bookmarks {
    carried = bookmark.carried(@reader.manual.value) else continue
    if carried != bookmark { changes.push(:carry(carried)) }
  }

  if not changes.is_empty() { _ = @places.change(changes) }
  @list_entries()
}

fn App.list_entries(edit self) {
  @entries = bookmarks.entries(@places.known.bookmarks, @reader.manual.value)
}

// The words to color, in order. The help has none.
pub fn App.bookmarked_words(self) -> List<Span> {
  if @mode is :help(_) { [] } else { @entries.filter_map(entry => entry.word) }
}

// It goes by what this window shows, or else it could undo a change that the user hasn't seen.
pub fn App.toggle_bookmark(edit self) {
  word = @reader.word().span()
  if @entries.first_where(entry => entry.word == word) is some(entry) {
    return @remove_bookmark(entry)
  }

  var changes = List<Change>()
  if @read_bookmarks_on(word).is_empty() {
    id = Random.below(Int.max_value())
    changes.push(:add(Bookmark.at(@reader.manual.value, word.start, id)))
  }

  @change_bookmarks(changes, "Bookmarked")
}

fn App.remove_bookmark(edit self, entry: Entry) {
  var ids: List<Int> = [entry.bookmark.id]
  if entry.word is some(word) { ids.append(@read_bookmarks_on(word)) }
  @change_bookmarks(ids.map(id => Change.remove(id)), "Bookmark removed")
}

// Returns the ids of the bookmarks that are on a word now, whichever windows made them.
fn App.read_bookmarks_on(edit self, word: Span) -> List<Int> {
  _ = @places.read()
  @places.known.bookmarks
    .filter(bookmark => bookmark.entry(@reader.manual.value).word == word)
    .map(bookmark => bookmark.id)
}

fn App.change_bookmarks(edit self, changes: [Change], success: Str) {
  @notice = if @places.change(changes) { success } else { "Can't save" }
  @list_entries()
}

pub fn App.open_list(edit self) {
  _ = @places.read()
  @list_entries()
  if @entries.is_empty() { @notice = no_bookmarks } else { @mode = :list(0) }
}

pub fn App.close_list(edit self) { @mode = :reading }

// Selects the nearest entry to this index.
pub fn App.select(edit self, index: Int) { @mode = :list(max(min(index, @entries.size - 1), 0)) }

pub fn App.remove_entry(edit self, index: Size) {
  entry = @entries.get(index) else return
  @remove_bookmark(entry)
  @select(index)
}

pub fn App.go_to_entry(edit self, index: Size) {
  entry = @entries.get(index) else return
  @close_list()
  if entry.word is none { @notice = changed_notice }
  @reader.jump_to_word(entry.word?.start else entry.bookmark.anchor.fallback(@reader.manual.value))
}
