// The state of the interface around the reader, and what it tells the user.
import file_details
import ./keeper { Keeper, Outcome }
import ./manual { Direction, Manual, Span }
import ./parse { parse }
import ./position { Spot }
import ./reader { Reader }
import ./store { Store }

const help: [u8] = embed "help.md"

const changed_notice = "That passage has changed"
pub const no_bookmarks = "No bookmarks"

// What the window shows above its status line.
pub type Mode =
  | reading
  | help(own: Reader)     // The help is a manual too. The user's own waits here meanwhile.
  | list(selected: Size)  // of bookmarks

pub data App {
  file: Path,
  reader: Reader,
  keeper: Keeper = Keeper.new(none),
  mode: Mode = :reading,
  // What has been typed after the slash, while a search of the manual or the help is being entered.
  query: Text? = none,
  // Shown on the status line until the next key.
  notice: Text = "",
}

// Opens the manual that was read from `source`, which is this file's contents, where it was last
// left.
pub fn App.open(file: Path, source: [u8], take manual: Manual) -> App {
  require manual.words.size > 0
  proved require manual.is_sound()

  var keeper = Keeper.new(Store.of(file)), spot = Spot {}
  loaded = keeper.load(source, manual)
  var notice = if loaded.is_readable { "Press ? for help" } else { "Can't read saved places" }
  if loaded.position is some(position) {
    spot = position.spot_in(manual)
    if position.has_changed(manual) { notice = changed_notice }
  }

  // The view gives it the window's real size.
  App { file, reader: Reader.new(manual, 80, 24, spot), keeper, notice }
}

// Saves the position in the user's own manual, and never that in the help.
pub fn App.save_position(edit self) {
  position = if @mode is :help(own) { own.position() } else { @reader.position() }
  @keeper.save_position(position)
}

pub fn App.toggle_help(edit self) {
  if @mode is :help(own) {
    @reader = own
    @mode = :reading
  } else {
    help_reader = Reader.new(parse(help.utf8_lossy()), @reader.width, @reader.height)
    @mode = :help(replace(edit @reader, help_reader))
  }
}

pub fn App.submit_search(edit self) {
  phrase = @query.take() else return
  if phrase.is_blank() { return }
  found = @reader.search(phrase)
  @notice = if found is some(index) { @match_notice(index) } else { "Not found: {phrase}" }
}

pub fn App.next_match(edit self, direction: Direction) {
  found = @reader.next_match(direction)
  @notice = if found is some(index) { @match_notice(index) } else { "No matches. / searches" }
}

fn App.match_notice(self, index: Size) -> Text { "Match {index + 1} of {@reader.matches.size}" }

pub fn App.next_reference(edit self, direction: Direction) {
  if not @reader.next_reference(direction) { @notice = "No references at this zoom" }
}

// Follows the reference at the cursor. If there's none, it opens or closes the section.
pub fn App.activate(edit self) {
  target = @reader.reference() else return @reader.toggle_section()
  scopes = @reader.manual.scopes(@reader.cursor())
  if @reader.manual.targets.find(target, scopes) is some(section) {
    @reader.jump_to_section(section)
  } else {
    @notice = "No such heading: {target.text}"
  }
}

pub fn App.go_back(edit self) {
  if not @reader.go_back() { @notice = "Nothing to go back to" }
}

pub fn App.go_forward(edit self) {
  if not @reader.go_forward() { @notice = "Nothing to go forward to" }
}

pub fn App.reload(edit self) {
  // A pipe has nothing more to give, and waiting on one would freeze the screen.
  source: List<u8> = file_details.open_regular_file(@file).read_all() catch _ { [] }
  manual = parse(source.utf8_lossy())
  if manual.words.is_empty() {
    @notice = "Can't reload"
    return
  }

  // In a narrow window the end of a notice is cut off, so the warning comes first.
  position = @reader.position()
  @notice = if position.has_changed(manual) { "{changed_notice} · Reloaded" } else { "Reloaded" }
  @reader = @reader.revised(manual)
  @keeper.reload(Store.of(@file), position, @reader.manual.value)
}

// The words to color, in order. The help has none.
pub fn App.bookmarked_words(self) -> List<Span> {
  if @mode is :help(_) { [] } else { @keeper.words() }
}

table notice_of(outcome: Outcome) -> Str {
  :added   => "Bookmarked"
  :removed => "Bookmark removed"
  :unsaved => "Can't save"
}

pub fn App.toggle_bookmark(edit self) {
  @notice = notice_of(@keeper.toggle(@reader.word().span(), @reader.manual.value))
}

pub fn App.open_list(edit self) {
  @keeper.refresh(@reader.manual.value)
  if @keeper.entries.is_empty() { @notice = no_bookmarks } else { @mode = :list(0) }
}

pub fn App.close_list(edit self) { @mode = :reading }

// Selects the nearest entry to this index.
pub fn App.select(edit self, index: Int) {
  @mode = :list(max(min(index, @keeper.entries.size - 1), 0))
}

pub fn App.remove_entry(edit self, index: Size) {
  entry = @keeper.entries.get(index) else return
  @notice = notice_of(@keeper.remove(entry, @reader.manual.value))
  @select(index)
}

pub fn App.go_to_entry(edit self, index: Size) {
  entry = @keeper.entries.get(index) else return
  @close_list()
  if entry.word is none { @notice = changed_notice }
  @reader.jump_to_word(entry.word?.start else entry.bookmark.anchor.fallback(@reader.manual.value))
}
