// The reading position, and what the user can do to it. This module knows nothing about keys or
// the terminal.
import ./layout { has_blocks, is_one_table, keeps_columns, lay_out }
import ./manual { Direction, Manual, Mark, Span, Word }
import ./page { Line, Page, has_word }
import ./pinning { Visible }
import ./position { Position, Spot }
import ./search
import ./targets { Target }
import ./viewport { Height }
import ./wrap { Width }
import ./zoom { Detail, Zoom }

// How many lines stay in sight beyond the reading position as it moves.
const scroll_margin = 2

// The large fields are Frozen because the state is copied for each key.
pub type Reader {
  pub readonly manual: Frozen<Manual>,
  pub readonly spot: Spot = Spot {},
  pub readonly width: Width,
  pub readonly height: Height,
  pub readonly matches: Frozen<List<Span>> = Frozen.of([]),  // of the last search
  // Where each jump began, and where going back has come from. The latest of each is last.
  past: List<Spot> = [],
  future: List<Spot> = [],
  page: Frozen<Page>,
}
  // The layout is never out of date.
  claim @page.value == lay_out(@manual.value, @width, @spot.detail)
  // Each header that it can pin is one table's own.
  claim every grid in @page.grids {
    is_one_table(@page.lines, grid, @manual.value, @width, @spot.detail)
  }
  // It has every word that the zoom shows, and stacks a table only if it has to.
  claim @manual.is_sound() and has_blocks(@page.value, @manual.value, @width, @spot.detail)
  claim every method { identical(@manual, old @manual) }
  // No resize, zoom or move loses a match.
  claim every pub method except [search, clear_search] { @matches == old @matches }
  // Only a jump, or retracing one, changes the steps that lead back and forward.
  claim every pub method except [
    jump_to_start,
    jump_to_end,
    jump_to_section,
    jump_to_word,
    search,
    next_match,
    next_reference,
    go_back,
    go_forward,
  ] { @past == old @past and @future == old @future }

// At full zoom, all of every word is on the page that the screen is cut from, at any width.
pub proof fn no_word_is_lost(reader: Reader) {
  require reader.spot.detail.zoom is :full
  claim every word in reader.manual.words { has_word(reader.page.lines, word) }
}

// At any zoom, each place in a word that's shown has a line, among those that `Page.line_of` tries.
pub proof fn shown_places_have_lines(reader: Reader, word: Word, place: Size) {
  require reader.manual.words.has(word) and word.start <= place < word.end
  claim if reader.spot.detail.shows(reader.manual.value, place) {
    reader.page.lines_from(reader.manual.block_at(place)).any(line => line.shows(place))
  }
}

// At any zoom, a table is stacked only if no choice of widths would fit its columns in the window.
pub proof fn tables_stack_only_when_they_must(reader: Reader, index: Size) {
  require index < reader.manual.blocks.size
  claim if reader.spot.detail.shown_words(reader.manual.value, index) returns shown
      and shown.start < shown.end {
    keeps_columns(
      reader.page.lines_from(index),
      reader.manual.value,
      reader.manual.blocks[index],
      shown.end,
      reader.width,
    )
  }
}

pub fn Reader.new(
  take manual: Manual,
  width: Width,
  height: Height,
  spot: Spot = Spot {},
) -> Reader {
  require manual.words.size > 0
  proved require manual.is_sound()

  page = Frozen.of(lay_out(manual, width, spot.detail))
  Reader { manual: Frozen.of(manual), spot, width, height, page }
}

pub fn Reader.position(self) -> Position { Position.of(@manual.value, @spot) }

// Returns a reader of another revision, at the same position. It has the steps back and forward
// whose passages haven't changed, and no search.
pub fn Reader.revised(self, take manual: Manual) -> Reader {
  require manual.words.size > 0
  proved require manual.is_sound()

  spot = @position().spot_in(manual)
  (past, future) = (@carried(@past, manual), @carried(@future, manual))
  Reader { ..Reader.new(manual, @width, @height, spot), past, future }
}

fn Reader.carried(self, steps: [Spot], revision: Manual) -> List<Spot> {
  steps
    .map(step => Position.of(@manual.value, step))
    .filter(position => not position.has_changed(revision))
    .map(position => position.spot_in(revision))
}

pub fn Reader.resize(edit self, width: Width, height: Height) {
  claim @spot == old @spot and @width == width and @height == height

  if width != @width {
    @page = Frozen.of(lay_out(@manual.value, width, @spot.detail))
  }

  @width = width
  @height = height
}

// The place that's highlighted: the reading position, or what stands in for it while it's hidden.
pub fn Reader.cursor(self) -> Size {
  claim if @spot.detail.zoom is :full { result == @spot.place }

  @spot.detail.stand_in(@manual.value, @spot.place)
}

pub fn Reader.word(self) -> Word { @manual.words[@manual.word_at(@cursor())] }

// How far through the manual's words the reading position is.
pub fn Reader.percent(self) -> Int {
  100 * (@manual.word_at(@spot.place) + 1) / @manual.words.size
}

fn Reader.line_of(self, place: Size) -> Size { @page.line_of(@manual.block_at(place), place) }

fn Reader.line(self) -> Size { @line_of(@cursor()) }

fn Reader.lines_of(self, text: Span) -> Span { @page.lines_of(@manual.block_at(text.start), text) }

fn Reader.word_lines(self) -> Span {
  word = @word()
  Span { start: @line_of(word.start), end: @line_of(word.end - 1) + 1 }
}

fn Reader.visible(self) -> Visible {
  line = @line()
  plain = viewport.visible_lines(@page.lines.size, @height, line, @spot.row, @word_lines())
  if @spot.tall_match is some(text) and @is_crowded_out(text) { return Visible { lines: plain } }
  pinning.pin_header(@page.value, @height, plain, line)
}

fn Reader.headroom(self, line: Int) -> Size { pinning.headroom(@page.value, @height, line) }

// This part of a block fits in the window, but not beneath its table's header.
fn Reader.is_crowded_out(self, text: Span) -> Bool {
  lines = @lines_of(text)
  lines.size() <= @height < lines.size() + @headroom(lines.start)
}

// The lines to draw, from the top of the window. `pinned` is a header that has scrolled off.
pub data Screen { pinned: [Line], lines: [Line] }

pub fn Reader.screen(self) -> Screen {
  // The reading position is on the screen, whatever the window's size.
  claim result.pinned.size + result.lines.size <= @height
  claim result.lines.any(line => line.shows(@cursor()))

  // A pinned header is that of the rows beneath it, and comes from the same layout of their table.
  claim result.pinned.is_empty() or any grid in @page.grids {
    is_one_table(@page.lines, grid, @manual.value, @width, @spot.detail)
      and result.pinned == @page.lines[grid.start..grid.body]
      and grid.body <= @visible().lines.start < grid.end
      and result.lines == @page.lines[@visible().lines.start..@visible().lines.end]
  }

  visible = @visible()
  Screen {
    pinned: @page.lines[visible.pinned.start..visible.pinned.end],
    lines: @page.lines[visible.lines.start..visible.lines.end],
  }
}

pub fn Reader.move_by_word(edit self, direction: Direction) {
  current = @manual.word_at(@cursor())
  next = match direction {
    :forward => @spot.detail.first_shown_from(@manual.value, current + 1)
    :backward => @spot.detail.last_shown_before(@manual.value, current)
  }

  if next is some(index) { @step_to(@manual.words[index].start) }
}

pub fn Reader.move_by_line(edit self, direction: Direction) {
  line = match direction {
    :forward => @page.first_stop_from(@line() + 1)
    :backward => @page.last_stop_before(@line())
  }

  if line is some(stop) { @step_to(@page.place_on(stop)) }
}

// Moves to a place nearby, and scrolls as little as it can.
fn Reader.step_to(edit self, place: Size) {
  visible = @visible()
  margin = min(scroll_margin, (@height - visible.pinned.size() - 1) / 2)
  line = @line_of(place)
  row = if line > @line() {
    min(visible.row_of(line), @height - 1 - margin)
  } else if line < @line() {
    max(visible.row_of(line), @headroom(line - margin) + margin)
  } else {
    visible.row_of(line)
  }

  @spot = @spot.moved(place, row)
}

// Turns the page, with a line of overlap. The reading position goes to where reading continues.
pub fn Reader.move_by_page(edit self, direction: Direction) {
  visible = @visible()

  // Going forward, `top` is to be just beneath any pinned header. Going back, that may cover it.
  top = match direction {
    :forward => visible.lines.start + max(@height - visible.pinned.size() - 1, 1)
    :backward => visible.lines.start - max(@height - 1, 1)
  }

  line = match direction {
    :forward => @page.first_stop_from(max(top, @line() + 1))
    :backward => @page.last_stop_before(min(top + @height, @line()))
  }

  if line is some(stop) {
    headroom = if direction is :forward { @headroom(top) } else { 0 }
    @spot = @spot.moved(@page.place_on(stop), max(headroom + stop - top, 0))
  } else {
    @move_by_line(direction)
  }
}

pub fn Reader.jump_to_start(edit self) {
  claim @spot.place == 0 and @spot.detail == old @spot.detail
  claim @can_return(old self)

  @jump(@spot.moved(0, 0))
}

pub fn Reader.jump_to_end(edit self) {
  claim @can_return(old self)

  // In a table, the last word on the page needn't be the last in the file.
  text = @page.last_text()
  word = @manual.words[@manual.word_at(text.end - 1)]
  @jump(@spot.moved(max(word.start, text.start), @height - 1))
}

fn Reader.jump(edit self, spot: Spot) {
  origin = @spot
  @go_to(spot)
  @remember(origin)
}

// A jump that goes nowhere isn't a step to retrace.
fn Reader.remember(edit self, origin: Spot) {
  if origin.place == @spot.place and origin.detail == @spot.detail { return }
  @past.push(origin)
  @future.clear()
}

// After a jump, going back leads to where it began and then through the earlier steps.
spec fn Reader.can_return(self, before: Reader) -> Bool {
  if @spot.place == before.spot.place and @spot.detail == before.spot.detail {
    @has_history_of(before)
  } else {
    @past == before.past + [before.spot] and @future.is_empty()
  }
}

spec fn Reader.has_history_of(self, before: Reader) -> Bool {
  @past == before.past and @future == before.future
}

// These return false if there's no step to retrace.
pub fn Reader.go_back(edit self) -> Bool {
  claim result == not (old @past).is_empty()
  claim if result {
    @past + [@spot] == old @past and @future == old @future + [old @spot]
  }

  claim result or (@spot == old @spot and @has_history_of(old self))

  spot = @past.pop() else return false
  @future.push(@spot)
  @go_to(spot)
  true
}

pub fn Reader.go_forward(edit self) -> Bool {
  claim result == not (old @future).is_empty()
  claim if result {
    @future + [@spot] == old @future and @past == old @past + [old @spot]
  }

  claim result or (@spot == old @spot and @has_history_of(old self))

  spot = @future.pop() else return false
  @past.push(@spot)
  @go_to(spot)
  true
}

fn Reader.go_to(edit self, spot: Spot) {
  if spot.detail != @spot.detail {
    @page = Frozen.of(lay_out(@manual.value, @width, spot.detail))
  }

  @spot = spot
}

// The reading position stays on its word even if that's now hidden, so zooming back returns to it.
pub fn Reader.set_zoom(edit self, scale: Zoom) {
  claim @spot.place == old @spot.place and @spot.detail.zoom == scale

  // A heading that's picked from the outline needs room below it for its text.
  is_picked = @spot.detail.zoom is :headings and scale is not :headings and @cursor() == @spot.place
  row = if is_picked { min(@spot.row, @landing_row()) } else { @spot.row }
  @go_to(Spot { place: @spot.place, row, detail: Detail { zoom: scale } })
}

// Opens the section at the reading position if it's collapsed, and collapses it again if it's open.
pub fn Reader.toggle_section(edit self) {
  claim @spot.place == old @spot.place and @spot.detail.zoom == old @spot.detail.zoom
  claim if @spot.detail.zoom is not :full {
    @spot.detail.is_in_full(@manual.section_at(@spot.place))
      != (old @spot.detail).is_in_full(@manual.section_at(@spot.place))
  }

  section = @manual.section_at(@spot.place)
  if @spot.detail.is_in_full(section) { return @set_zoom(@spot.detail.zoom) }
  detail = Detail { ..@spot.detail, opened: section }
  @go_to(Spot { ..@spot, detail, row: min(@spot.row, @landing_row()) })
}

// A row that shows a little of what comes before a place, and more of what follows.
fn Reader.landing_row(self) -> Size { @height / 3 }

// Goes to the first match at or after the reading position. Returns its index, if there's any.
pub fn Reader.search(edit self, phrase: Str) -> Size? {
  claim @matches.value == search.find(@manual.value, phrase)
  claim result == search.next(@matches.value, old @spot.place - 1, :forward)
    and @is_on_match(result)
  claim @can_return(old self)

  @matches = Frozen.of(search.find(@manual.value, phrase))
  @go_to_match(@spot.place - 1, :forward)
}

pub fn Reader.next_match(edit self, direction: Direction) -> Size? {
  claim @matches == old @matches
  claim result == search.next(@matches.value, old @spot.place, direction) and @is_on_match(result)
  claim @can_return(old self)

  @go_to_match(@spot.place, direction)
}

pub fn Reader.clear_search(edit self) {
  @matches = Frozen.of([])
  @spot.tall_match = none
}

fn Reader.go_to_match(edit self, beyond: Int, direction: Direction) -> Size? {
  claim (result is none) == @matches.is_empty() and @matches == old @matches
  claim result == search.next(@matches.value, beyond, direction) and @is_on_match(result)
  claim if result is none { @spot == old @spot }
  claim @can_return(old self)

  index = try search.next(@matches.value, beyond, direction)
  origin = @spot
  @bring_into_view(@matches[index])
  @make_room_for(@matches[index])
  @remember(origin)
  index
}

// Showing all of the match at the reading position comes before pinning a header.
fn Reader.make_room_for(edit self, found: Span) {
  if not @is_crowded_out(found) { return }
  @spot.tall_match = found
  @spot.row = viewport.row_showing(@lines_of(found), @line(), @height, @spot.row)
}

// The reading position is at the start of this match, if there is one, and the zoom doesn't hide
// it.
spec fn Reader.is_on_match(self, found: Size?) -> Bool {
  if found is some(index) {
    index < @matches.size and @spot.place == @matches[index].start and @exposes(@matches[index])
  }
}

// The zoom hides neither end of this part of a block, and so none of it.
fn Reader.exposes(self, text: Span) -> Bool {
  @spot.detail.is_in_full(@manual.section_at(text.start))
    or (@spot.detail.shows(@manual.value, text.start)
      and @spot.detail.shows(@manual.value, text.end - 1))
}

// Moves to the start of this part of a block. It opens the section and scrolls only if it has to.
fn Reader.bring_into_view(edit self, text: Span) {
  claim @spot.place == text.start and @exposes(text) and @matches == old @matches
  claim @has_history_of(old self)
  claim if (old self).exposes(text) { @spot.detail == old @spot.detail }

  var spot = @spot.moved(text.start, @spot.row)
  if not @exposes(text) { spot.detail.opened = @manual.section_at(text.start) }
  before: Visible? = if spot.detail == @spot.detail { @visible() } else { none }
  @go_to(spot)

  line = @line_of(text.start)
  lines = @lines_of(text)
  wanted = if before is some(visible) and visible.lines.includes(lines) {
    visible.row_of(line)
  } else {
    @landing_row()
  }

  with_header = Span { ..lines, start: lines.start - @headroom(lines.start) }
  @spot.row = viewport.row_showing(with_header, line, @height, wanted)
}

fn Reader.offers(self, mark: Mark) -> Bool { mark.kind is :reference(_) and @exposes(mark.span) }

// Goes to the next reference that the zoom shows. Returns false if it shows none.
pub fn Reader.next_reference(edit self, direction: Direction) -> Bool {
  claim result == any mark in @manual.marks { (old self).offers(mark) }
  claim if result {
    any mark in @manual.marks { (old self).offers(mark) and @spot.place == mark.span.start }
  }

  claim @spot.detail == old @spot.detail and (result or @spot == old @spot)
  claim if result and @visible() != (old self).visible() {
    @can_return(old self)
  } else {
    @has_history_of(old self)
  }

  shown = @manual.marks.filter(mark => @offers(mark)).map(mark => mark.span)
  index = search.next(shown, @cursor(), direction) else return false
  origin = @spot
  before = @visible()
  @bring_into_view(shown[index])

  // Picking a reference on the screen is a step, like an arrow key's. Leaving the screen is a jump.
  if @visible() != before { @remember(origin) }
  true
}

// Returns the target of the reference at the cursor, or else of the first in the cursor's word.
pub fn Reader.reference(self) -> Target? {
  word = @word()
  for start in [@cursor(), word.start] {
    for mark in @manual.marks_in(Span { start, end: word.end }) {
      if mark.kind is :reference(target) { return target }
    }
  }

  none
}

// Puts a section's heading at the top of the screen, and opens the section if it's collapsed.
pub fn Reader.jump_to_section(edit self, section: Size) {
  claim @spot.place == @manual.start_of(@manual.blocks[section])
    and @spot.detail.is_in_full(section)
  claim @can_return(old self)

  var spot = @spot.moved(@manual.start_of(@manual.blocks[section]), 0)
  if not spot.detail.is_in_full(section) { spot.detail.opened = section }
  @jump(spot)
}

// Goes to the word that has this place, as a search for it would.
pub fn Reader.jump_to_word(edit self, place: Size) {
  spec word = (old @manual).words[(old @manual).word_at(place)]
  claim @spot.place == word.start and @exposes(word.span())
  claim @can_return(old self)

  origin = @spot
  @bring_into_view(@manual.words[@manual.word_at(place)].span())
  @remember(origin)
}
