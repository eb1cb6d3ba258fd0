// The reading position, and what the user can do to it. This module knows nothing about keys or
// the terminal.
import ./layout { lay_out }
import ./manual { Manual, Span, Word }
import ./page { Line, Page }
import ./viewport { Height }
import ./wrap { Width }
import ./zoom { Detail, Zoom }

// How many lines stay in sight beyond the reading position as it moves.
const scroll_margin = 2

// Where the user is. `place` is an offset in the manual's text, inside a word. `row` is the screen
// row that it's on when the window allows, so a window that shrinks and grows again looks as it
// did.
pub data Spot { place: Size = 0, row: Size = 0, detail: Detail = Detail {} }

pub type Direction = forward | backward

// The large fields are Frozen because the state is copied for each key.
pub type Reader {
  pub readonly manual: Frozen<Manual>,
  pub readonly spot: Spot = Spot {},
  pub readonly width: Width,
  pub readonly height: Height,
  page: Frozen<Page>,
}
  // The layout is never out of date.
  claim @page.value == lay_out(@manual.value, @width, @spot.detail)

pub fn Reader.new(take manual: Manual, width: Width, height: Height) -> Reader {
  require manual.words.size > 0

  page = Frozen.of(lay_out(manual, width, Detail {}))
  Reader { manual: Frozen.of(manual), width, height, page }
}

pub fn Reader.resize(edit self, width: Width, height: Height) {
  claim @spot == old @spot and @width == width and @height == height

  if width != @width {
    @page = Frozen.of(lay_out(@manual.value, width, @spot.detail))
  }

  @width = width
  @height = height
}

// The place that's highlighted: the reading position, or what stands in for it while it's hidden.
pub fn Reader.cursor(self) -> Size { @spot.detail.stand_in(@manual.value, @spot.place) }

pub fn Reader.word(self) -> Word { @manual.words[@manual.word_at(@cursor())] }

// How far through the manual's words the reading position is.
pub fn Reader.percent(self) -> Int {
  100 * (@manual.word_at(@spot.place) + 1) / @manual.words.size
}

fn Reader.line_of(self, place: Size) -> Size { @page.line_of(@manual.block_at(place), place) }

fn Reader.line(self) -> Size { @line_of(@cursor()) }

fn Reader.visible(self) -> Span {
  word = @word()
  word_lines = Span { start: @line_of(word.start), end: @line_of(word.end - 1) + 1 }
  viewport.visible_lines(@page.lines.size, @height, @line(), @spot.row, word_lines)
}

// The lines to draw, from the top of the window.
pub fn Reader.screen(self) -> [Line] {
  // The reading position is on the screen, whatever the window's size.
  claim result.size <= @height and result.any(line => line.shows(@cursor()))

  visible = @visible()
  @page.lines[visible.start..visible.end]
}

pub fn Reader.move_by_word(edit self, direction: Direction) {
  current = @manual.word_at(@cursor())
  next = match direction {
    :forward => @spot.detail.first_shown_from(@manual.value, current + 1)
    :backward => @spot.detail.last_shown_before(@manual.value, current)
  }

  if next is some(index) { @step_to(@manual.words[index].start) }
}

pub fn Reader.move_by_line(edit self, direction: Direction) {
  line = match direction {
    :forward => @page.first_stop_from(@line() + 1)
    :backward => @page.last_stop_before(@line())
  }

  if line is some(stop) { @step_to(@page.place_on(stop)) }
}

// Moves to a place nearby, and scrolls as little as it can.
fn Reader.step_to(edit self, place: Size) {
  margin = min(scroll_margin, (@height - 1) / 2)
  line = @line_of(place)
  row = line - @visible().start
  @spot.row = if line > @line() {
    min(row, @height - 1 - margin)
  } else if line < @line() {
    max(row, margin)
  } else {
    row
  }

  @spot.place = place
}

// Turns the page, with a line of overlap. The reading position goes to where reading continues.
pub fn Reader.move_by_page(edit self, direction: Direction) {
  step = max(@height - 1, 1)
  top = @visible().start + if direction is :forward { step } else { -step }
  line = match direction {
    :forward => @page.first_stop_from(max(top, @line() + 1))
    :backward => @page.last_stop_before(min(top + @height, @line()))
  }

  if line is some(stop) {
    @spot.place = @page.place_on(stop)
    @spot.row = max(stop - top, 0)
  } else {
    @move_by_line(direction)
  }
}

pub fn Reader.jump_to_start(edit self) { @go_to(Spot { ..@spot, place: 0, row: 0 }) }

pub fn Reader.jump_to_end(edit self) {
  last = @spot.detail.last_shown_before(@manual.value, @manual.words.size)
    else panic("the first word is always shown")
  @go_to(Spot { ..@spot, place: @manual.words[last].start, row: @height - 1 })
}

fn Reader.go_to(edit self, spot: Spot) {
  if spot.detail != @spot.detail {
    @page = Frozen.of(lay_out(@manual.value, @width, spot.detail))
  }

  @spot = spot
}

// The reading position stays on its word even if that's now hidden, so zooming back returns to it.
pub fn Reader.set_zoom(edit self, scale: Zoom) {
  claim @spot.place == old @spot.place and @spot.detail.zoom == scale

  // A heading that's picked from the outline needs room below it for its text.
  is_picked = @spot.detail.zoom is :headings and scale is not :headings and @cursor() == @spot.place
  row = if is_picked { min(@spot.row, @landing_row()) } else { @spot.row }
  @go_to(Spot { place: @spot.place, row, detail: Detail { zoom: scale } })
}

// Opens the section at the reading position if it's collapsed, and collapses it again if it's open.
pub fn Reader.toggle_section(edit self) {
  claim @spot.place == old @spot.place

  section = @manual.section_at(@spot.place)
  if @spot.detail.is_in_full(section) { return @set_zoom(@spot.detail.zoom) }
  detail = Detail { ..@spot.detail, opened: section }
  @go_to(Spot { ..@spot, detail, row: min(@spot.row, @landing_row()) })
}

// A row that shows a little of what comes before a place, and more of what follows.
fn Reader.landing_row(self) -> Size { @height / 3 }
