// Four things say where the user is. Two are only good in one revision of the manual, and each of
// those has a counterpart that can be saved, and found again in another.
//
//                                        in one revision   in any revision
//   a point in the text                  a place           an Anchor
//   that, with the zoom and screen row   a Spot            a Position
//
// A place is a plain offset in the manual's text. The user's own is the *reading position*.
import ./anchor { Anchor }
import ./manual { Manual, Span }
import ./zoom { Detail, Zoom }

// `place` is inside a word. `row` is the screen row that it's on when the window allows, so a
// window that shrinks and grows again looks as it did. `tall_match` is the match that was gone to,
// if a pinned header would have hidden part of it.
pub data Spot {
  place: Size = 0,
  row: Size = 0,
  detail: Detail = Detail {},
  tall_match: Span? = none,
}

pub fn Spot.moved(self, place: Size, row: Size) -> Spot { Spot { place, row, detail: @detail } }

// A Spot, described so that it can be saved or carried into another revision.
pub data Position {
  anchor: Anchor,
  row: Size,
  zoom: Zoom,
  is_shown: Bool,   // false if the zoom hid the word
  opened: Anchor?,  // a place in the section that was open
}

pub fn Position.of(manual: Manual, spot: Spot) -> Position {
  opened = spot.detail.opened.map(section => {
    is_here = section == manual.section_at(spot.place)
    Anchor.of(manual, if is_here { spot.place } else { manual.start_of(manual.blocks[section]) })
  })

  Position {
    anchor: Anchor.of(manual, spot.place),
    row: spot.row,
    zoom: spot.detail.zoom,
    is_shown: spot.detail.shows(manual, spot.place),
    opened,
  }
}

pub fn Position.has_changed(self, manual: Manual) -> Bool { @anchor.find(manual) is none }

// If its passage has changed, the spot is the anchor's fallback, at the top of the screen.
pub fn Position.spot_in(self, manual: Manual) -> Spot {
  found = @anchor.find(manual)
  place = found else @anchor.fallback(manual)
  var detail = Detail { zoom: @zoom, opened: @opened_section(manual) }
  if (@is_shown or found is none) and not detail.shows(manual, place) {
    detail.opened = manual.section_at(place)
  }

  Spot { place, row: if found is none { 0 } else { @row }, detail }
}

fn Position.opened_section(self, manual: Manual) -> Size? {
  anchor = try @opened
  manual.section_at(try (anchor.find(manual) else anchor.find_heading(manual)))
}
