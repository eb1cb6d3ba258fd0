// What the screen shows, and what each key does.
import extra/term_ui as ui
import extra/tui { Frame, Style }
import ./layout
import ./manual { Manual }
import ./wrap { Width }

// This runs again after every key, so it changes the state only inside a handler.
pub fn show(manual: Manual) {
  ui.canvas((edit frame) => draw(edit frame, manual))
  if ui.is_pressed(:char('q')) { ui.quit() }
}

fn draw(edit frame: Frame, manual: Manual) {
  width = Width.of(frame.columns) else return
  for row, line in layout.lay_out(manual, width).lines.first_items(frame.rows) {
    for piece in line.pieces {
      frame.put(piece.column, row, manual.text[piece.span.start..piece.span.end], Style {})
    }
  }
}
