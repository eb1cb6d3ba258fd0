// What each key does, and how the screen is divided.
import extra/term_ui as ui
import extra/tui { Key }
import ./paint
import ./reader { Reader }
import ./viewport { Height }
import ./wrap { Width }

// This runs again after every key and resize, so a key's effect belongs inside its handler.
pub fn show(edit reader: Reader) {
  ui.with_size((columns, rows) => {
    // A window of one row gives it to the text.
    status_rows = if rows > 1 { 1 } else { 0 }
    if Width.of(columns) is some(width) and Height.of(rows - status_rows) is some(height) {
      reader.resize(width, height)
      ui.canvas((edit frame) => paint.text(edit frame, reader))
    }

    if status_rows > 0 {
      ui.canvas(height: :fixed(1), (edit frame) => paint.status(edit frame, reader))
    }
  })

  ui.on_event(event => event is :key(key, :plain) and press(edit reader, key))
}

// Returns false if the key does nothing.
fn press(edit reader: Reader, key: Key) -> Bool {
  match key {
    :down | :char('j') => reader.move_by_line(:forward)
    :up | :char('k') => reader.move_by_line(:backward)
    :right | :char('l') => reader.move_by_word(:forward)
    :left | :char('h') => reader.move_by_word(:backward)
    :page_down | :char(' ') => reader.move_by_page(:forward)
    :page_up | :char('b') => reader.move_by_page(:backward)
    :home | :char('g') => reader.jump_to_start()
    :end | :char('G') => reader.jump_to_end()
    :char('-') => reader.set_zoom(reader.spot.detail.zoom.further)
    :char('+' | '=') => reader.set_zoom(reader.spot.detail.zoom.closer)
    :enter => reader.toggle_section()
    :char('q') => ui.quit()
    else => return false
  }

  true
}
