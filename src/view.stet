// What each key does, and how the screen is divided.
import extra/term_ui as ui
import extra/tui { Frame, Key, Mods, Style }
import ./app { App, no_bookmarks }
import ./listing
import ./paint
import ./viewport { Height }
import ./wrap { Width }

// This runs again after every key and resize, so a key's effect belongs inside its handler.
pub fn show(edit app: App) {
  ui.with_size((columns, rows) => {
    // A window of one row gives it to the text, except while a search is being typed.
    status_rows = if rows > 1 or app.query is not none { 1 } else { 0 }
    if Width.of(columns) is some(width) and Height.of(rows - status_rows) is some(height) {
      app.reader.resize(width, height)
      ui.canvas((edit frame) => paint_body(edit frame, app))
    }

    if app.query is not none {
      search_prompt(edit app)
    } else if status_rows > 0 {
      ui.canvas(
        height: :fixed(1),
        (edit frame) => paint.status(edit frame, app.reader, notice(app)),
      )
    }
  })

  if app.query is none {
    ui.on_event(event => event is :key(key, mods) and press(edit app, key, mods))
  }
}

fn paint_body(edit frame: Frame, app: App) {
  reader = app.reader
  :list(selected) = app.mode else return paint.text(edit frame, reader, app.bookmarked_words())
  if app.keeper.entries.is_empty() { return frame.put(0, 0, no_bookmarks, Style {}) }
  rows = listing.screen(app.keeper.entries, selected, reader.width, reader.height)
  paint.list(edit frame, rows, selected)
}

// Under the list, the titles above the reading position would seem to be an entry's.
fn notice(app: App) -> Text {
  if app.mode is :list(index) and app.notice.is_empty() {
    return if app.keeper.entries.is_empty() {
      "Esc closes"
    } else {
      "Bookmark {index + 1} of {app.keeper.entries.size}"
    }
  }

  app.notice
}

fn search_prompt(edit app: App) {
  ui.row(height: :fixed(1), () => {
    ui.label("/")
    if edit app.query is some(query) and ui.text_input("query", edit query) { app.submit_search() }
  })

  if ui.is_pressed(:escape) { app.query = none }
}

// Returns false if the key does nothing.
fn press(edit app: App, key: Key, mods: Mods) -> Bool {
  if mods is not :plain | :shift { return false }
  app.notice.clear()
  if app.mode is :list(index) { return press_in_list(edit app, key, index) }
  edit reader = app.reader
  match key {
    :down | :char('j') => reader.move_by_line(:forward)
    :up | :char('k') => reader.move_by_line(:backward)
    :right | :char('l') => reader.move_by_word(:forward)
    :left | :char('h') => reader.move_by_word(:backward)
    :page_down | :char(' ') => reader.move_by_page(:forward)
    :page_up | :char('b') => reader.move_by_page(:backward)
    :home | :char('g') => reader.jump_to_start()
    :end | :char('G') => reader.jump_to_end()
    :char('-') => reader.set_zoom(reader.spot.detail.zoom.further)
    :char('+' | '=') => reader.set_zoom(reader.spot.detail.zoom.closer)
    :enter => app.activate()
    :tab => app.next_reference(if mods.has_shift { :backward } else { :forward })
    :backspace | :char('[') => app.go_back()
    :char(']') => app.go_forward()
    :char('/') => app.query = ""
    :char('n') => app.next_match(:forward)
    :char('N') => app.next_match(:backward)
    :escape => reader.clear_search()
    :char('m') if app.mode is :reading => app.toggle_bookmark()
    :char('\'') if app.mode is :reading => app.open_list()
    :char('r') if app.mode is :reading => app.reload()
    :char('?') => app.toggle_help()
    :char('q') if app.mode is :help(_) => app.toggle_help()
    :char('q') => ui.quit()
    else => return false
  }

  true
}

fn press_in_list(edit app: App, key: Key, selected: Size) -> Bool {
  match key {
    :down | :char('j') => app.select(selected + 1)
    :up | :char('k') => app.select(selected - 1)
    :enter => app.go_to_entry(selected)
    :char('d') => app.remove_entry(selected)
    :escape | :char('q') => app.close_list()
    else => return false
  }

  true
}
