// A helper for tests: the whole program in a window, with no terminal.
import codec
import io
import extra/term_ui as ui
import extra/tui { Frame }
import ./app { App }
import ./parse { parse }
import ./reader { Reader }
import ./store { Store }
import ./view

pub type Window { pub readonly app: App, session: ui.Session, pub readonly frame: Frame }

// A window that saves nothing.
pub fn Window.new(source: Str, columns: Int, rows: Int) -> Window {
  Window.showing(
    App { file: "manual.md", reader: Reader.new(parse(source), 80, 24) },
    columns,
    rows,
  )
}

// Writes manual.md, and opens it with whatever has been saved. The test provides a disk and HOME.
pub fn Window.open(source: Str, columns: Int = 60, rows: Int = 30) -> Window {
  io.save("manual.md", source)
  Window.showing(App.open("manual.md", source, parse(source)), columns, rows)
}

// Writes manual.md, and the file that an earlier program saved for it, which is given in base64.
pub fn restore_saved(source: Str, encoded: Str) {
  io.save("manual.md", source)
  folder: Path = "/home/ann/.local/state/reflow"
  io.make_folders(folder)
  store = Store.of("manual.md") else panic("there's a home")
  io.save("{folder}/{store.name}", codec.from_base64(encoded) else panic("it's base64"))
}

// A whole run, from opening to closing.
pub fn visit(source: Str, keys: Str) {
  var window = Window.open(source)
  window.press(keys)
  window.close()
}

pub fn Window.close(edit self) { @app.save_position() }

// Revises the file, and presses r.
pub fn Window.reload(edit self, revision: Str) {
  io.save("manual.md", revision)
  @press("r")
}

fn Window.showing(take app: App, columns: Int, rows: Int) -> Window {
  var window = Window {
    app,
    session: ui.Session.new((columns, rows)),
    frame: Frame.new((columns, rows)),
  }

  window.render()
  window
}

fn Window.render(edit self) {
  edit app = @app
  @frame = @session.render((edit provider) => with ui.View = edit provider { view.show(edit app) })
}

pub fn Window.press(edit self, keys: Str) {
  @session.send_keys(keys, uses_alt: false)
  @render()
}

// Presses the key until the spot stops moving. `look` is given the window before each press.
pub fn Window.press_until_still(edit self, key: Str, look: fn(Window)) {
  loop {
    look(self)
    before = @app.reader.spot
    @press(key)
    if @app.reader.spot == before { return }
  }
}

pub fn Window.resize(edit self, columns: Int, rows: Int) {
  @session.resize((columns, rows))
  @render()
}

// The screen above the status line.
pub fn Window.text(self) -> Text {
  @frame.text().lines().first_items(@app.reader.height).join("\n").trim_end()
}

pub fn Window.status(self) -> Text { @frame.text().lines().last() else panic("it has no rows") }

// The highlighted word, joined up again if it's broken across lines.
pub fn Window.word(self) -> Text { ui.highlighted_text(@frame).replace("\n", "") }

// The underlined text, with a bar between the parts that are on different lines.
pub fn Window.underlined(self) -> Text {
  rows =
    @frame.runs().map(row => row.filter(run => run.style.underline).map(run => run.text).join(""))
  rows.filter(row => not row.is_empty()).join("|")
}

// The text that's highlighted as a match, joined up.
pub fn Window.matched(self) -> Text {
  @frame.runs()
    .flat_map(row => row.filter(run => run.style.background is :yellow))
    .map(run => run.text)
    .join("")
}

// The text that has a bookmark's color, with a bar between its parts.
pub fn Window.bookmarked(self) -> Text {
  @frame.runs()
    .flat_map(row => row.filter(run => run.style.background is :blue))
    .map(run => run.text)
    .join("|")
}

// The whole manual as it looks at this width.
pub fn shown(source: Str, columns: Int) -> Text { Window.new(source, columns, 100).text() }

// The titles above the reading position.
pub fn Window.section(self) -> Text { @app.reader.manual.trail(@app.reader.spot.place).join(" › ") }
