// reflow FILE
//
// Shows a manual on the terminal until the user quits.
import cli
import io
import screen_io { ScreenIo }
import terminal
import extra/term_ui as ui
import ./app { App }
import ./parse { parse }
import ./view

// Shows the manual in FILE, laid out for the window's width.
data Options { file: cli.File }

Options is cli.Cli { file as "FILE" }

// How long the program has to finish after a signal such as SIGTERM.
const time_to_stop = 5s

// Takes over the terminal, runs the view until it ends, saves the position and puts the terminal
// back.
fn run_on_screen(edit app: App) -> ui.Ending {
  // With the mouse left to the terminal, an example can be selected and copied.
  options = ui.Options { uses_mouse: false, uses_alt: false }
  (ending, received) = terminal.full_screen(time_to_stop, screen => with ScreenIo = screen.io() {
    how = ui.run(edit app, options, (edit draft, edit provider) => with ui.View = edit provider {
      view.show(edit draft)
    })

    // This comes before the terminal is put back, which can fail once it has been closed.
    as_cleanup(() => app.save_position())
    how
  })

  // If a signal stopped the program, it exits by that signal once main has returned.
  if received is some(signal) { Signals.exit_with_signal(signal) }
  ending
}

fn main() -> u8 {
  options = cli.read<Options>("reflow") catch e { return cli.report(e) }
  source = io.read(options.file.path()) catch e { return io.report(1, "reflow: {e}") }
  manual = parse(source.utf8_lossy())
  if manual.words.is_empty() { return io.report(1, "reflow: there's no text in that file") }

  var app = App.open(options.file.path(), source, manual)
  ending = run_on_screen(edit app) catch e {
    return io.report(1, "reflow: can't use the terminal: {e}")
  }

  match ending {
    :quit => 0
    :interrupted => 130  // as a shell reports Ctrl-C
  }
}
