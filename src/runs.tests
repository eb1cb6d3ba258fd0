// Whole runs of the real main, as processes on a simulated machine.
import file_details
import extra/term_ui as ui
import extra/tui
import server/scenarios { HostProcess, becomes_true, main_host, start_command, write_file }
import ./main

const sample: [u8] = embed "../samples/pump.md"

fn screen(reader: HostProcess) -> tui.Frame {
  var pane = tui.Pane.new(80, 24, 0)
  _ = pane.push(reader.terminal_output().bytes)
  pane.frame(0)
}

// Types the keys, and waits for the screen to show the text.
fn press(reader: HostProcess, keys: Str, expected: Str) {
  reader.type_text(keys)
  expect becomes_true(1s, () => screen(reader).text().contains(expected))
}

fn start(file: Str) -> HostProcess {
  reader = start_command(file, has_terminal: true)
  press(reader, "", "Press ? for help")
  reader
}

fn word(reader: HostProcess) -> Text { ui.highlighted_text(screen(reader)) }

type Exit = quit | interrupt_in_help | terminate | hang_up

test "however a run ends, the next one resumes, even through a link" with scenarios {
  scenarios.run(main.main, autostart: false, settings: ["HOME=/home/ann"], () => {
    write_file("pump.md", sample)
    first = start("pump.md")
    press(first, "/threadlocker\r--", "headings")
    match each(Exit.all) {
      :quit => first.type_text("q")
      :interrupt_in_help => first.type_text("?G\x03")
      :terminate => first.signal(:term)
      :hang_up => first.signal(:hup)
    }

    expect first.wait_for_exit(1s) is not none
    main_host().run_function(() => file_details.make_symlink("pump.md", "link.md"))
    second = start("link.md")
    expect word(second) == "Bolt"
    press(second, "++[", "Nothing to go back to")
    expect word(second) == "threadlocker"

    write_file("copy.md", sample)
    expect word(start("copy.md")) == "CP-40"
  })
}
