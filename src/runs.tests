// Whole runs of the real main, as processes on a simulated machine.
import file_details
import tasks
import extra/term_ui as ui
import extra/tui
import server/scenarios { HostProcess, becomes_true, main_host, start_command, write_file }
import ./main
import ./sources { pump_and_motor, sample }

fn screen(reader: HostProcess) -> tui.Frame {
  var pane = tui.Pane.new(80, 24, 0)
  _ = pane.push(reader.terminal_output().bytes)
  pane.frame(0)
}

// Types the keys, and waits for the screen to show the text.
fn press(reader: HostProcess, keys: Str, expected: Str) {
  reader.type_text(keys)
  expect becomes_true(1s, () => screen(reader).text().contains(expected))
}

fn start(file: Str) -> HostProcess {
  reader = start_command(file, has_terminal: true)
  press(reader, "", "Press ? for help")
  reader
}

fn word(reader: HostProcess) -> Text { ui.highlighted_text(screen(reader)) }

type Exit = quit | interrupt_in_help | terminate | hang_up

test "however a run ends, the next one resumes, even through a link" with scenarios {
  scenarios.run(main.main, autostart: false, settings: ["HOME=/home/ann"], () => {
    write_file("pump.md", sample)
    first = start("pump.md")
    press(first, "/threadlocker\r--", "headings")
    match each(Exit.all) {
      :quit => first.type_text("q")
      :interrupt_in_help => first.type_text("?G\x03")
      :terminate => first.signal(:term)
      :hang_up => first.signal(:hup)
    }

    expect first.wait_for_exit(1s) is not none
    main_host().run_function(() => file_details.make_symlink("pump.md", "link.md"))
    second = start("link.md")
    expect word(second) == "Bolt"
    press(second, "++[", "Nothing to go back to")
    expect word(second) == "threadlocker"

    write_file("copy.md", sample)
    expect word(start("copy.md")) == "CP-40"
  })
}

// What a new run lists, without the titles.
fn listed() -> List<Text> {
  reader = start("pump.md")
  press(reader, "'", "Bookmark 1 of")
  screen(reader).text().lines().filter_map(line => line.cut_text(": ").1).map(words => "{words}")
}

test "two windows see each other's bookmarks, and a killed one's changes stay" with scenarios {
  scenarios.run(main.main, autostart: false, settings: ["HOME=/home/ann"], () => {
    write_file("pump.md", pump_and_motor)
    (first, second) = (start("pump.md"), start("pump.md"))
    press(first, "/four\rm", "Bookmarked")
    press(second, "/lift\rm", "Bookmarked")
    for reader in [first, second] {
      press(reader, "'", "Removal: four bolts.\nRemoval: Lift it clear.")
    }

    press(first, "jd", "Bookmark removed")
    first.signal(:kill)
    second.type_text("q/motor\rq")
    expect second.wait_for_exit(1s) == 0
    expect word(start("pump.md")) == "Motor" and listed() == ["four bolts."]
  })
}

// Presses m on this phrase and quits, whatever goes wrong. Returns whether it said `success`.
fn try_to_toggle(reader: HostProcess, phrase: Str, success: Str) -> Bool {
  reader.type_text("/{phrase}\rm")
  is_saved = becomes_true(10s, () => screen(reader).text().contains(success))
  reader.type_text("q")
  _ = reader.wait_for_exit(10s)
  is_saved
}

test "whatever fails while two windows save, no bookmark that was saved is lost" with scenarios {
  set_time_limit(120s)
  scenarios.run(main.main, autostart: false, settings: ["HOME=/home/ann"], () => {
    write_file("pump.md", pump_and_motor)
    first = start("pump.md")
    press(first, "m/motor\rm", "Bookmarked")
    press(first, "/pump\r", "Match 1 of 1")  // That notice mustn't count for the next bookmark.
    second = start("pump.md")
    jobs = [(first, "lift", "Bookmarked"), (second, "motor", "Bookmark removed")]
    saved = simulate(() => tasks.map_index(2, i => try_to_toggle(jobs[i].0, jobs[i].1, jobs[i].2)))

    kept = listed()
    expect kept.has("Pump")
    if saved[0] { expect kept.has("Lift it clear.") }
    if saved[1] { expect not kept.has("Motor") }
  })
}

test "whatever fails while a revision is opened, its bookmarks are kept" with scenarios {
  set_time_limit(120s)
  scenarios.run(main.main, autostart: false, settings: ["HOME=/home/ann"], () => {
    write_file("pump.md", pump_and_motor)
    first = start("pump.md")
    expect try_to_toggle(first, "four", "Bookmarked")
    write_file("pump.md", "New.\n{pump_and_motor}")
    simulate(() => {
      reader = start_command("pump.md", has_terminal: true)
      reader.type_text("q")
      _ = reader.wait_for_exit(10s)
    })

    expect listed() == ["four bolts."]
  })
}
