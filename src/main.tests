// These tests run the real main on a fake terminal. Time is simulated, so waiting takes no time.
import sockets { FakeSignals }
import system { FakeDisk, FakeEnv, FakeLog, FakeStdin, FakeStdout }
import unix { FakeTerminal }

fn disk_with_manual() -> FakeDisk {
  var disk = FakeDisk.new()
  disk.write_file("pump.txt", "Close the valve.")
  disk
}

with Env = FakeEnv { arguments: ["pump.txt"] },
  Fs, Disk, FileInfo, FileControl = disk_with_manual(),
  Log = FakeLog.new(),
  Signals = FakeSignals.new(),
  Stdin = FakeStdin { input: [], stays_open: true },
  Stdout, Console = FakeStdout.new(),
  Terminal = FakeTerminal.new()

test "q quits, and the terminal is put back" {
  run_as_written()  // If the q were lost, the program would rightly keep running.
  Stdin.after(1s, "q")
  expect main() == 0 and Terminal.mode is :normal
  expect Stdout.out.contains("valve")
}

test "Ctrl-C isn't a success" {
  run_as_written()
  Stdin.after(1s, "\x03")
  expect main() == 130
}

test "the terminal is put back after SIGTERM" {
  run_as_written()
  Signals.after(1s, :term)
  _ = main()
  expect Terminal.mode is :normal and Signals.exit_signal == :term
}

test "a file that isn't UTF-8 can still be read" {
  run_as_written()
  Fs.write_file("pump.txt", concat(["Heat to 90", [0xb0], "C slowly."]))
  Stdin.after(1s, "q")
  expect main() == 0 and Stdout.out.contains("slowly")
}

test "it says so if there's no terminal" {
  run_as_written()
  Terminal.attached = false
  expect main() == 1 and Log.lines.any(line => line.contains("can't use the terminal"))
}

test "it says so if the file is missing" {
  run_as_written()
  Fs.files.clear()
  expect main() == 1 and Log.lines.any(line => line.contains("no such file"))
}

test "it says so if the file is blank" {
  run_as_written()
  Fs.write_file("pump.txt", " \n\n")
  expect main() == 1 and Log.lines.any(line => line.contains("no text"))
}
