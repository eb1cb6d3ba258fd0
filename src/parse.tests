import ./window { Window, shown }

const steps = "1. ```\n   reboot\n   ```\n2. Wait."

fn between_headings(middle: Str) -> Text { "### A\n{middle}\n### B" }

test "an example that opens on a step's line comes beneath its number, and ends at its backticks" {
  var window =
    Window.new(between_headings(steps.replace("1. ```", each("1. ```", "1. ```sh"))), 30, 20)
  expect window.text() == "A\n\n1.\n\n  reboot\n\n2. Wait.\n\nB"
  window.press("--")
  expect window.text() == "    ▸ A\n      B"
}

test "its caption is the step's text" {
  var window = Window.new(between_headings(steps.replace("1. ```", "1. ```Run as root")), 30, 20)
  expect window.text() == "A\n\n1. Run as root\n\n  reboot\n\n2. Wait.\n\nB"
  window.press("/as root\r")
  expect window.status().starts_with("Match 1 of 1")
}

test "an example can open on a bullet's line, or in a note" {
  expect shown(between_headings("- ```\n  reboot\n  ```\n- Wait."), 30)
    == "A\n\n•\n\n  reboot\n\n• Wait.\n\nB"
  expect shown(between_headings("> {steps.replace("\n", "\n> ")}"), 30)
    == "A\n\n▌ 1.\n▌\n▌   reboot\n▌\n▌ 2. Wait.\n\nB"
}
