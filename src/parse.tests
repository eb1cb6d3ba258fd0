import ./window { Window, shown }

const steps = "1. ```\n   reboot\n   ```\n2. Wait."

fn between_headings(middle: Str) -> Text { "### A\n{middle}\n### B" }

test "an example that opens on a step's line comes beneath its number, and ends at its backticks" {
  var window =
    Window.new(between_headings(steps.replace("1. ```", each("1. ```", "1. ```sh"))), 30, 20)
  expect window.text() == "A\n\n1.\n\n  reboot\n\n2. Wait.\n\nB"
  window.press("--")
  expect window.text() == "    ▸ A\n      B"
}

test "its caption is the step's text" {
  var window = Window.new(between_headings(steps.replace("1. ```", "1. ```Run as root")), 30, 20)
  expect window.text() == "A\n\n1. Run as root\n\n  reboot\n\n2. Wait.\n\nB"
  window.press("/as root\r")
  expect window.status().starts_with("Match 1 of 1")
}

test "an example can open on a bullet's line, or in a note" {
  expect shown(between_headings("- ```\n  reboot\n  ```\n- Wait."), 30)
    == "A\n\n•\n\n  reboot\n\n• Wait.\n\nB"
  expect shown(between_headings("> {steps.replace("\n", "\n> ")}"), 30)
    == "A\n\n▌ 1.\n▌\n▌   reboot\n▌\n▌ 2. Wait.\n\nB"
}

// What comes before the item, and how far that indents it.
table Lead | lines: Str   | indent: Str {
  nothing  | ""           | ""
  prose    | "Do this:\n" | ""
  step     | "1. First\n" | ""
  bullet   | "- First\n"  | ""
  nested   | "1. First\n" | "   "
}

table ItemMark | written: Str {
  dash         | "- "
  star         | "* "
  plus         | "+   "
  first        | "1. "
  later        | "12) "
  wide         | "2.\u{3000}"
}

table Label | written: Str        | is_caption: Bool {
  nothing   | ""                  | false
  language  | "sh"                | false
  spaced    | " c++ "             | false
  caption   | "Run it. *As* root" | true
}

const example_lines: List<Text> = ["a  b", "  c", "", "# d", "- e", "1. ```", "| f |", "```", "> g"]
const endings: List<Text> = ["", "\n2. Wait.", "\n- Wait.", "\nWait.", "\n\n      Wait."]

data ItemExample { lead: Lead, mark: ItemMark, label: Label, lines: List<u8>, ending: u8 }

// Writes the example on its item's line, or else on the next, under an item that says "X" or the
// caption.
fn ItemExample.written(self, is_on_item: Bool) -> Text {
  item = "{@lead.indent}{@mark.written}"
  margin = " ".repeat(item.char_count() + item.count("\u{3000}"))
  var text = if is_on_item {
    "{@lead.lines}{item}````{@label.written}"
  } else {
    "{@lead.lines}\n{item}{if @label.is_caption { @label.written } else { "X" }}\n{margin}````"
  }

  for pick in @lines.first_items(4) {
    text.add("\n{margin}{example_lines[pick % example_lines.size]}")
  }

  "{text}\n{margin}reboot\n{margin}````{endings[@ending % endings.size]}"
}

type Columns = Int where 16 <= it <= 40

test "an example looks the same on its item's line as on the next, and so does all that follows" (
  examples: List<(ItemExample, Bool)>,
  columns: Columns,
) {
  var windows = [true, false].map(is_on_item => {
    parts = examples.first_items(3).map(((example, is_in_note)) => {
      text = example.written(is_on_item)
      if is_in_note { "> {text.replace("\n", "\n> ")}" } else { text }
    })

    Window.new(between_headings(parts.join("\n### C\n")), columns, 100)
  })

  for keys in ["", "-", "-"] {
    for edit window in windows { window.press(keys) }
    expect windows[0].text() == windows[1].text().replace(" X", "")
  }
}

test "a step keeps its number above its example at any width, even if that's empty or unclosed" {
  columns = each(1..=12)
  (source, text) = each(
    ("12. ```\n    a\n    ```\nb", "12.ab"),
    ("12. ```\n    ```\nb", "12.b"),
    ("12. ```\n    a\n# b", "12.a#b"),
    ("12. ```", "12."),
  )

  var window = Window.new(source, columns, 20)
  expect window.text().replace("↪", "").words().list().join("") == text
  window.press("G--++g")
  expect window.word() == "12."
}

test "a bullet stands above its example if there's room, and is left out if that's empty" {
  source = "- ```\n  ab\n  cd\n  ```\n- ```\n  ```\n- Go"
  expect shown(source, each(20, 4)) == "•\n\n  ab\n  cd\n\n• Go"
  expect shown(source, 3) == " ab\n cd\n\nGo"
  var window = Window.new(source, 20, 24)
  window.press("-")
  expect window.text() == "•\n\n  ab …\n\n• Go"
}

test "a caption of only invisible words still has its words" {
  expect parse("{each("", "- ")}```\u{200b} \u{200b}\na").text == "\u{200b} \u{200b}\na\n"
}

test "backticks that close on an item's own line open no example" {
  expect shown("1. ```a``` b\n2. c ```\n# d", 30) == "1. ``a`` b\n2. c ```\n\nd\n━"
}
