import unicode
import ./window { Window, shown }

// Where a block is written: what begins its first line, and each later one.
table Setting | first: Str    | later: Str {
  paragraph   | ""            | ""
  bullet      | "- "          | "  "
  step        | "12. "        | "    "
  nested      | "1. a\n   - " | "     "
  under_step  | "1. a\n\n   " | "   "
  in_note     | "> "          | "> "
  noted_step  | "> 1) "       | ">    "
}

// Characters and spaces

test "control characters in the file don't reach the terminal" {
  expect shown("\u{feff}a\x1b[2J\tb\r\nc\r\rd", 20) == "a\u{fffd}[2J b c\n\nd"
}

test "outside an example, an ideographic space is like any other" {
  source = "#_A_\{#a}\n-_a_b\n_-_c\n_\n>_d\n>_\n>_1._e\n\n|_f_|\n|_---_|"
  expect shown(source.replace("_", "\u{3000}"), 30) == shown(source.replace("_", " "), 30)
}

// What begins a heading, a list or a note

test "a # that has no space or no title after it is ordinary text" {
  expect shown("#4 screw\n#\n####### x", 30) == "#4 screw # ####### x"
}

test "a greater-than sign before a value doesn't begin a note" {
  expect shown("Stop at\n>10 bar.", 30) == "Stop at >10 bar."
}

test "a number that ends a wrapped sentence doesn't begin a list" {
  expect shown("Set it to\n10. Then wait.", 30) == "Set it to 10. Then wait."
  expect shown("Steps:\n1. Wait.", 30) == "Steps:\n\n1. Wait."
  expect shown("-5 is cold\n1.5 mm", 30) == "-5 is cold 1.5 mm"
}

test "a number that ends a wrapped sentence in a step doesn't begin another step" {
  expect shown("1. Set it to\n   10. Then wait.\n2. Go.", 40)
    == "1. Set it to 10. Then wait.\n2. Go."
  expect shown("1. Do:\n   1. This.\n   2. That.", 40) == "1. Do:\n   1. This.\n   2. That."
  expect shown("1. This.\n  2. That.", 40) == "1. This.\n   2. That."
}

// Where the file is wrapped

// A line that begins with "1." does begin a list, as NOTES.md says.
const prose: List<Text> = ["to", "Stop.", "0.", "2.", "10.", "3)", "1.5", "-5", ">10", "#4"]

test "where the file wraps its prose makes no difference to the screen" (
  setting: Setting,
  words: List<(u8, Bool)>,
) {
  var wrapped = "{setting.first}Set", unwrapped = "{setting.first}Set"
  for (pick, is_wrapped) in words {
    word = prose[pick % prose.size]
    unwrapped.add(" {word}")
    wrapped.add(if is_wrapped { "\n{setting.later}{word}" } else { " {word}" })
  }

  expect shown(wrapped, 40) == shown(unwrapped, 40)
}

// A soft hyphen can come anywhere in these, even inside a mark.
const hyphenable: List<Text> = [
  "main",
  "and",
  "É",
  "40",
  "日",
  "a-b",
  "(c)",
  "**do**",
  "`ls`",
  "[[Set]]",
  "[e](#set)",
  " ",
  "\u{a0}",
]

test "a file that's wrapped at soft hyphens is read as the same manual as one that isn't" (
  setting: Setting,
  words: List<(u8, u8, Bool)>,
  line_end: u8,
) {
  var wrapped = "# Set\n{setting.first}Go", unwrapped = "# Set\n{setting.first}Go"
  line_break = ["\n", "\r\n", "  \n"][line_end % 3]
  for (pick, cut, is_wrapped) in words {
    word = hyphenable[pick % hyphenable.size]
    before = word.first_bytes(cut % word.size)
    after = word[before.size..]

    // A line can't begin with a space that counts.
    can_wrap = is_wrapped and after != " "
    unwrapped.add("{before}\u{ad}{after}")
    wrapped.add("{before}\u{ad}{if can_wrap { "{line_break}{setting.later}" } else { "" }}{after}")
  }

  (one, other) = (parse(wrapped), parse(unwrapped))
  expect one.text == other.text and one.words == other.words and one.marks == other.marks
  expect one.passages.all == other.passages.all and shown(wrapped, 20) == shown(unwrapped, 20)
}

// A note's tone

test "a note's first word gives its bar a color" {
  colors = ["> WARNING! a", "> Caution: a", "> Warnings are red"].map(source => {
    Window.new(source, 20, 3).frame.runs()[0][0].style.color
  })

  expect colors == [:red, :yellow, :blue]
}

test "a warning is red though a comma follows its first word" {
  expect Window.new("> Danger, high voltage", 30, 3).frame.runs()[0][0].style.color == :red
}

test "no punctuation or symbol around a note's first word changes its color" {
  before = each("", "**", "_", "[!", "“", "⚠\u{fe0f} ", "\n> ")
  after = each(" ", ", ", ":", "—", "\u{a0}: ", "** ", "]\n> ")
  word = each("DANGER", "Warning", "Caution", "important", "Warnings")
  colors = ["> {word} hot", "> {before}{word}{after}hot"].map(source => {
    Window.new(source, 30, 3).frame.runs()[0][0].style.color
  })

  expect colors[0] == colors[1]
}

// Examples

test "an example keeps its lines and spacing, and its marks mean nothing" {
  source = "Run:\n```sh\n\n# set  it\n\n\t- up\n```\nDone."
  expect shown(source, 20) == "Run:\n\n  # set  it\n\n      - up\n\nDone."
}

test "an example ends at a fence as long as its first, or at the end of the file" {
  expect shown("````\n```\n````\na", 20) == "  ```\n\na"
  expect shown("  ```\n   a\n b", 20) == "   a\n  b"
  expect shown("a\n```\n\n```\nb\n```", 20) == "a\n\nb"
}

test "tabs line up after wide and accented letters" {
  expect shown("```\n日本\tx\ne\u{301}\tx", 20) == "  日本    x\n  e\u{301}   x"
}

test "an ideographic space takes two columns in an example" {
  expect shown("```\n圧力\u{3000}2.1\nflow  3.4", 20) == "  圧力  2.1\n  flow  3.4"
}

test "every kind of space keeps its width in an example, wherever it's written" {
  setting = each(Setting.all)
  line = each("a_b", "__b", "a__\tb")
  source = "{setting.first}Do\n{setting.later}```\n{setting.later}{line}"
  for code in 0xa1..=0x3000 {
    space = Char.of(u32(code)) else continue
    if unicode.category(space) is not :space_separator { continue }
    expect shown(source.replace("_", "{space}"), 30)
      == shown(source.replace("_", " ".repeat(unicode.char_width(space))), 30)
  }
}

// An example's caption

test "words after an example's opening backticks are its caption" {
  var window = Window.new("```Run as root only\nreboot\n```", 30, 5)
  expect window.text() == "Run as root only\n\n  reboot"
  window.press("/as root\r")
  expect window.status().starts_with("Match 1 of 1")
  expect shown("```{each("sh", " c++ ", "sh\u{a0}")}\nreboot\n```", 30) == "  reboot"
}

test "a caption looks like a paragraph above its example, wherever that is and at any zoom" {
  setting = each(Setting.all)
  caption = each("sh -e", "Stop. Then *wait* for [[it]].", "as\u{a0}root", "止める。待つ。")
  rest = each("\nreboot\nnow\n```\n  Done.", "\n```", "")
  var windows = ["```{caption}{rest}", "\n{caption}\n```{rest}"].map(lines => {
    Window.new("{setting.first}Do{"\n{lines}".replace("\n", "\n{setting.later}")}", 20, 20)
  })

  for keys in ["", "\t", "-", "-"] {
    for edit window in windows { window.press(keys) }
    expect windows[0].text() == windows[1].text()
    expect windows[0].frame.runs() == windows[1].frame.runs()
  }
}

test "a caption of only invisible words still has its words" {
  expect parse("{each("", "- ")}```\u{200b} \u{200b}\na").text == "\u{200b} \u{200b}\na\n"
}

// An example that opens on an item's line

const steps = "1. ```\n   reboot\n   ```\n2. Wait."

fn between_headings(middle: Str) -> Text { "### A\n{middle}\n### B" }

test "an example that opens on a step's line comes beneath its number, and ends at its backticks" {
  var window =
    Window.new(between_headings(steps.replace("1. ```", each("1. ```", "1. ```sh"))), 30, 20)
  expect window.text() == "A\n\n1.\n\n  reboot\n\n2. Wait.\n\nB"
  window.press("--")
  expect window.text() == "    ▸ A\n      B"
}

test "its caption is the step's text" {
  var window = Window.new(between_headings(steps.replace("1. ```", "1. ```Run as root")), 30, 20)
  expect window.text() == "A\n\n1. Run as root\n\n  reboot\n\n2. Wait.\n\nB"
  window.press("/as root\r")
  expect window.status().starts_with("Match 1 of 1")
}

test "an example can open on a bullet's line, or in a note" {
  expect shown(between_headings("- ```\n  reboot\n  ```\n- Wait."), 30)
    == "A\n\n•\n\n  reboot\n\n• Wait.\n\nB"
  expect shown(between_headings("> {steps.replace("\n", "\n> ")}"), 30)
    == "A\n\n▌ 1.\n▌\n▌   reboot\n▌\n▌ 2. Wait.\n\nB"
}

test "backticks that close on an item's own line open no example" {
  expect shown("1. ```a``` b\n2. c ```\n# d", 30) == "1. ``a`` b\n2. c ```\n\nd\n━"
}

test "a step keeps its number above its example at any width, even if that's empty or unclosed" {
  columns = each(1..=12)
  (source, text) = each(
    ("12. ```\n    a\n    ```\nb", "12.ab"),
    ("12. ```\n    ```\nb", "12.b"),
    ("12. ```\n    a\n# b", "12.a#b"),
    ("12. ```", "12."),
  )

  var window = Window.new(source, columns, 20)
  expect window.text().replace("↪", "").words().list().join("") == text
  window.press("G--++g")
  expect window.word() == "12."
}

// What comes before the item, and how far that indents it.
table Lead | lines: Str   | indent: Str {
  nothing  | ""           | ""
  prose    | "Do this:\n" | ""
  step     | "1. First\n" | ""
  bullet   | "- First\n"  | ""
  nested   | "1. First\n" | "   "
}

table ItemMark | written: Str {
  dash         | "- "
  star         | "* "
  plus         | "+   "
  first        | "1. "
  later        | "12) "
  wide         | "2.\u{3000}"
}

table Label | written: Str        | is_caption: Bool {
  nothing   | ""                  | false
  language  | "sh"                | false
  spaced    | " c++ "             | false
  caption   | "Run it. *As* root" | true
}

const example_lines: List<Text> = ["a  b", "  c", "", "# d", "- e", "1. ```", "| f |", "```", "> g"]
const endings: List<Text> = ["", "\n2. Wait.", "\n- Wait.", "\nWait.", "\n\n      Wait."]

data ItemExample { lead: Lead, mark: ItemMark, label: Label, lines: List<u8>, ending: u8 }

// Writes the example on its item's line, or else on the next, under an item that says "X" or the
// caption.
fn ItemExample.written(self, is_on_item: Bool) -> Text {
  item = "{@lead.indent}{@mark.written}"
  margin = " ".repeat(item.char_count() + item.count("\u{3000}"))
  var text = if is_on_item {
    "{@lead.lines}{item}````{@label.written}"
  } else {
    "{@lead.lines}\n{item}{if @label.is_caption { @label.written } else { "X" }}\n{margin}````"
  }

  for pick in @lines.first_items(4) {
    text.add("\n{margin}{example_lines[pick % example_lines.size]}")
  }

  "{text}\n{margin}reboot\n{margin}````{endings[@ending % endings.size]}"
}

type Columns = Int where 16 <= it <= 40

test "an example looks the same on its item's line as on the next, and so does all that follows" (
  examples: List<(ItemExample, Bool)>,
  columns: Columns,
) {
  var windows = [true, false].map(is_on_item => {
    parts = examples.first_items(3).map(((example, is_in_note)) => {
      text = example.written(is_on_item)
      if is_in_note { "> {text.replace("\n", "\n> ")}" } else { text }
    })

    Window.new(between_headings(parts.join("\n### C\n")), columns, 100)
  })

  for keys in ["", "-", "-"] {
    for edit window in windows { window.press(keys) }
    expect windows[0].text() == windows[1].text().replace(" X", "")
  }
}
