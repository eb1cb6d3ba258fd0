import unicode
import ./parse { parse }
import ./window { Window, shown }

test "paragraphs are rewrapped to the window" {
  source = "Close the\ninlet   valve.\n\n\nOpen the drain."
  expect shown(source, 40) == "Close the inlet valve.\n\nOpen the drain."
  expect shown(source, 15) == "Close the inlet\nvalve.\n\nOpen the drain."
}

test "a word that's wider than the window is broken, and none of it is lost" {
  expect shown("see centrifugal of", 5) == "see\ncentr\nifuga\nl of"
  expect shown("日本語です", 5) == "日本\n語で\nす"
  expect shown("cafe\u{301}s", 4) == "cafe\u{301}\ns"
}

test "a cluster of letters that's wider than the room it has is broken too" {
  expect shown("स्त्री", 4) == "स्त्री"
  expect shown("स्त्री", 2) == "स्त्\nरी"
  expect shown("- स्त्री", 5) == "• स्त्र\n  ी"
}

test "a frame draws 16 characters of a cluster, and what follows it" {
  expect shown("क्षि{"\u{93f}".repeat(13)} a", 16) == "क्षि{"\u{93f}".repeat(12)}\na"
}

test "a line doesn't break at a no-break space" { expect shown("to 10\u{a0}Nm", 6) == "to\n10 Nm" }

test "control characters in the file don't reach the terminal" {
  expect shown("\u{feff}a\x1b[2J\tb\r\nc\r\rd", 20) == "a\u{fffd}[2J b c\n\nd"
}

test "headings wrap, and the top two levels are underlined" {
  source = "# Pump care\nOil it.\n## Seals\n### Lip seals"
  expect shown(source, 20) == "Pump care\n━━━━━━━━━\n\nOil it.\n\nSeals\n─────\n\nLip seals"
  expect shown(source, 5).starts_with("Pump\ncare\n━━━━━\n")
}

test "a # that has no space or no title after it is ordinary text" {
  expect shown("#4 screw\n#\n####### x", 30) == "#4 screw # ####### x"
}

test "list items hang beside their markers, and nest" {
  source = """
    9. Drain the pump
    casing.
       - Use a tray
         under it.

       Let it drip dry.
    10) Refit the plug.

    Done.
    """
  expect shown(source, 16) == """
    9. Drain the
       pump casing.
       • Use a tray
         under it.

       Let it drip
       dry.

    10) Refit the
        plug.

    Done.
    """
}

test "a narrow window takes back a list's indent, but keeps its numbers" {
  expect shown("- a\n  - b\n    - c d", 8) == "• a\n  • b\n  • c d"
  expect shown("100. Go on", 5) == "100.\nGo on"
}

test "a number that ends a wrapped sentence doesn't begin a list" {
  expect shown("Set it to\n10. Then wait.", 30) == "Set it to 10. Then wait."
  expect shown("Steps:\n1. Wait.", 30) == "Steps:\n\n1. Wait."
  expect shown("-5 is cold\n1.5 mm", 30) == "-5 is cold 1.5 mm"
}

test "a note has a bar down its side, and can hold paragraphs and lists" {
  source = "> Warning: the casing\n> is hot.\n>\n> - Wear thick gloves.\n\n> Another."
  expect shown(source, 16) == """
    ▌ Warning: the
    ▌ casing is hot.
    ▌
    ▌ • Wear thick
    ▌   gloves.

    ▌ Another.
    """
}

test "a note's first word gives its bar a color" {
  colors = ["> WARNING! a", "> Caution: a", "> Warnings are red"].map(source => {
    Window.new(source, 20, 3).frame.runs()[0][0].style.color
  })

  expect colors == [:red, :yellow, :blue]
}

test "an example keeps its lines and spacing, and its marks mean nothing" {
  source = "Run:\n```sh\n\n# set  it\n\n\t- up\n```\nDone."
  expect shown(source, 20) == "Run:\n\n  # set  it\n\n      - up\n\nDone."
}

test "a line of an example that's too long goes on after an arrow" {
  expect shown("```\npumpctl --rate 40 --ramp\n```", 14) == "  pumpctl\n↪ --rate 40\n↪ --ramp"
}

test "an example ends at a fence as long as its first, or at the end of the file" {
  expect shown("````\n```\n````\na", 20) == "  ```\n\na"
  expect shown("  ```\n   a\n b", 20) == "   a\n  b"
  expect shown("a\n```\n\n```\nb\n```", 20) == "a\n\nb"
}

test "a margin always leaves room for a wide character" {
  for columns in 2..=8 {
    expect shown("```\n日\n```", columns).contains("日")
    expect shown("> - a\n>\n>   日", columns).contains("日")
  }
}

test "a greater-than sign before a value doesn't begin a note" {
  expect shown("Stop at\n>10 bar.", 30) == "Stop at >10 bar."
}

test "a number that ends a wrapped sentence in a step doesn't begin another step" {
  expect shown("1. Set it to\n   10. Then wait.\n2. Go.", 40)
    == "1. Set it to 10. Then wait.\n2. Go."
  expect shown("1. Do:\n   1. This.\n   2. That.", 40) == "1. Do:\n   1. This.\n   2. That."
  expect shown("1. This.\n  2. That.", 40) == "1. This.\n   2. That."
}

table Setting | first: Str    | later: Str {
  paragraph   | ""            | ""
  bullet      | "- "          | "  "
  step        | "12. "        | "    "
  nested      | "1. a\n   - " | "     "
  under_step  | "1. a\n\n   " | "   "
  in_note     | "> "          | "> "
  noted_step  | "> 1) "       | ">    "
}

// A line that begins with "1." does begin a list, as NOTES.md says.
const prose: List<Text> = ["to", "Stop.", "0.", "2.", "10.", "3)", "1.5", "-5", ">10", "#4"]

test "where the file wraps its prose makes no difference to the screen" (
  setting: Setting,
  words: List<(u8, Bool)>,
) {
  var wrapped = "{setting.first}Set", unwrapped = "{setting.first}Set"
  for (pick, is_wrapped) in words {
    word = prose[pick % prose.size]
    unwrapped.add(" {word}")
    wrapped.add(if is_wrapped { "\n{setting.later}{word}" } else { " {word}" })
  }

  expect shown(wrapped, 40) == shown(unwrapped, 40)
}

// A soft hyphen can come anywhere in these, even inside a mark.
const hyphenable: List<Text> = [
  "main",
  "and",
  "É",
  "40",
  "日",
  "a-b",
  "(c)",
  "**do**",
  "`ls`",
  "[[Set]]",
  "[e](#set)",
  " ",
  "\u{a0}",
]

test "a file that's wrapped at soft hyphens is read as the same manual as one that isn't" (
  setting: Setting,
  words: List<(u8, u8, Bool)>,
  line_end: u8,
) {
  var wrapped = "# Set\n{setting.first}Go", unwrapped = "# Set\n{setting.first}Go"
  line_break = ["\n", "\r\n", "  \n"][line_end % 3]
  for (pick, cut, is_wrapped) in words {
    word = hyphenable[pick % hyphenable.size]
    before = word.first_bytes(cut % word.size)
    after = word[before.size..]

    // A line can't begin with a space that counts.
    can_wrap = is_wrapped and after != " "
    unwrapped.add("{before}\u{ad}{after}")
    wrapped.add("{before}\u{ad}{if can_wrap { "{line_break}{setting.later}" } else { "" }}{after}")
  }

  (one, other) = (parse(wrapped), parse(unwrapped))
  expect one.text == other.text and one.words == other.words and one.marks == other.marks
  expect one.passages.all == other.passages.all and shown(wrapped, 20) == shown(unwrapped, 20)
}

test "a warning is red though a comma follows its first word" {
  expect Window.new("> Danger, high voltage", 30, 3).frame.runs()[0][0].style.color == :red
}

test "no punctuation or symbol around a note's first word changes its color" {
  before = each("", "**", "_", "[!", "“", "⚠\u{fe0f} ", "\n> ")
  after = each(" ", ", ", ":", "—", "\u{a0}: ", "** ", "]\n> ")
  word = each("DANGER", "Warning", "Caution", "important", "Warnings")
  colors = ["> {word} hot", "> {before}{word}{after}hot"].map(source => {
    Window.new(source, 30, 3).frame.runs()[0][0].style.color
  })

  expect colors[0] == colors[1]
}

test "tabs line up after wide and accented letters" {
  expect shown("```\n日本\tx\ne\u{301}\tx", 20) == "  日本    x\n  e\u{301}   x"
}

test "nor does a line break at Unicode's other no-break spaces" {
  expect shown("to 10{each("\u{202f}", "\u{2007}")}Nm", 6) == "to\n10 Nm"
}

test "words after an example's opening backticks are its caption" {
  var window = Window.new("```Run as root only\nreboot\n```", 30, 5)
  expect window.text() == "Run as root only\n\n  reboot"
  window.press("/as root\r")
  expect window.status().starts_with("Match 1 of 1")
  expect shown("```{each("sh", " c++ ", "sh\u{a0}")}\nreboot\n```", 30) == "  reboot"
}

test "a caption looks like a paragraph above its example, wherever that is and at any zoom" {
  setting = each(Setting.all)
  caption = each("sh -e", "Stop. Then *wait* for [[it]].", "as\u{a0}root", "止める。待つ。")
  rest = each("\nreboot\nnow\n```\n  Done.", "\n```", "")
  var windows = ["```{caption}{rest}", "\n{caption}\n```{rest}"].map(lines => {
    Window.new("{setting.first}Do{"\n{lines}".replace("\n", "\n{setting.later}")}", 20, 20)
  })

  for keys in ["", "\t", "-", "-"] {
    for edit window in windows { window.press(keys) }
    expect windows[0].text() == windows[1].text()
    expect windows[0].frame.runs() == windows[1].frame.runs()
  }
}

test "an ideographic space takes two columns in an example" {
  expect shown("```\n圧力\u{3000}2.1\nflow  3.4", 20) == "  圧力  2.1\n  flow  3.4"
}

test "every kind of space keeps its width in an example, wherever it's written" {
  setting = each(Setting.all)
  line = each("a_b", "__b", "a__\tb")
  source = "{setting.first}Do\n{setting.later}```\n{setting.later}{line}"
  for code in 0xa1..=0x3000 {
    space = Char.of(u32(code)) else continue
    if unicode.category(space) is not :space_separator { continue }
    expect shown(source.replace("_", "{space}"), 30)
      == shown(source.replace("_", " ".repeat(unicode.char_width(space))), 30)
  }
}

test "outside an example, an ideographic space is like any other" {
  source = "#_A_\{#a}\n-_a_b\n_-_c\n_\n>_d\n>_\n>_1._e\n\n|_f_|\n|_---_|"
  expect shown(source.replace("_", "\u{3000}"), 30) == shown(source.replace("_", " "), 30)
}

test "a page knows the lines of each table that's in columns, and of its header" {
  source = "Intro\n\n| a | b c |\n| 1 | 2 |\n| 3 | 4 |\n\n> | d |\n> | 5 |\n>\n> Note\n\n| alone |"
  wide = lay_out(parse(source), 20, Detail {})
  first = GridLines { start: 2, body: 4, end: 6 }
  expect wide.grids == [first, GridLines { start: 7, body: 9, end: 10 }]
  for line in -1..=6 {
    expect wide.grid_at(line) == if 2 <= line < 6 { first } else { none }
  }

  // A header can wrap. A stack has none to pin, and nor has a table that the zoom shortens.
  expect lay_out(parse(source), 3, Detail {}).grids[0].header().size() == 3
  expect lay_out(parse("| a | b |\n| 1 | 2 |\n| 3 | 4 |"), 2, Detail {}).grids.is_empty()
  expect lay_out(parse("| |\n| 1 |\n| 2 |"), 20, Detail { zoom: :sentences }).grids.is_empty()
}
