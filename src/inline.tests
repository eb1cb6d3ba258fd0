import ./window { Window, shown }

test "a mark shows only its text, even inside a word" {
  window = Window.new("See ([[Lip\nseals]]), [the chart](#c) or `a  [[b]]`.", 60, 5)
  expect window.text() == "See (Lip seals), the chart or a [[b]]."
  expect window.underlined() == "Lip sealsthe chart"
}

test "what isn't a whole mark is shown as it's written" {
  for text in ["[[a] b", "[a](b.pdf)", "[a](#b c)", "[[ ]] [](#a)", "a ` ` b", "[1] ["] {
    expect shown(text, 40) == text
  }
}

test "a heading's name isn't shown, unless it's all there is" {
  expect shown("### Seals \{#s}\n### \{#t}", 40) == "Seals\n\n\{#t}"
}

test "a phrase is found though a word of it is bold" {
  var window = Window.new("Do **not** open it.", 30, 3)
  window.press("/do not open\r")
  expect window.matched() == "Do not open" and window.status().starts_with("Match 1 of 1")
}

// The first line's bold text, and its italic text.
fn stressed(window: Window) -> (Text, Text) {
  line = window.frame.runs()[0]
  (
    line.filter(run => run.style.bold).map(run => run.text).join(""),
    line.filter(run => run.style.italic).map(run => run.text).join(""),
  )
}

test "one asterisk is italic, two are bold and three are both, around a reference too" {
  source = "Do **not** open it. Read *the{each(" ", "\n")}[[Safety]] page*, then ***stop***."
  var window = Window.new("{source}\n# **Safety**", 60, 2)
  expect window.text() == "Do not open it. Read the Safety page, then stop."
  expect stressed(window) == ("notstop", "the Safety pagestop")
  window.press("\t\r")
  expect window.text() == "Safety"
}

test "emphasis opens and closes at the ends of words, and can nest" {
  (source, text, bold, italic) = each(
    ("(*a*), “**b**”! *c.* *(d)*", "(a), “b”! c. (d)", "b", "ac.(d)"),
    ("**`a *b*`** (*`--`*)", "a *b* (--)", "a *b*", "--"),
    ("**a *b* c** d", "a b c d", "a b c", "b"),
    ("**a *b*** c", "a b c", "a b", "b"),
    ("*a *b* c*", "a b c", "", "a b c"),
    ("*pre-\nand* post", "pre- and post", "", "pre- and"),
    ("*a *b* c", "*a b c", "", "b"),
    ("*a** 4*5 b*", "a** 4*5 b", "", "a** 4*5 b"),
    ("*[the **big** one](#a)*", "the big one", "big", "the big one"),
    ("*a[*](#b) c*", "a* c", "", "a* c"),
    ("to\u{a0}**10**\u{a0}Nm **<Esc>**", "to 10 Nm <Esc>", "10<Esc>", ""),
    ("**止。**次。*待*。後", "止。次。待。後", "止。", "待"),
  )

  window = Window.new(source, 40, 3)
  expect window.text() == text and stressed(window) == (bold, italic)
}

test "other asterisks, and all underscores, stay as they're written" {
  text = each(
    "Delete *.tmp and *.bak, or *.* if 2 * 3 or 4*5*6 is in __init__. Torque* is **dry.",
    "**a* b",
    "*a*** ****b****",
    "a*b* *c*d",
    "*a * *-b *",
    "*a\n\nb*",
    "Press \"*\" or (*), then \"*\".",
  )

  expect shown(text, 90) == text
  expect shown("| *a | b* |\n```\n*c*", 20) == "*a │ b*\n\n  *c*"
}

const phrases: List<Text> = [
  "A", "Do not", "É b. C", "日本", "`X *y*`", "[[A]]", "[B c](#a)", "“D”",
]

table Around | before: Str | after: Str {
  nothing    | ""          | ""
  brackets   | "("         | "),"
  quotes     | "\""        | ".\""
}

table Home | before: Str | after: Str {
  heading  | "# "        | " \{#a}"
  prose    | ""          | ""
  item     | "1. "       | ""
  note     | "> * "      | ""
  cell     | "| a |\n| " | "| b |"
}

type Stars = Int where 0 <= it <= 3
type Columns = Int where 2 <= it <= 40

test "emphasis changes neither the text on the screen nor what's found, at any zoom" (
  home: Home,
  picks: List<(u8, Around, Stars)>,
  columns: Columns,
) {
  var plain = "Z", marked = "Z"
  for (pick, around, count) in picks.first_items(8) {
    (phrase, stars) = (phrases[pick % phrases.size], "*".repeat(count))
    plain.add(" {around.before}{phrase}{around.after}")
    marked.add(" {around.before}{stars}{phrase}{stars}{around.after}")
  }

  var expected = Window.new("{home.before}{plain}{home.after}", columns, 60)
  var window = Window.new("{home.before}{marked}{home.after}", columns, 60)
  for keys in ["", "-", "-", "/{shown(plain, 200)}\r"] {
    expected.press(keys)
    window.press(keys)
    expect window.frame.text() == expected.frame.text() and window.matched() == expected.matched()
  }

  expect not window.matched().is_empty()
}
