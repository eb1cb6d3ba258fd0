import ./parse { parse }
import ./window { Window, shown }

// Words and lines

test "paragraphs are rewrapped to the window" {
  source = "Close the\ninlet   valve.\n\n\nOpen the drain."
  expect shown(source, 40) == "Close the inlet valve.\n\nOpen the drain."
  expect shown(source, 15) == "Close the inlet\nvalve.\n\nOpen the drain."
}

test "a word that's wider than the window is broken, and none of it is lost" {
  expect shown("see centrifugal of", 5) == "see\ncentr\nifuga\nl of"
  expect shown("日本語です", 5) == "日本\n語で\nす"
  expect shown("cafe\u{301}s", 4) == "cafe\u{301}\ns"
}

test "a cluster of letters that's wider than the room it has is broken too" {
  expect shown("स्त्री", 4) == "स्त्री"
  expect shown("स्त्री", 2) == "स्त्\nरी"
  expect shown("- स्त्री", 5) == "• स्त्र\n  ी"
}

test "a frame draws 16 characters of a cluster, and what follows it" {
  expect shown("क्षि{"\u{93f}".repeat(13)} a", 16) == "क्षि{"\u{93f}".repeat(12)}\na"
}

test "a line doesn't break at a no-break space" { expect shown("to 10\u{a0}Nm", 6) == "to\n10 Nm" }

test "nor does a line break at Unicode's other no-break spaces" {
  expect shown("to 10{each("\u{202f}", "\u{2007}")}Nm", 6) == "to\n10 Nm"
}

// Each kind of block

test "headings wrap, and the top two levels are underlined" {
  source = "# Pump care\nOil it.\n## Seals\n### Lip seals"
  expect shown(source, 20) == "Pump care\n━━━━━━━━━\n\nOil it.\n\nSeals\n─────\n\nLip seals"
  expect shown(source, 5).starts_with("Pump\ncare\n━━━━━\n")
}

test "list items hang beside their markers, and nest" {
  source = """
    9. Drain the pump
    casing.
       - Use a tray
         under it.

       Let it drip dry.
    10) Refit the plug.

    Done.
    """
  expect shown(source, 16) == """
    9. Drain the
       pump casing.
       • Use a tray
         under it.

       Let it drip
       dry.

    10) Refit the
        plug.

    Done.
    """
}

test "a narrow window takes back a list's indent, but keeps its numbers" {
  expect shown("- a\n  - b\n    - c d", 8) == "• a\n  • b\n  • c d"
  expect shown("100. Go on", 5) == "100.\nGo on"
}

test "a note has a bar down its side, and can hold paragraphs and lists" {
  source = "> Warning: the casing\n> is hot.\n>\n> - Wear thick gloves.\n\n> Another."
  expect shown(source, 16) == """
    ▌ Warning: the
    ▌ casing is hot.
    ▌
    ▌ • Wear thick
    ▌   gloves.

    ▌ Another.
    """
}

test "a line of an example that's too long goes on after an arrow" {
  expect shown("```\npumpctl --rate 40 --ramp\n```", 14) == "  pumpctl\n↪ --rate 40\n↪ --ramp"
}

test "a bullet stands above its example if there's room, and is left out if that's empty" {
  source = "- ```\n  ab\n  cd\n  ```\n- ```\n  ```\n- Go"
  expect shown(source, each(20, 4)) == "•\n\n  ab\n  cd\n\n• Go"
  expect shown(source, 3) == " ab\n cd\n\nGo"
  var window = Window.new(source, 20, 24)
  window.press("-")
  expect window.text() == "•\n\n  ab …\n\n• Go"
}

test "a margin always leaves room for a wide character" {
  for columns in 2..=8 {
    expect shown("```\n日\n```", columns).contains("日")
    expect shown("> - a\n>\n>   日", columns).contains("日")
  }
}

test "a page knows the lines of each table that's in columns, and of its header" {
  source = "Intro\n\n| a | b c |\n| 1 | 2 |\n| 3 | 4 |\n\n> | d |\n> | 5 |\n>\n> Note\n\n| alone |"
  wide = lay_out(parse(source), 20, Detail {})
  first = GridLines { start: 2, body: 4, end: 6 }
  expect wide.grids == [first, GridLines { start: 7, body: 9, end: 10 }]
  for line in -1..=6 {
    expect wide.grid_at(line) == if 2 <= line < 6 { first } else { none }
  }

  // A header can wrap. A stack has none to pin, and nor has a table that the zoom shortens.
  expect lay_out(parse(source), 3, Detail {}).grids[0].header().size() == 3
  expect lay_out(parse("| a | b |\n| 1 | 2 |\n| 3 | 4 |"), 2, Detail {}).grids.is_empty()
  expect lay_out(parse("| |\n| 1 |\n| 2 |"), 20, Detail { zoom: :sentences }).grids.is_empty()
}
