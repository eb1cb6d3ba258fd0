import ./window { shown }

test "paragraphs are rewrapped to the window" {
  source = "Close the\ninlet   valve.\n\n\nOpen the drain."
  expect shown(source, 40) == "Close the inlet valve.\n\nOpen the drain."
  expect shown(source, 15) == "Close the inlet\nvalve.\n\nOpen the drain."
}

test "a word that's wider than the window is broken, and none of it is lost" {
  expect shown("see centrifugal of", 5) == "see\ncentr\nifuga\nl of"
  expect shown("日本語です", 5) == "日本\n語で\nす"
  expect shown("cafe\u{301}s", 4) == "cafe\u{301}\ns"
}

test "a line doesn't break at a no-break space" { expect shown("to 10\u{a0}Nm", 6) == "to\n10 Nm" }

test "control characters in the file don't reach the terminal" {
  expect shown("\u{feff}a\x1b[2J\tb\r\nc\r\rd", 20) == "a\u{fffd}[2J b c\n\nd"
}

test "headings wrap, and the top two levels are underlined" {
  source = "# Pump care\nOil it.\n## Seals\n### Lip seals"
  expect shown(source, 20) == "Pump care\n━━━━━━━━━\n\nOil it.\n\nSeals\n─────\n\nLip seals"
  expect shown(source, 5).starts_with("Pump\ncare\n━━━━━\n")
}

test "a # that has no space or no title after it is ordinary text" {
  expect shown("#4 screw\n#\n####### x", 30) == "#4 screw # ####### x"
}
