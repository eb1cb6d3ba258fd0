import ./window { Window, shown }

test "a mark shows only its text, even inside a word" {
  window = Window.new("See ([[Lip\nseals]]), [the chart](#c) or `a  [[b]]`.", 60, 5)
  expect window.text() == "See (Lip seals), the chart or a [[b]]."
  expect window.underlined() == "Lip sealsthe chart"
}

test "what isn't a whole mark is shown as it's written" {
  for text in ["[[a] b", "[a](b.pdf)", "[a](#b c)", "[[ ]] [](#a)", "a ` ` b", "[1] ["] {
    expect shown(text, 40) == text
  }
}

test "a heading's name isn't shown, unless it's all there is" {
  expect shown("### Seals \{#s}\n### \{#t}", 40) == "Seals\n\n\{#t}"
}

test "a phrase is found though a word of it is bold" {
  var window = Window.new("Do **not** open it.", 30, 3)
  window.press("/do not open\r")
  expect window.matched() == "Do not open" and window.status().starts_with("Match 1 of 1")
}
