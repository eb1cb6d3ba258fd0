import ./window { Window }

// Presses Enter on the reference, and returns the heading that it opens. One that opens none has to
// be red, say so and stay put.
fn opened(reference: Str, headings: [Str]) -> Text? {
  var window = Window.new("{reference}\n### {headings.join("\n### ")}", 60, 2)
  before = window.app.reader.spot
  is_red = window.frame.runs()[0].any(run => run.style.color is :red)
  window.press("\r")
  expect window.status().starts_with("No such heading") == is_red
  expect (window.app.reader.spot == before) == is_red
  if is_red { none } else { window.text() }
}

test "leaving out punctuation doesn't turn one number into another" {
  headings = ["11.2 Fuses", "Step 1.5", "What's inside?"]
  expect opened(each("[[1.12 Fuses]]", "[a](#1.12-fuses)", "[[Step 15]]"), headings) is none
  expect opened(each("[b](#112-fuses)", "[[11.2 fuses]]"), headings) == "11.2 Fuses"
  expect opened("[[Whats inside]]", headings) == "What's inside?"
}
