import ./drafts { Draft, Part }
import ./parse { parse }

// Marks a place with ^, and returns the revised manual's text from there to the end of its block.
fn landing(before: Str, after: Str) -> Text {
  place = parse(before).text.find('^') else panic("no place is marked")
  anchor = Anchor.of(parse(before.replace("^", "")), place)
  revised = parse(after)
  found = anchor.find(revised)
  rest = revised.text[(found else anchor.fallback(revised))..].cut('\n').0
  if found is none { "changed: {rest}" } else { rest }
}

expect landing("2. Undo the ^four bolts.", "3. Undo the\n**four** bolts.") == "four bolts."
expect landing("2. ^Undo it.", "- Undo it.") == "Undo it."

expect landing("Turn it, turn ^it, turn it.", "# A\n9. Turn it, turn it, turn it.")
  == "it, turn it."

expect landing("The CP-40 ^pump", "The CP-\n40 pump") == "pump"
expect landing("The CP-\n^40 pump", "The CP-40 pump") == "40 pump"
expect landing("Use 22^\u{a0}Nm", "Use 22 Nm") == "Nm"
expect landing("| a | b |\n| c | ^d |", "| c | d |\n| a | b |") == "d a b"

test "a place on a step's number follows it, and has changed if the number is gone" {
  expect landing("^2. Undo it.", "13. Undo it.") == "13. Undo it."
  expect landing("100^. Undo it.", "9. Undo it.") == ". Undo it."
  expect landing("^2. Undo it.", "- Undo it.") == "changed: Undo it."
  expect landing("^2. ```\n   go\n   ```", "1. Stop.\n3. ```\n   go\n   ```") == "3."
}

test "a changed place lands on its own section's heading, or else at the top" {
  pump = "Top\n# Pump\n## Seals\nOil ^them."
  expect landing(pump, "Top\n# Motor\n### Seals\nDry them.") == "changed: Seals"
  expect landing(pump, "Top\n# Pump\n## Gaskets\nDry them.") == "changed: Top"
  expect landing(pump, "Top\n# Motor\n## Seals\n# Fan\n## Seals") == "changed: Top"
  expect landing("Top\n# Pump\n## ^Seals", "Top\n# Pump\n## Gaskets") == "changed: Top"
  expect landing("Top\n\n^Oil it.", "New\n\nTop") == "changed: New"
}

test "in a manual that isn't revised, every place is found exactly" (parts: List<Part>) {
  source = Draft.of(parts.first_items(5)).source
  manual = parse("{source}{source}a \u{a0} b\u{a0}c- d 日。本 語")
  for word in manual.words {
    for place in word.start..word.end { expect Anchor.of(manual, place).find(manual) == place }
  }
}

// No two of a draft's words are the same, so the word itself shows whether a place has slid.
test "a place is found on the very word that was left, or not at all" (
  before: List<Part>,
  after: List<Part>,
  shared_count: u8,
) {
  manual = parse(Draft.of(before).source)
  revised = parse(Draft.of(before.first_items(shared_count % 8) + after).source)
  for word in manual.words {
    place = Anchor.of(manual, word.start).find(revised) else continue
    found = revised.words[revised.word_at(place)]
    expect revised.text[place..found.end] == manual.text[word.start..word.end]
  }
}
