// A helper for tests: manuals that several of them read, and ways to make more.
pub const sample: [u8] = embed "../samples/pump.md"

// Two procedures with the same title, and a step in common.
pub const pump_and_motor = """
  # Pump
  ## Removal
  1. Drain it.
  2. Undo the four bolts.
  # Motor
  ## Removal
  1. Drain it.
  2. Lift it clear.
  """

// A paragraph of the words w1, w2 and so on.
pub fn numbered_words(count: Size) -> Text { List.filled_by(count, i => "w{i + 1}").join(" ") }

// Returns the scrap that each generated number stands for.
pub fn picked(scraps: [Text], picks: [u8]) -> List<Text> {
  picks.map(pick => scraps[pick % scraps.size])
}

pub fn jumble(scraps: [Text], picks: [u8]) -> Text { picked(scraps, picks).join("") }
