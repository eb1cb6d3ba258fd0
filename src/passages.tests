import ./parse { parse }

// Which passage of the revised manual the one at this index has become.
fn carried(before: Str, index: Size, after: Str) -> Size? {
  parse(after).passages.find(parse(before).passages.identify(index))
}

test "each heading, paragraph, item, row and line of an example is a passage" {
  manual =
    parse("# A b\nc\nd\n\n- e\n  1. f\n> g\n\n|h|i|\n|-|-|\n| | |\n| |j|\n```k l\nm  n\n\no\n```")
  expect manual.passages.all.map(passage => "{manual.text_of(passage.words)}")
    == ["A b", "c d", "e", "1. f", "g", "h i", "j", "k l", "m n", "o"]
}

const forms: List<Text> = [
  "Undo the four bolts.",
  "Undo the\n**four**   bolts.",
  "Undo [the four](#x) `bolts.`",
  "Undo the four\u{a0}bolts.",
  "## Undo the four bolts. \{#undo}",
  "- Undo the four bolts.",
  "2. Undo the four bolts.",
  "13) Undo the\n    four bolts.",
  "> Undo the four\n> bolts.",
  "| Undo | the four | bolts. |",
  "```\n  Undo the  four bolts.\n```",
]

test "passages are alike whatever their marks, wrapping or step number" {
  expect carried(each(forms), 0, each(forms)) == 0
}

test "so are those that are wrapped where there's no space, or where the space is dropped" {
  (one, other) = each(
    ("Use anti-seize.", "Use anti-\nseize."),
    ("Use anti- seize.", "Use anti-\nseize."),
    ("The CP-40 pump", "The CP-\n40 pump"),
    ("Oil and/or grease", "Oil and/\nor grease"),
    ("Wait—it's hot", "Wait—\nit's hot"),
    ("M8ボルトを外す。次へ", "M8\nボルトを\n外す。\n次へ"),
    ("ボルト 外す", "ボルト\n外す"),
  )

  expect carried(one, 0, other) == 0 and carried(other, 0, one) == 0
}

test "any other difference is a change" {
  (one, other) = each(
    ("Drain it.", "Drain it fully."),
    ("Drain it.", "drain it."),
    ("Drain it.", "Drain it"),
    ("Drain it.", "Drain\n\nit."),
    ("Use 1 2 Nm", "Use 12 Nm"),
    ("Set to - 5", "Set to -5"),
    ("# 1. Seals", "# 2. Seals"),
    ("| 1. | Seals |", "| 2. | Seals |"),
    ("```\nrm logs/ old\n```", "```\nrm logs/old\n```"),
  )

  expect carried(one, 0, other) is none and carried(other, 0, one) is none
}

test "a passage is never taken for the same words in another procedure" {
  before = "# Pump\n## Removal\n1. Drain it.\n# Motor\n## Removal\n1. Drain it."
  after = "# Pump\n## Removal\n1. Empty it.\n# Motor\n## Removal\n1. Drain it."
  expect carried(before, 2, after) is none and carried(before, 5, after) == 5
}

// README.md's two rules for how a place keeps its word, plainly. So few words make many passages
// alike.
type Name = pump | motor | drain
type Depth = Int where 0 <= it <= 3

// A heading of this level, or at 0 a paragraph.
data Line { level: Depth, name: Name }

fn source_of(lines: [Line]) -> Text {
  lines.map(line => "{"#".repeat(line.level)} {line.name.name}").join("\n\n")
}

fn titles_above(lines: [Line], index: Size) -> List<Name> {
  var titles = List<Name>(), inner = 4
  for line in lines[..index + 1].reversed() {
    if 0 < line.level < inner {
      titles.push(line.name)
      inner = line.level
    }
  }

  titles
}

fn named(lines: [Line], name: Name) -> List<Size> {
  indexes: List<Size> = List.filled_by(lines.size, index => index)
  indexes.filter(index => lines[index].name == name)
}

fn plainly_carried(before: [Line], index: Size, after: [Line]) -> Size? {
  (were, are) = (named(before, before[index].name), named(after, before[index].name))
  if were.size == 1 and are.size == 1 { return are[0] }
  titles = titles_above(before, index)
  were_there = were.filter(at => titles_above(before, at) == titles)
  are_there = are.filter(at => titles_above(after, at) == titles)
  if were_there.size == are_there.size { are_there[try were_there.find(index)] } else { none }
}

type Edit = insert(u8, Line) | delete(u8) | swap(u8, u8)

test "revisions agree with a plain reading of the two rules" (
  lines: List<Line>,
  edits: List<Edit>,
) {
  before = lines.first_items(12)
  var after = copy before
  for change in edits.first_items(4) {
    match change {
      :insert(at, line) => after.insert(at % (after.size + 1), line)
      :delete(at) => if after.size > 0 { _ = after.remove(at % after.size) }
      :swap(a, b) => if after.size > 0 { after.swap(a % after.size, b % after.size) }
    }
  }

  for index in 0..before.size {
    expect carried(source_of(before), index, source_of(after))
      == plainly_carried(before, index, after)
  }
}
