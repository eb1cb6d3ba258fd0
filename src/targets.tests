import ./manual { Level }
import ./sources { jumble }
import ./window { Window, shown }

// Presses Enter on the reference, and returns the heading that it opens. One that opens none has to
// be red, say so and stay put.
fn opened(reference: Str, headings: [Str]) -> Text? {
  var window = Window.new("{reference}\n### {headings.join("\n### ")}", 60, 2)
  before = window.app.reader.spot
  is_red = window.frame.runs()[0].any(run => run.style.color is :red)
  window.press("\r")
  expect window.status().starts_with("No such heading") == is_red
  expect (window.app.reader.spot == before) == is_red
  if is_red { none } else { window.text() }
}

// Follows each reference and comes back, and returns the titles above each place that it opened.
// The manual mustn't begin with a reference.
fn followed(source: Str) -> List<Text> {
  var window = Window.new(source, 60, 10), sections = List<Text>()
  for _ in 0..window.app.reader.manual.marks.count(mark => mark.kind is :reference(_)) {
    window.press("\t")
    before = window.app.reader.spot
    window.press("\r")
    sections.push(window.section())
    window.press("[")
    expect window.app.reader.spot == before
  }

  sections
}

// Numbers and punctuation

test "leaving out punctuation doesn't turn one number into another" {
  headings = ["11.2 Fuses", "Step 1.5", "What's inside?"]
  expect opened(each("[[1.12 Fuses]]", "[a](#1.12-fuses)", "[[Step 15]]"), headings) is none
  expect opened(each("[b](#112-fuses)", "[[11.2 fuses]]"), headings) == "11.2 Fuses"
  expect opened("[[Whats inside]]", headings) == "What's inside?"
}

test "nor does it turn one Roman number into another" {
  expect opened(each("[[Phase III]]", "[a](#phase-ii/i)"), ["Phase I/II"]) is none
}

// Each is another number, though many have the same digits.
const numbered: List<Text> = [
  "112", "1.12", "11.2", "1.1.2", "1,12", "1/12", "1:12", "1-12", "1 12", "1-1.2", "-112", ".112",
  "-.112", "±112", "112½", "112²", "①", "②", "XIV", "X.IV", "XI.V", "X.I.V", "X/IV", "X-IV",
]

test "a reference opens the heading with its own number, and no other" {
  number = numbered[each(0..numbered.size)]
  (title, reference) = each(
    ("N Fuses?", "[[N fuses]]"),
    ("N. Fuses", "[[N Fuses]]"),
    ("Step (N)", "[[Step N]]"),
    ("N Fuses", "[[#N fuses]]"),
  )

  own = title.replace("N", number)
  others = numbered.filter(other => other != number).map(other => title.replace("N", other))
  expect opened(reference.replace("N", number), others) is none
  expect opened(reference.replace("N", number), others + [own]) == own
}

test "only a # target with no punctuation between its digits can open another number" {
  number = each("112", "1.12", "11.2", "1.1.2", "1,12", "1/12", "1-12", "1-1.2", "112½", "②")
  others = numbered.filter(other => other.replace(" ", "-") != number).map(other => "{other} Fuses")
  expect (opened("[a](#{number}-fuses)", others) is not none) == (number == "112")

  // Even that one prefers its own.
  expect opened("[a](#{number}-fuses)", others + ["{number} Fuses"]) == "{number} Fuses"
}

test "punctuation that's no part of a number can be left out" {
  (reference, heading) = each(
    ("[[CP 40]]", "CP-40"),
    ("[[5 V rail]]", "+5 V rail"),
    ("[[Fig 1.5]]", "Fig. 1.5."),
    ("[[IV DC IO]]", "IV. D.C. I/O"),
    ("[a](#step-3-10-20-bar)", "Step 3: 10-20 bar"),
    ("[a](#-15-tools)", "🔧 1.5 Tools"),
    ("[a](#phase-iii)", "Phase I/II"),
    ("[a](#phase-i/ii-tests)", "Phase I/II: tests"),
  )

  expect opened(reference, [heading]) == heading
}

// Exact matches before loose ones

test "a heading's name outranks another's title" {
  expect opened("[x](#seals)", ["Seals", "Gaskets \{#seals}"]) == "Gaskets"
}

test "an exact name or title beats an earlier one in another case or with other accents" {
  headings = [
    "Option -r",
    "Option -R",
    "5 mW",
    "5 MW",
    "Resume",
    "Résumé",
    "Read \{#r}",
    "Reset \{#R}",
    "Seals",
    "Gaskets \{#seals}",
  ]

  (reference, heading) = each(
    ("[[Option -R]]", "Option -R"),
    ("[[5 MW]]", "5 MW"),
    ("[[Résumé]]", "Résumé"),
    ("[x](#R)", "Reset"),
    ("[[Option -r]]", "Option -r"),
    ("[x](#r)", "Read"),
    ("[[OPTION -R]]", "Option -r"),
    ("[[Seals]]", "Seals"),
    ("[x](#seals)", "Gaskets"),
  )

  expect opened(reference, headings) == heading
}

// No two are the same, though each resembles the others.
const lookalikes: List<Text> = [
  "Re-set",
  "re-set",
  "RE-SET",
  "Ré-set",
  "Rè-set",
  "Re–set",
  "Ｒe-set",
  "Re-set?",
  "Re-set!",
  "Re-ſet",
  "Re-s\u{200c}et",
]

type Lookalike = Int where 0 <= it < 11

// Ways to write the same letters, case, accents and punctuation.
type Writing = plain | bold | spaced | decomposed | hyphenated

fn Writing.of_title(self, lookalike: Text) -> Text {
  match self {
    :plain => "{lookalike} it"
    :bold => "**{lookalike}** *it*"
    :spaced => " {lookalike} \u{a0} it "
    :decomposed => "{lookalike.replace("é", "e\u{301}")} it"
    :hyphenated => "{lookalike} i\u{ad}t"
  }
}

test "a reference that repeats a title opens it, however either is written" (
  others: List<(Lookalike, Writing)>,
  own: Lookalike,
  writings: (Writing, Writing),
) {
  title = writings.0.of_title(lookalikes[own])
  headings = others
    .filter(((other, _)) => other != own)
    .map(((other, writing)) => writing.of_title(lookalikes[other]))
  reference = "[[{writings.1.of_title(lookalikes[own])}]]"
  expect opened(reference, headings + [title]) == shown("### {title}", 60)
}

test "among any lookalikes, an exact name comes first and then an exact title" (
  drawn: List<(Lookalike, Lookalike?)>,
  wanted: Lookalike,
  is_fragment: Bool,
) {
  var source = if is_fragment { "[x](#{lookalikes[wanted]})" } else { "[[{lookalikes[wanted]}]]" }
  for index, (title, name) in drawn {
    source.add("\n# {lookalikes[title]}")
    if name is some(given) { source.add(" \{#{lookalikes[given]}}") }
    source.add("\n{index}")
  }

  exact = drawn.find_where(((_, name)) => name == wanted)
    else drawn.find_where(((title, _)) => title == wanted)
    else return
  var window = Window.new(source, 60, 2)
  window.press("\rl")
  expect window.word() == "{exact}"
}

// Marks in a reference

test "a target is what its reference shows" {
  var window = Window.new("[[**C++**]]\n# C\n# *C++*", 30, 2)
  window.press("\r")
  expect window.text() == "C++"
}

test "backticks in a reference aren't shown, searched or part of its target" {
  source = """
    See [[`B-` terminal]], [[`--force`]] and [[`>`]].
    # `B+` terminal
    # `B-` terminal
    # Force
    # `--force`
    # `>`
    """
  expect followed(source) == ["B- terminal", "--force", ">"]
  var window = Window.new(source, 60, 2)
  expect window.text() == "See B- terminal, --force and >."
  window.press("/see B- terminal\r")
  expect window.status().starts_with("Match 1 of 1")
}

const scraps: List<Text> = ["`", "`", "`a`", "*", "**", " ", " ", "a", "B-", "+", ">", "(", "Go. "]

test "a reference's marks are read as a heading's are" (picks: List<u8>) {
  title = jumble(scraps, picks.first_items(12))
  if title.is_blank() { return }
  heading = shown("### {title}", 60)
  for reference in ["[[{title}]]", "[{title}](#a)"] {
    var window = Window.new(reference, 60, 3)
    expect window.text() == heading and window.underlined() == heading
    window.press("/{heading}\r")
    expect window.status().starts_with("Match 1 of 1")
  }

  expect opened("[[{title}]]", ["{heading.replace("`", "'").replace("*", "'")}?", title]) == heading
}

// The nearest of equal matches

const chapters = """
  See [[Removal]] first.
  # Pump
  ## Removal
  Drain it.
  ## Fitting
  Reverse [[Removal]].
  # Motor
  See [[removal]] or [this](#removal).
  ## Removal
  Lift it.
  ## Fitting
  Reverse [[Removal]].
  # Index
  [[Removal]]
  """

test "a title that several chapters have leads to the reference's own, except from a # target" {
  expect followed(chapters)
    == ["Pump", "Pump", "Motor", "Pump", "Motor", "Pump"].map(chapter => "{chapter} › Removal")
}

test "a reference under no heading passes a similar title, and opens the first exact one" {
  var window = Window.new("[[C++]]\n# C\n# C++\nfirst\n# C++\nsecond", 30, 3)
  window.press("\rj")
  expect window.word() == "first"
}

test "when zoomed out, the nearest match is opened, and going back closes it" {
  source = """
    # Pump
    ## Removal
    Drain it.
    # Motor
    ## Fitting
    > Reverse [[Removal]]. Then test.
    ## Removal
    Isolate it. Lift it.
    """
  var window = Window.new(source, 40, 24)
  window.press("-\t\r")
  expect window.status().starts_with("Motor › Removal")
  expect window.text().ends_with("Isolate it. Lift it.")
  window.press("[")
  expect window.word() == "Removal." and window.text().ends_with("Isolate it. …")
}

test "a better match beats a nearer one" {
  sections = followed(chapters.replace("## Removal\nLift", "## REMOVAL\nLift"))
  expect sections[2] == "Motor › REMOVAL" and sections[4] == "Pump › Removal"
}

// Headings that match "Oil-cap", from the best match to none.
table Likeness | heading: Str {
  exact_name   | "x \{#Oil-cap}"
  exact_title  | "Oil-cap"
  folded_name  | "x \{#OIL-CAP}"
  folded_title | "oil-cáp"
  bare_title   | "Oil cap?"
  unrelated    | "Seals"
}

data Section { level: Level, likeness: Likeness }

// The headings that the one at this index is under, from itself outward.
fn ancestors(sections: [Section], index: Size) -> List<Size> {
  var found: List<Size> = [index]
  for earlier in reverse 0..index {
    if sections[earlier].level < sections[found[found.size - 1]].level { found.push(earlier) }
  }

  found
}

// README.md's rule, plainly. `own` is the heading that the reference is under, if that counts.
fn plainly_opened(sections: [Section], own: Size?) -> Size? {
  best = try sections.map(section => section.likeness).min_by(likeness => Int(likeness))
  if best is :unrelated { return none }
  indexes: List<Size> = List.filled_by(sections.size, index => index)
  matches = indexes.filter(index => sections[index].likeness == best)
  if own is some(index) {
    for scope in ancestors(sections, index) {
      if matches.first_where(at => ancestors(sections, at).has(scope)) is some(at) { return at }
    }
  }

  matches[0]
}

test "in any outline, a reference opens the nearest of its best matches" (
  drawn: List<(Level, Bool, Likeness)>,
  usual: Likeness,
) {
  // Many headings are alike, so that there's a choice to make.
  sections = drawn.first_items(12).map(((level, is_usual, other)) => {
    Section { level, likeness: if is_usual or Int(other) < Int(usual) - 1 { usual } else { other } }
  })

  var source = "top [[Oil-cap]] [x](#Oil-cap)"
  for index, section in sections {
    source.add("\n{"#".repeat(section.level)} {section.likeness.heading}")
    source.add("\n{index} [[Oil-cap]] [x](#Oil-cap)")
  }

  var window = Window.new(source, 60, 2)
  for position in 0..=sections.size {
    // It makes no difference where a # target is.
    for own in [Size.of(position - 1), none] {
      window.press("\t\r")
      if plainly_opened(sections, own) is some(index) {
        window.press("j")
        expect window.word() == "{index}"
        window.press("[")
      } else {
        expect window.status().starts_with("No such heading")
      }
    }
  }
}
