// A place, described so that it can be found again in another revision of the manual. The top of
// position.stet sets it beside the other ways to say where the user is.
import ./manual { Manual }
import ./passages { Identity }

// An offset in a step's number, or in a passage's wording. It isn't a count of words, since
// wrapping can split one.
pub type Offset = in_number(Size) | in_wording(Size)

// `heading` is that of the place's section, if it has one.
pub data Anchor { passage: Identity, offset: Offset, heading: Identity? }

pub fn Anchor.of(manual: Manual, place: Size) -> Anchor {
  passages = manual.passages
  at = manual.word_at(place)
  index = passages.index_of(at)
  offset: Offset = if passages.all[index].has_number and at == passages.all[index].words.start {
    :in_number(place - manual.words[at].start)
  } else {
    :in_wording(passages.word_ends[at] - (manual.words[at].end - place))
  }

  first = manual.blocks[manual.section_at(place)]
  heading: Identity? = if first.shape is :heading(_) {
    passages.identify(passages.index_of(first.words.start))
  } else {
    none
  }

  Anchor { passage: passages.identify(index), offset, heading }
}

// Returns the place in this manual, or none if its passage has changed.
pub fn Anchor.find(self, manual: Manual) -> Size? {
  passage = manual.passages.all[try manual.passages.find(@passage)]
  match @offset {
    :in_number(offset) => {
      // The new number may be shorter.
      number = manual.words[passage.words.start]
      if passage.has_number { min(number.start + offset, number.end - 1) } else { none }
    }
    :in_wording(offset) => {
      ends = manual.passages.word_ends[passage.words.start..passage.words.end]
      at = ends.partition_point(end => end <= offset)
      word = try manual.words_in(passage.words).get(at)

      // An offset that was on a no-break space may now be just before the word.
      max(word.end - (ends[at] - offset), word.start)
    }
  }
}

// Returns the start of its section's heading, or none if it had none or that has changed.
pub fn Anchor.find_heading(self, manual: Manual) -> Size? {
  heading = manual.passages.all[try manual.passages.find(try @heading)]
  manual.words[heading.words.start].start
}

// Where to land if its passage has changed: on its heading, or else at the top.
pub fn Anchor.fallback(self, manual: Manual) -> Size { @find_heading(manual) else 0 }
