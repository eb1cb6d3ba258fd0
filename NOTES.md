# Notes

## Open questions
None.

## Rules that must always hold
README.md gives their limits, which the owner has accepted.

1. The word I'm reading stays on screen, however I resize the window.
2. If I zoom out and back in, I'm on the same word.
3. At full zoom I can read and find every word of the manual, at any width. Only marks are left out,
   and nothing is cut off.
4. A phrase is found even when it wraps across lines or lies in a collapsed section, and I'm shown it.
5. A table is stacked only when its columns can't fit without breaking words. Marks never make one
   stack.
6. Going back puts me exactly where I was before the jump.
7. A reference never takes me to a section with another number. The one exception is a `#` target with
   no punctuation between its digits: `#112-fuses` leads to "11.2 Fuses", if there's no "112 Fuses".
8. A bookmark or a saved place takes me to the very word I left, or tells me that its passage has
   changed.
9. A saved bookmark goes only when I remove it, despite a revision, a second window or a crash.
10. A manual is never written to, and nothing is saved outside `$HOME/.local/state/reflow`.
11. Reading never depends on saving.
12. A pinned header belongs to the rows beneath it, and each of its labels stands over its own column.
13. A reference that repeats a heading's name or title exactly never opens a heading that only
    resembles it.
14. A phrase is found, and a bookmark keeps its word, whether or not the file wraps at a soft hyphen.
15. Every bookmark can be listed, at any size of window.

## Other rules
These are the ones that neither SPEC.md nor README.md gives.

### Reading the file
- Control characters and bytes that aren't UTF-8 are shown as �. A file with no text is refused.
- A word is what lies between spaces, and a letter after 。 begins one too. A no-break space holds two
  words together.
- Lines of a paragraph are joined by a space. Besides README.md's exception, there's none after a hyphen
  between letters, between characters of a script without spaces, such as Japanese or Thai, or beside
  wide punctuation. "pre-" before "and", "or" or "to" keeps its space.
- A mark that begins a line counts, even after a soft hyphen. But a line that begins with a number other
  than 1 continues the text just above it, if it's outside a list or is indented as far as its item's
  text, unless an example opens on it.
- An example that opens on an item's line loses as much indentation as its opening backticks have. A
  bullet with no caption and an empty example is left out.
- Borders that follow one another are all left out if any touches a row, and else all are text. A
  border may have colons, or mix its forms as in `|---+---|`. Only the line just under the header sets
  the alignment.
- Emphasis can nest. Asterisks close the nearest that are open and as many, and three can close one
  and two together. For emphasis, a no-break space and 。 end a word, < and > are brackets, and a symbol
  such as ® is punctuation. An asterisk that's alone in quotes or brackets, as in (*), is never a mark.

### Layout
- A word that's wider than the room it has is broken across lines, and all of it is kept on screen if
  there are rows enough. A cluster of letters that's wider than two columns and than its room, as in
  Hindi, is broken between its characters.
- Margins take at most half of the width, after a note's bar. Where there's no room for them, bullets
  and bars are left out, but a step's number never is.
- A line of an example that's too long wraps after an arrow. Tab stops are four columns apart.
- A note's bar is red if its first word is Warning or Danger, and yellow for Caution or Important.
  Here a word is a run of letters.
- A table's cells wrap, and then lose their padding, before it's stacked. Only the first stack's labels
  have the header's italics and colors.
- A window of one row has no status line. In any other, the status line leaves out the progress unless
  all of it fits, with the zoom's name and a space after.

### Scrolling and pinned headers
- Pages overlap by a line, and two lines stay in sight as I move, in the rows beneath any pinned header.
- A header is pinned, whole and with its rule, from when its first line scrolls off until the table's
  last row does. A rule between rows isn't shown just under it. At the manual's end, that row or rule
  can leave the window's last rows empty. The header never covers the reading position: the text
  scrolls back instead, as far as the header's own place if I'm in the header.
- Nothing is pinned if the zoom shortens the table, if the header would leave no row for it (rule 1), or
  if a match that I go to fits in the window but not beneath the header (rule 4). After such a match, the
  header is back once there's room for both, or I move, zoom, reload or clear the matches.

### Zooming
- Zooming out once keeps the first sentence of each paragraph, item and note, a table's header and an
  example's first line. Common abbreviations don't end a sentence, nor does a full stop before a
  number or a lower-case letter, unless emphasis opens there.
- Among the headings, text that comes before the first one is shown by its opening sentence.
- While the reading position is hidden, the start of its block or its heading is highlighted. Moving
  goes on from there.
- A section runs from one heading to the next of any level. Zooming closes the one that was open.

### Searching
- A search starts at the reading position, and goes round at the ends. A phrase can run across lines and
  cells, but not from one heading, paragraph or item into the next. Of two matches that overlap, only
  the first counts.
- A search ignores these, though it doesn't match decomposed Japanese or Korean with the usual form:
  - Case, accents, soft hyphens, invisible characters and the amount of space.
  - A space after a dash or a slash, or beside a script without spaces, since the file may only have
    been wrapped there. So "CP-40" finds "CP- 40", and "-5" also finds "3 - 5".
  - A hyphen between two letters, in the manual and in the phrase, but not a dash such as —. In the
    manual a space may follow it, so "operator" finds "operat- or". Any other hyphen in a phrase has to
    be matched, as in "anti-", "-v" and "pre- and".
- All of a match is brought on screen if there are rows enough, but all of its first word comes first.

### References
- A reference's text can have emphasis and backticks of its own, which are no part of its target. It
  can't have a square bracket, even in backticks. All of it has a reference's color, which is red if it
  leads nowhere.
- An exact match has the same letters, case, accents and punctuation, whatever the marks and the amount
  of space. How an accent is encoded doesn't count, nor does an invisible character other than a joiner.
- For rule 7, a number in a title includes the punctuation between its digits, a minus sign or a point
  before them, and the likes of ½ and ②. In a `#` target, a hyphen between digits may stand for a space,
  but it counts as punctuation. Roman numerals of I, V and X keep the punctuation between them too, so
  `[[III]]` doesn't open "I.II", nor `[[IV line]]` "I.V. line". Between them a hyphen is the same as a
  space.
- Tab visits only the references that the zoom shows.

### Revisions
- Passages of different kinds can be alike, such as a heading and a bullet, and steps that have only a
  number are all alike. Case and punctuation count. Outside an example, a space doesn't count after a
  dash or a slash that ends a longer word, or beside a script without spaces. Titles are compared in the
  same way, and a heading is under its own.
- "Before" a revision means the last time that the manual was opened or reloaded and the passage was
  found. A changed bookmark keeps the title and words that it had then, and the changed ones are listed
  in the order that they had.
- A place on a step's number follows it when it's renumbered. It has changed if the step has no number.
- The open section is carried over with the zoom. If a revision leaves the zoom hiding a word that it
  showed, the word's section is opened.
- If the reading position has changed, `r` says "That passage has changed · Reloaded".
- A bookmark or a place that was saved while a reference's backticks were shown, or a space after a
  line's last soft hyphen, keeps its word when the manual is opened. One that was saved while an example
  swallowed its passage goes by the usual rules, so it may be called changed.

### Bookmarks and saving
- `m` goes by what its own window shows, so it never takes away a bookmark that I can't see. Another
  window's changes show after `m`, `'`, `d` or `r`. Bookmarks that come to be on one word count as one.
- An entry that's taller than the window shows as much of its start as keeps its word on screen. The
  list stays open when its last entry is removed, and other keys do nothing in it.
- A change that couldn't be saved is tried again with the next save, and on closing. A save waits 2 s
  at most for another window's.
- Damaged data that's kept aside has "damaged" in its name. The first window to save after it starts
  from the bookmarks that it knows. What can't be read at all also says "Can't read saved places", but
  is left as it is, so nothing is saved.
- A manual that comes from a pipe can't be reloaded. Nothing is saved for it if the pipe has no name.
- A symbolic link that's pointed at another file leads to another manual, with its own bookmarks. `r`
  goes over to it, and carries only the position and the steps.
