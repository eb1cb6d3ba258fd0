# Reviews

## 2027-01-07, at 1223108 (pinned headers)

### What I tried
All of it was on the built program, in a terminal.
- About 1,000 generated manuals of tables, some in notes, in windows of 2 to 20 rows. I paged and
  stepped through each both ways, and searched, resized, zoomed, went back and reloaded. No word was
  skipped, and no header was missing, doubled or out of line with its rows.
- About 1,800 files of jumbled marks and odd Unicode, in windows down to 1 by 1, with random keys and
  edits. Nothing panicked or hung.
- Saving: four windows bookmarking at once and then killed, the state folder removed or behind a link,
  and the manual cut short, replaced, piped or reached through a link. No bookmark was lost.
- References between similar numbers, phrases wrapped in the file, and five manuals of 4 to 10 MB.
  No key took a second. The slowest scrolling was at the end of a 400,000-row table, at 0.13 s a line.

### Bugs
1. **A word isn't found if the file's line ends at its soft hyphen.**
   - Input: the file from `printf 'Do the main\302\255\ntenance every week.\n'`. Search for
     "maintenance".
   - Right answer: "Match 1 of 1". SPEC.md and rule 4 say that a phrase is found even when it wraps
     across lines, and NOTES.md says that a search ignores soft hyphens, and hyphens between letters.
     A soft hyphen (U+00AD) marks just where a word may be wrapped, so text taken from a PDF can have
     one at a line's end.
   - What it did: "Not found: maintenance". "main-tenance" isn't found either, but "main tenance" is.
     "maintenance" is found if the soft hyphen has no line break after it, or if the line ends in `-`
     or U+2010.
   - Wrapping also changes the passage. Bookmark "week." with the sentence on one line, add the line
     break after the soft hyphen, and press `r`. It says "That passage has changed", though README.md
     says that wrapping doesn't count.

### For the owner to decide
Each of these follows README.md or NOTES.md, but could mislead a reader. The worst are first.
1. **The wrong row can be pinned,** since a table's first row is always its header.
   - With `+======+=====+` under a boxed table's header, that line is text and splits the table. The
     first row of figures, such as `M1 │ 3`, is then pinned over all the others. A stray blank line
     in a table does the same.
   - With no blank line between two tables, `Bolt │ Dry │ Oiled` is pinned over the rows of
     `| Fuse | Amps | Volts |`.
   - Of a header on two lines above its border, only the first is pinned, so units on the second are lost.
2. **A bookmark or my place can move to another procedure without a warning.** Bookmark "22" in Pump's
   "Torque to 22 Nm.". Revise that to 25, and Motor's from 30 to 22. After `r` I'm on Motor's "22",
   with only "Reloaded". That's the first rule for revisions, as the ticket gave it.
3. **`[[Removal]]` under Motor opens Pump › Removal,** since the first such title wins. The usual
   anchor for the second, `#removal-1`, leads nowhere. Likewise `#112-fuses` opens "1.12 Fuses" if
   that comes before "11.2 Fuses", and `[[Pressure < 5 bar]]` opens "Pressure > 5 bar" if it has no
   heading of its own.
4. **A bar in backticks still ends a cell.** In ``| `a|b` | 1 | 2 |``, the figures move one column to
   the right, under the wrong labels. README.md says to write `\|`, but also that marks mean nothing
   in backticks.
5. **A sign that begins a wrapped line is taken for a mark.** "Store it between" and then
   "- 5 and 40 °C" shows "• 5 and 40 °C". "> 10 bar" becomes a note that says "10 bar".
6. **A reference breaks if the file wraps it after a slash, or after a hyphen between digits.**
   `[[Inlet/` and then `outlet valves]]` says "No such heading", though "Inlet/outlet valves" is one.
   So does `[[Section 3-` and then `2]]`. Searches and bookmarks allow for such wrapping.
7. **A revision that's published by pointing a link at a new file has no bookmarks.** `r` says
   "Reloaded", and `'` says "No bookmarks". They stay with the old file.
8. **`r` on a half-written file loses my place for good,** if it was in the missing part. It does say
   "That passage has changed", and bookmarks come back with the rest of the file.
9. **A search for "O-ring" stops at "monitoring" and "boring",** since hyphens between letters are ignored.
10. **A tall header can take nearly all of a small window.** At 24 by 10, one that wraps to six lines
    leaves two rows, and `Space` moves by one.

I also tried the open question in NOTES.md. The header gives way to a tall match and is back after
one move, as it says. In a window of one row, a changed place opens on its heading with no message,
which is a limit that the owner has accepted.

## 2027-01-07, at a8868cc (where the review above didn't look)

### What I tried
All of it was on the built program, in a terminal. The code hasn't changed since the review above, so
its bug is still open.
- References between titles that differ only in code, case, accents or symbols. That found bugs 1 and 2.
- About 4,200 jumbled files, with bookmarks, their list, searches, edits and resizes in small windows.
  Bug 3 was the only panic, and nothing hung.
- The search prompt: pasting, typing ahead, ligatures and other scripts, and `Ctrl-Z` with a resize.
- Odd file names, a `$HOME` that's empty, relative, missing or blocked, a pipe in the lock's place,
  and the manual's folder replaced while it's open. Reading always went on.
- Seven manuals of about 6 to 10 MB, such as Russian, Chinese, 200,000 headings and one enormous word.
  The slowest key was a search for 60 dots among rows of dots, at 2.6 s.

### Bugs
1. **A reference with backticks opens the wrong section, or none, though it repeats a title exactly.**
   - Input: this file. Press `Tab` and `Enter`.

         See [[`B-` terminal]].

         # `B+` terminal

         # `B-` terminal

   - Right answer: "B- terminal". NOTES.md says that a title comes before a title without its
     punctuation, and only the second heading has this title, as it's written or as it's shown.
   - What it did: it opened "B+ terminal", with no warning. Without the backticks it's right.
   - Likewise ``[[`C++`]]`` opens an earlier `` # `C` ``, and ``[[`--force`]]`` an earlier `# Force`.
     ``[[`>`]]`` says "No such heading", though `` # `>` `` is one.
2. **A reference passes over its exact title for an earlier one in another case, or with other accents.**
   - Input: the file from `printf 'See [[Option -R]].\n\n# Option -r\n\n# Option -R\n'`. Press `Tab`
     and `Enter`.
   - Right answer: "Option -R", the one heading with that title. NOTES.md lets the first of two
     matches win, but it ignores case and accents only in a search. A looser match is useful where
     there's no exact one, but here it leads to another option's instructions.
   - What it did: it opened "Option -r", with no warning.
   - Likewise `[[5 MW]]` opens an earlier "5 mW", and `[[Résumé]]` an earlier "Resume". `[x](#R)` opens
     `# Read {#r}`, and not the later `# Reset {#R}`.
3. **The list of bookmarks panics at one width, if a bookmark is on a cell that has only a no-break
   space.** Tables that are taken from web pages often have such cells.
   - Input: the file from
     `printf '# Cylinder head bolts\n\n| Bolt | Note |\n|-|-|\n| M8 | \302\240 |\n'`, in a window of 21
     columns by 12 rows. Press `G`, `m` and `'`.
   - Right answer: the list opens with "Bookmark 1 of 1", as it does at 22 or 40 columns.
   - What it did: the list didn't open, and the status line began "A bug stopped the last change". On
     quitting it printed `Panic at src/listing.stet:26 "an entry has a word"`. While that bookmark is
     the first, the others can't be listed at that width either. Reading goes on, and it stays saved.
   - Narrowing the window to 21 with the list open panics too. So does a bookmark on a lone no-break
     space that ends a paragraph or a line of an example.

### For the owner to decide
README.md and NOTES.md allow these, or say nothing of them. The worst are first.
1. **A warning after an example's backticks can vanish.** `WARNING` is one word, and so is a whole
   sentence without spaces, such as 先に電源を切ること ("turn the power off first"). Each is taken for a
   language's name, and isn't shown.
2. **An example that opens on a step's own line swallows what follows.** After ```` 1. ``` ````, the
   closing backticks open an example. The later steps and headings are in it, so the outline loses them.
3. **A figure can move to another column with no warning.** Bookmark "25" in `| M8 | 25 | |`, under
   Dry, and revise the row to `| M8 | | 25 |`. After `r` I'm on the oiled figure, with only "Reloaded".
4. **A note ends at a wrapped line that has no `>`.** With "> Warning: do not" and then "open the
   valve.", the second line is a plain paragraph, and "do not open" isn't found.
5. **A long line of an example can look less indented than its neighbor.** At 40 columns, two lines
   that are both indented by 20 begin two columns apart, since only the long one loses margin.
6. **A form feed or a space before `#` makes a heading plain text,** and so does a no-break space after
   it. Text that's taken from a PDF often has a form feed at the start of each page.
7. **Two unrelated footnote marks are taken for emphasis.** "Values marked \*1 are dry, and M8\* is
   oiled" is shown with neither asterisk.
