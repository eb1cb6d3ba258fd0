# Notes

## Open questions
- SPEC.md doesn't say what the marks are. They follow Markdown, since many manuals are already
  written in it.
- SPEC.md doesn't say what collapses a section. Here zooming out does, and one section at a time can
  be opened without zooming back in.
- SPEC.md doesn't say what the reading position is. Here it's a highlighted word that the keys move.

## Rules that must always hold
1. The word I'm reading stays on screen, however I resize the window.
2. If I zoom out and back in, I'm on the same word.
3. At full zoom I can read every word of the manual, at any width. Nothing is dropped or cut off.
4. A phrase is found even when it wraps across lines or lies in a collapsed section, and I'm shown it.
5. A table is stacked only when its columns can't fit without breaking words.
6. Going back puts me exactly where I was before the jump.
