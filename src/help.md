# Help
Press q to go back to your manual. The highlighted word is your place.

## Keys
| Key | What it does |
|-|-|
| ↓ ↑ or j k | Move by a line |
| → ← or l h | Move by a word |
| Space b | Turn the page forward or back |
| g G | Go to the start or the end |
| - + | Zoom out or in. See [[Zooming]] |
| / | Search. Enter starts it, and Esc cancels |
| n N | Go to the next or previous match |
| Esc | Clear the matches |
| Tab Shift-Tab | Go to the next or previous reference |
| Enter | Follow a reference, or open or close a section |
| [ or Backspace | Go back to before the last jump |
| ] | Go forward again |
| m | Bookmark the word, or remove its bookmark |
| ' | List the bookmarks. See [[Bookmarks]] |
| r | Read the file again, and keep your place |
| q | Quit |

Page Down, Page Up, Home and End work too.

## Zooming
Zoom out once for the opening sentences, and twice for the headings. If you zoom back in without
moving, you're on the same word.

While you're zoomed out, one section at a time can be open in full. Enter opens the one that you're
in, and so does a search or a reference that leads into it.

## Bookmarks
In the list, ↓ ↑ or j k select a bookmark, Enter goes to it and d removes it. Esc or q closes the
list.

Your bookmarks and your place are saved, and follow their words when the manual is revised. If a
passage has changed, you're told so and taken to its heading.
