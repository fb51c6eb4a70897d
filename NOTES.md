# Notes

## Rules that must always hold
1. I find just the windows that have every word that I typed, however short the words are.
2. A window whose title has every word comes before any whose title doesn't, which is what SPEC.md means by a title match. Among the others, one that has my phrase, wrapped or not, comes before any that doesn't.
3. A closed window is gone: a new one never inherits its matches, and its id never reaches another window, even the one that it's reopened as.
4. After any edits, I find just what I would if the window had been opened with its present text.
5. A snippet is the window's own text, and what it highlights is what I typed.
6. A forgiving finder finds every window that an ordinary one finds, and calls just those exact.
7. Each open window has a place of its own, which breaks the last tie. Reopening a window changes neither the text of the others nor the order among them.
8. A finder doesn't grow with the number of windows that have come and gone.
9. A search's time isn't the text's size multiplied by the repeats in what I typed.
10. A program that adds the package can be released with no extra steps.

All but rule 6 apply to both kinds of finder, read on plain forms in a forgiving one.

## Other rules
- Reopening an id from another finder takes the place that it had there, if that's free. Windows that are opened later still go after it.
- A word never matches across the end of the title and the start of the body.
- `marked` trims whitespace from both ends of its line, even if it's part of `open` or `close`.

## Other rules of a forgiving finder
- If no word is left of a query, whether each window is exact still goes by what was typed.
- Words with the same plain form count as one word that's typed twice.
- A highlight takes in the accents after it only as far as the snippet goes. U+0345 counts as an accent there, although folding makes it an iota.
- A body with no match shows the start of its plain form, after any blank space.
