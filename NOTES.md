# Notes

## Open questions
None.

## Rules that must always hold
1. If a window has every word that I typed, I find it, however short the words are.
2. I'm never shown a window that lacks one of my words.
3. A window whose title has every word that I typed comes before any whose title doesn't. That's what SPEC.md means by a title match.
4. A closed window is gone: a new one never inherits its matches, and its id never reaches another window, even the one that it's reopened as.
5. After any edits, I find just what I would if the window had been opened with its present text.
6. A snippet is the window's own text, and what it highlights is what I typed.
7. Among the windows that aren't title matches, one that has my phrase, wrapped or not, comes before any that doesn't.
8. A forgiving finder finds every window that an ordinary one finds, and calls just those exact.
9. Windows that tie on everything else are listed by their places, and no two open windows have the same place.
10. Reopening a window changes neither the text of any other window nor the order among the others.
11. A finder doesn't grow with the number of windows that have come and gone.
12. A search's time isn't the text's size multiplied by the repeats in what I typed.
13. A program that adds the package can be released with no extra steps.

All but rule 8 apply to both kinds of finder, read on plain forms in a forgiving one.

## Other rules
- After title matches and closeness, exact hits come before inexact ones. Then windows go by how many characters of the typed words their titles have, and then by their places in the order of opening.
- A reopened window has the closed one's place, through any edits. Any id that it has had will reopen it, unless an open window has that place.
- An id from another finder is a caller's mistake that a finder can't always see. Reopening one takes the place that it had there, if that's free, and windows that are opened later still go after it.
- A phrase may have any whitespace between its words, if that makes it at most 60 bytes longer than with single spaces. The excerpt shows the body's earliest one.
- If the body has no phrase or nearby stretch of all the words, but has one for the words that the title lacks, the excerpt shows the passage that it would if only those had been typed.
- A word that's typed twice counts once towards the words and the characters in a title.
- A word never matches across the end of the title and the start of the body.
- `marked` trims whitespace from both ends of its line, even if it's part of `open` or `close`.
- Where a word overlaps itself, only the matches that don't overlap are highlighted, from the left. So `aa` marks `aaa` as `[aa]a`.

## Other rules of a forgiving finder
- If no word is left of a query, whether each window is exact still goes by what was typed.
- Words with the same plain form count as one word that's typed twice.
- A highlight takes in the accents after it only as far as the snippet goes. U+0345 counts as an accent there, although folding makes it an iota.
- A body with no match shows the start of its plain form, after any blank space.
