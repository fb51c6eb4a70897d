# Notes

## Open questions
- **What does "containing" ignore?** Only case, one character for one. So `café` finds `CAFÉ`, but `cafe` doesn't, nor does `ss` find `ß` or `fi` find the ligature `ﬁ`. An accent that's stored as a separate character differs from a composed one. Ignoring more would find more, but SPEC.md asks for exact results.
- **How does a window rank when only some of the words are in its title?** The more words in the title, the higher. So one word in a title outranks the whole phrase in another window's body.

## Rules that must always hold
1. If a window has every word that I typed, I find it, however short the words are.
2. I'm never shown a window that lacks one of my words.
3. A window that matches in its title comes before one that matches only in its body.
4. A closed window is gone: a new one never inherits its matches, and its id never reaches another window.
5. After any edits, I find just what I would if the window had been opened with its present text.
6. A snippet is the window's own text, and what it highlights is what I typed.

## Other rules
- A word that's typed twice counts once towards the words in a title.
- A word never matches across the end of the title and the start of the body.
- Where a word overlaps itself, only the matches that don't overlap are highlighted, from the left. So `aa` marks `aaa` as `[aa]a`.
