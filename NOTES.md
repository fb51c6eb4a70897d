# Notes

## Open questions
- **What does "containing" ignore?** Only case, one character for one. So `café` finds `CAFÉ`, but `cafe` doesn't, nor does `ss` find `ß` or `fi` find the ligature `ﬁ`. `don't` doesn't find `don’t`, and in Turkish `istanbul` doesn't find `İstanbul`. Where an accent is stored as a separate character, `cafe` finds the word and a composed `café` doesn't. Ignoring more would find more, but SPEC.md asks for exact results.
- **How does a window rank when only some of the words are in its title?** The more words in the title, the higher. So one word in a title outranks the whole phrase in another window's body. That goes for a short word inside a longer one too: `of a heron` puts "Micros[of]t Te[a]ms" above "[Heron]". The alternative is to count a title only if it has every word, or to weigh words by their length.
- **Is a phrase still one if a line break falls inside it?** No: only a single plain space counts, so a phrase that a PDF or a terminal has wrapped is `:nearby`, and the excerpt may show an earlier place with the same words. The alternative is to accept any run of whitespace.
- **What should the excerpt show if some of the words are only in the title?** The first place of the longest other word. So `mail grey heron` can show a lone `heron` from a window titled "Mail" that has `grey heron` later. The alternative is to look for a passage with the remaining words.
- **Will a program have more than one Finder?** An id doesn't say whose it is, so passing it to another finder can read, edit or close an unrelated window. The alternative is to tag each finder, which needs a unique number from the caller or access to random numbers.
- **Will programs in other languages import this?** Only Stet programs can, since nothing is marked `export`.

## Rules that must always hold
1. If a window has every word that I typed, I find it, however short the words are.
2. I'm never shown a window that lacks one of my words.
3. A window that matches in its title comes before one that matches only in its body.
4. A closed window is gone: a new one never inherits its matches, and its id never reaches another window.
5. After any edits, I find just what I would if the window had been opened with its present text.
6. A snippet is the window's own text, and what it highlights is what I typed.

## Other rules
- A word that's typed twice counts once towards the words in a title.
- A word never matches across the end of the title and the start of the body.
- `marked` trims whitespace from both ends of its line, even if it's part of `open` or `close`.
- Where a word overlaps itself, only the matches that don't overlap are highlighted, from the left. So `aa` marks `aaa` as `[aa]a`.
