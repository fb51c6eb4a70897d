# Reviews

## 2027-01-08, at bbe6e0f
I found no wrong answer, lost text or panic. One rare kind of search takes minutes.

### Bug
**1. Pasting rows of a grid of zeros makes one search take four minutes.**
- **Input.** Let a row be 79 `0`s with single spaces between them, and then CR LF. In an ordinary finder, open "Grid" with a body of 63,000 rows (10 MB). Search for 70 of those rows (11 KB), as if they were copied from the window.
- **Right answer.** One `:nearby` hit, in a second or so at most, since SPEC.md wants a search to be quick enough for every keystroke. With 61 rows pasted it takes 1 ms, and with LF alone in both texts, 3 ms.
- **What it did.** It gave that hit after 247 s. With a body of only 3,100 rows (500 KB) it takes 12 s, in either kind of finder, and 49 s if 300 rows are pasted. Rows that end in a space and LF are as slow.

README.md admits a mild case of this, eighty `0`s at 90 ms for each 500 KB, and says that it grows. The owner's earlier "the slow loads stay" was given before this one was listed.

### For the owner to decide
Both of these do what README.md and NOTES.md say, but could hurt a user.
- **Should `reopen` take an id from another finder?** It's settled that an id is for its own finder. But a switcher that turns forgiving on needs a new finder, and reopening the old ids in it is a tempting way to keep the order. Open "Thesis" and "Notes" in one finder, and "Mail" in a second. In the second, reopening Notes works, reopening Thesis fails with `AlreadyOpen`, and closing Thesis closes Mail with no warning.
- **Should a forgiving finder join numbers, and drop a "not"?** In "pages 1–5, x ≠ y, 10²", `15`, `x = y` and `102` are each found as a phrase, though marked inexact. The five steps require that, but the limit in README.md speaks only of hyphens.

### What I tried
All of it ran in a separate program that added the package by `stet add`.
- **Random calls.** 3.5 million, on both kinds of finder, agreed with a Python model written from README.md on texts, failures, matches, order, closeness, exactness and snippets' text. The excerpts had the words that they should, and `marked` let no control character through. The calls included stale ids, reopening, extreme and split ranges, and over 128 windows. The texts had NUL, escapes, ligatures, Korean, letters that folding resizes, long runs of accents, and gaps at the 60-byte limits.
- **Size.** 10 MB bodies of made-up words and of 13 repeated patterns were opened, searched, edited, replaced and reopened. So were 20,000 tied windows, but for the edits. I also tried a 2 MB title and a 1 MB pasted query. No call took over 2 s.
- **Memory.** 900,000 rounds of closing, opening and reopening, beside a scrolling terminal, stayed level at 4 MB, or 5 MB in a forgiving finder.
