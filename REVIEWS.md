# Reviews

## 2027-01-08, at bbe6e0f
I found no wrong answer, lost text or panic. One rare kind of search takes minutes.

### Bug
**1. Pasting rows of a grid of zeros makes one search take four minutes.**
- **Input.** Let a row be 79 `0`s with single spaces between them, and then CR LF. In an ordinary finder, open "Grid" with a body of 63,000 rows (10 MB). Search for 70 of those rows (11 KB), as if they were copied from the window.
- **Right answer.** One `:nearby` hit, in a second or so at most, since SPEC.md wants a search to be quick enough for every keystroke. With 61 rows pasted it takes 1 ms, and with LF alone in both texts, 3 ms.
- **What it did.** It gave that hit after 247 s. With a body of only 3,100 rows (500 KB) it takes 12 s, in either kind of finder, and 49 s if 300 rows are pasted. Rows that end in a space and LF are as slow.

README.md admits a mild case of this, eighty `0`s at 90 ms for each 500 KB, and says that it grows. The owner's earlier "the slow loads stay" was given before this one was listed.

### For the owner to decide
Both of these do what README.md and NOTES.md say, but could hurt a user.
- **Should `reopen` take an id from another finder?** It's settled that an id is for its own finder. But a switcher that turns forgiving on needs a new finder, and reopening the old ids in it is a tempting way to keep the order. Open "Thesis" and "Notes" in one finder, and "Mail" in a second. In the second, reopening Notes works, reopening Thesis fails with `AlreadyOpen`, and closing Thesis closes Mail with no warning.
- **Should a forgiving finder join numbers, and drop a "not"?** In "pages 1–5, x ≠ y, 10²", `15`, `x = y` and `102` are each found as a phrase, though marked inexact. The five steps require that, but the limit in README.md speaks only of hyphens.

### What I tried
All of it ran in a separate program that added the package by `stet add`.
- **Random calls.** 3.5 million, on both kinds of finder, agreed with a Python model written from README.md on texts, failures, matches, order, closeness, exactness and snippets' text. The excerpts had the words that they should, and `marked` let no control character through. The calls included stale ids, reopening, extreme and split ranges, and over 128 windows. The texts had NUL, escapes, ligatures, Korean, letters that folding resizes, long runs of accents, and gaps at the 60-byte limits.
- **Size.** 10 MB bodies of made-up words and of 13 repeated patterns were opened, searched, edited, replaced and reopened. So were 20,000 tied windows, but for the edits. I also tried a 2 MB title and a 1 MB pasted query. No call took over 2 s.
- **Memory.** 900,000 rounds of closing, opening and reopening, beside a scrolling terminal, stayed level at 4 MB, or 5 MB in a forgiving finder.

## 2027-01-08, at 00cc87c
This second review looked where the first didn't. I found no wrong search result, lost text or panic. But a program that adds the package can't be released, and one character can make a terminal's edits take minutes.

### Bugs
**1. A program that adds the package as README.md says can't be released.**
- **Input.** Run `stet new app tool`, empty its src/, and remove its test/. Save the first example in README.md as src/main.stet. Run `stet add DIR local/windowfind`, and then `stet release`.
- **Right answer.** A release in out/. SPEC.md asks for "a package that other programs import", and a release is how a Stet program ships. A starter whose `main` doesn't use the package releases.
- **What it did.** After three minutes it said "release: FAILED: 3 claims aren't proved", and built nothing. They're at src/folding.stet:9 and src/proofs/spelling.stet:35 and 57, under deps/local.windowfind/. `--fresh` and `--thorough` end the same way, and so did a second, larger program.
- **What passes.** In the same program, `stet run`, `stet build` and `stet prove deps` do. So does `stet release` inside the package, for the package and for demo/main.stet. That's why the gate doesn't show it. The toolchain was 20270105-b000e3838, and I don't know whether the fault is in it or in the package.

**2. One ohm sign makes a long terminal scroll 70 times as slowly.**
- **Input.** In an ordinary finder, open a body of 160,000 ASCII lines of 64 bytes (10 MB). Append "R = 50 Ω" and LF, with the ohm sign U+2126. Then, 150,000 times, use `edit_body` to append another 64-byte line and to delete the first 64 bytes.
- **Right answer.** About 1.3 s in all, which is what it takes with the Greek letter U+03A9 there. README.md says that an edit moves the bytes on its shorter side, and these edits have none. It gives the ohm sign's cost as memory alone.
- **What it did.** It took 90 s. A forgiving finder took 109 s, against 18 s. The angstrom sign U+212B, `ẞ` and `ſ` cost as much for each line. With a tenth of the body and of the edits, it's 0.6 s against 0.08 s.

**3. A terminal takes up to twice the memory that README.md says.** This one is minor.
- **Input.** In an ordinary finder, open 40 bodies of 4,000 lines of 64 bytes. Scroll each by 7,500 lines, as above.
- **Right answer.** About 21 MB, by the sum in README.md of text, counts and sieve. Just after opening, the process has grown by 23 MB.
- **What it did.** The process grew by 43 MB. If the windows start empty and just get their 4,000 lines one at a time, it's 31 MB.

### For the owner to decide
- **Are these slow loads acceptable too?** Each is on a 10 MB body.
  - An editor that reports a "replace all" one edit at a time. Putting a CR before each of 246,000 LFs takes 38 s, or 93 s in a forgiving finder. One `set_body` that undoes it takes under 0.2 s.
  - Pasting 1,000 lines from a log that repeats one warning, with padded columns, takes 19 s, and 100 lines take 2 s. So the first review's bug doesn't need a grid of one word.
  - With 16,000 rules of 200 `─`, each followed by the line "ok 1", a search for 100 `─`, a space and `1` takes 3 s.
- **Should a forgiving finder see through an accent that's a character of its own?** Text from older TeX PDFs can have "G¨odel" and "Poincar´e", with U+00A8 and U+00B4. `godel`, `gödel` and `poincare` find nothing there. Step 1 requires that, but the limit in README.md doesn't mention it.
- **Should README.md warn that `marked` doesn't escape markup?** Only a comment in the source does. It leaves the title `<img src=x onerror=alert(1)> R&D heron` as it is, but for the marks. So a switcher that draws `marked("<b>", "</b>")` as HTML would run a web page's title.

### What I tried
All of it ran in separate programs that added the package by `stet add`.
- **Whole hits, on real text.** 2 million calls and 239,000 searches, on both kinds of finder, agreed with a new Python model. This time that included every highlight's range, the passage that an excerpt shows, and its 20 to 40 bytes of context. The text was English and real translations in 16 languages, among them Arabic, Hindi, Thai, Georgian and Vietnamese, with odd characters mixed in. Sizes and edits were aimed at the limits of blocks, chunks and sections, in runs of up to 1,500 edits.
- **Other builds.** Those calls were shared among a plain build, `--no-avx512`, `--dev` and `--js` under Node, with random seeds. They included pasting a body into itself, and restoring a copy of the finder. 400 tasks that searched one finder at once got the same hits as one did alone.
- **Speed.** On 10 MB in each of seven languages, the slowest keystroke took 7 ms, and pasting 200,000 characters took under 1 s. Minified JSON, DNA, progress bars and bodies of NUL or blank space each took under 1 s too. The demo and all five benchmarks build and run.
