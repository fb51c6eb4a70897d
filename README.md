# windowfind
Finds which open window contains a half-remembered phrase. A window switcher reports each window's text as it changes, and searches on every keystroke.

A hash index maps every three-character fragment to a bitmask of the windows that have it, and separate counts let an edit update only the fragments that it touches. A search intersects the masks, checks the survivors against their text, and returns them ranked, with snippets.

Fragments are hashed into 8,192 buckets, and those that share one only add to what gets checked. A text of 2 KB or more also has a *sieve*, which says which of its blocks, of about 1 KB each, have each bucket. So the check reads only the blocks that could match.

## Using it
Add this folder to your program with `stet add DIR local/windowfind`. `stet release` needs no extra steps, though the first takes some minutes, since it proves many of the package's claims again.

```stet
import local/windowfind { Finder }

fn main() {
  var finder = Finder.new(seed: Random.bytes(8).load_le64(0))
  notes = finder.open("Field notes", "A bird stood in the weir.")
  finder.edit_body(notes, 2, 6, "grey heron")
  for hit in finder.search("WEIR her") {
    Console.print("{hit.title.marked()}: {hit.excerpt.marked()}")
  }
}
```

That prints `Field notes: A grey [her]on stood in the [weir].` demo/main.stet is a longer example.

| Call | What it does |
|-|-|
| `Finder.new(seed, is_forgiving)` | Makes an empty finder, which is ordinary unless you ask for a [forgiving](#a-forgiving-finder) one. The seed is optional, and never changes a result. A random one makes it hard for a short web page to have counts that collide and are slow to update. |
| `open(title, body)` | Adds a window, and returns a `WindowId`, which can be a Map's key. Use it only with this finder. There can be any number of windows. |
| `edit_body(id, start, end, replacement)` | Replaces a range of bytes. It fails with `BadRange` if that's backwards, leaves the body or splits a character. |
| `set_body(id, body)`, `set_title(id, title)` | Replaces the whole text, and indexes again only the places that differ. Past 32 places, the rest counts as one. A body that's mostly new is indexed afresh. |
| `close(id)` | Forgets the window. This and the edits fail with `NotOpen` if it was closed already. |
| `reopen(id, title, body)` | Adds a window [in the place of a closed one](#reopening-a-window), and returns its new id. It fails with `AlreadyOpen` if an open window has that place. |
| `is_open(id)`, `title(id)`, `body(id)` | Reads a window back. |
| `search(typed)` | Returns a `Hit` for each window that has every word, best first. |

**Matching.** A query is split at whitespace. Each word, however short, has to be in the title or the body, perhaps inside a longer word. An ordinary finder ignores case, but not accents. An empty query lists every window.

**Ranking.** Windows are ordered by these, in turn:
1. Title matches, whose titles have every word, come before all other windows.
2. `hit.closeness`, as listed below.
3. `hit.is_exact`, which is always true in an ordinary finder.
4. More of the query in the title. That's the sum of the characters of the different words that the title has. `hit.title_words` is the number of those words.
5. The earlier *place* in the order of opening. A reopened window has the place that it had before.

**Closeness.**
1. `:phrase`: the title or the body has the words in the typed order, repeats included, with only whitespace between them. So it may be wrapped, if that makes it at most 60 bytes longer than the phrase with single spaces.
2. `:nearby`: one of them has all the words in a stretch of up to that same length. Bytes are counted after case folding, which resizes a few characters.
3. `:scattered`: neither does.

**Snippets.** `hit.window` is the id, `hit.title` is the whole title, and `hit.excerpt` is the body's best match, with 20 to 40 bytes on each side if the body has them. That's its earliest phrase, or else its first stretch with the words nearby. If it has neither, the same is tried with just the words that the title lacks, and failing that one word is shown. A body with no match shows its start, after any blank space. `marked(open, close)` makes either into one line that's safe for a terminal. To draw it yourself, use its `text`, its `highlights` (byte ranges of that text) and its `start` (where it is in the window).

**`marked` doesn't escape HTML or any other markup,** and a web page chooses its own title. So drawing `marked("<b>", "</b>")` as HTML would let a page run its code in your switcher. To draw a snippet safely, cut its `text` at its `highlights`, and give each piece to your toolkit as plain text, or escape each piece before you put your own tags around it. Don't escape the whole text first, since that moves the ranges.

## Reopening a window
Some PDF viewers close their window and open another whenever a document is typeset, and a tab that's closed by mistake gets restored. Report that with `reopen`, in either kind of finder, and the window keeps its place in the list.

```stet
var finder = Finder.new()
var thesis = finder.open("Thesis", "first draft")
_ = finder.open("Notes", "on the draft")
finder.close(thesis)
thesis = finder.reopen(thesis, "Thesis", "second draft")
```

Now `draft` still finds Thesis before Notes. The title and body needn't be the ones from before, and apart from its place, the window is just as if it had been opened with them. It keeps that place through every edit, however often it's closed and reopened. A window from `open` goes after all earlier ones, even those that are reopened later.

Use the id that `reopen` returns. The window's older ids stay closed, though any of them will do to reopen it. If the window was never closed, or has been reopened and is open now, the call fails with `AlreadyOpen` and changes nothing.

Ids can't be carried into a new finder, even to reopen them. If you make a new one, as you must to turn forgiving on, open the windows there in the order that you want to keep.

The place is kept in the id, so a finder keeps nothing of a closed window, and you need only hold on to the ids that you may want to reopen. Reopening costs what opening does, and one more pass over the list of windows.

## A forgiving finder
Text from PDFs and word processors has ligatures, curly quotes and words that are broken at the ends of lines. A forgiving finder sees through those, and through accents.

```stet
var finder = Finder.new(is_forgiving: true)
_ = finder.open("Gödel’s proof", "A signiﬁcant hypo-\nthesis")
for hit in finder.search("godel's significant hypothesis") {
  Console.print("{hit.title.marked()}: {hit.excerpt.marked()} (exact: {hit.is_exact})")
}
```

That prints `[Gödel’s] proof: A [signiﬁcant] [hypo- thesis] (exact: false)`. The calls and their failures are the same. Texts are read back unchanged, and edits take ranges of the window's own bytes. Only searching differs, in that it compares *plain forms*. A text's plain form is made by these steps:
1. Replace each character, taken alone, by its compatibility decomposition (NFKD), unless that contains whitespace.
2. Fold its case.
3. Drop the accents U+0300 to U+036F, and the invisible U+200B to U+200D, U+2060 and U+FEFF. Other marks stay, as Hindi and Japanese need theirs.
4. Turn ß, æ, œ, ø, ł, đ and ı into ss, ae, oe, o, l, d and i. Turn U+2018, U+2019 and U+02BC into `'`, and U+201C to U+201E into `"`. Turn U+00AD, U+2010 to U+2015 and U+2212 into `-`.
5. Drop every `-` that has no `-` directly beside it. If the whole run of whitespace directly after it has a line feed and is at most 60 bytes, drop that too. All of this is judged on the text that step 4 left.

The query is split first, and a word whose plain form is empty is left out. So `-` lists every window. Matching, ranking and closeness then follow the rules above, on the plain forms. A hit is *exact* if an ordinary finder would find that window for the same query.

Snippets are still the window's own text, and their offsets and context are in its own bytes. A highlight runs from the first character that gave something to the match through the last, and takes in the accents directly after it. So `signif` marks `[signiﬁ]cant`.

**The limit.** A hyphen's purpose isn't guessed. So `resign` finds "re-sign", and `-5` finds "5". A doubled one counts, so `--force` doesn't find "force".

The same steps find "1–5" by `15`, "10²" by `102` and "≠" by `=`. They don't find "G¨odel" by `godel`, since its accent is a character of its own, as in some older PDFs.

## Speed
These times are for an ordinary finder. They're from one core of an AMD EPYC server with AVX-512, and they're much the same with AVX2. To measure your own, run `stet build bench/day.stet -o tmp/bench && tmp/bench`, or the same with another program in bench/.

bench/day.stet is a working day on forty windows with 10 MB of prose. Its peak is 35 MB, including the text that it makes up.

| In a day | Time |
|-|-:|
| Opening 40 windows | 11 ms |
| 20,000 keys typed in windows of 1 MB | 66 ms |
| 5,000 lines through a terminal | 9 ms |
| 500 bodies reported again with small changes | 5 ms |
| 200 new pages | 27 ms |
| 100 windows replaced | 26 ms |
| 6,800 searches, with ten hits marked for each | 124 ms |
| All of it | 268 ms |

bench/main.stet gives the mean time of each call, for forty windows. bench/odd.stet times tiny and unusual loads.

| Each window's text | 25 KB | 500 KB |
|-|-:|-:|
| `search`, for each keystroke | 14 µs | 80 µs (2 ms at worst) |
| `edit_body`, of one character | 0.8 µs | 4 µs |
| `set_body`, with one character changed | 2 µs | 35 µs |
| `open` | 56 µs | 600 µs |
| `close` | 2 µs | 40 µs |

Those figures were taken before a phrase could be wrapped, which has added 5 to 15% to a day's searches. bench/phrases.stet times phrases in 10 MB that's wrapped, padded or set in columns. Even for the commonest words, the mean is under 0.4 ms in English and 0.8 ms in Greek. All whitespace is hashed alike, so the sieve can rule out blocks however a phrase is spaced.

A word of under three characters has no fragment, so it's found by scanning the windows that the other words leave. An edit moves the bytes on its shorter side, since `body` lends out the text in one piece. So a "replace all" in a large body is slow if it's reported one edit at a time. Report the whole new body with `set_body` instead.

Some loads are much slower. A short word that isn't there can take twenty times as long to scan for if it has a letter such as `θ`, `ι` or `ё`, whose cases differ in several bits. A search's time grows with the square of a pasted query's size if its words are all different, and each `open` reads the list of windows for a free slot. A text whose every block has the words with just too much blank space between them is read in full, which takes 6 ms for 20 MB, or 40 ms if the spaces aren't ASCII.

A query that repeats a word, a line or a character takes a few passes over text that nearly has it all over, however many repeats there are and however they're spaced. On a machine that takes about three times as long as the one above, that's up to about 0.4 s for 10 MB, or 60 ms for part of a ruled line. While it runs, a pasted query of 1 MB can take 250 MB. test/speed/repetitive_text.stet times these.

### Memory
A window that has just been opened takes the size of its text, 16 KB for its counts, and 64 KB of sieve for each 72 KB of text or part of that. A text of under 2 KB has no sieve, and a very short one has fewer counts. The finder also keeps a copy of the part before the cursor, for the last text that was edited in its first half.

**For a terminal that scrolls, budget six times its text and 100 KB more, or twice all that in a forgiving finder.** Edits leave spare room, and a text is built again from time to time. These are the peaks of a whole process with forty terminals, each of 4,000 lines of 64 bytes, which is 10 MB of text. They vary with the order of the edits.

| Forty terminals | Ordinary | Forgiving |
|-|-:|-:|
| Just opened | 22 MB | 46 MB |
| After each has scrolled 7,500 to 60,000 lines | 38 to 49 MB | 87 to 103 MB |
| What to budget | 65 MB | 130 MB |

A text is kept twice while it has one of the few characters, such as the ohm sign, whose size changes with their case. For a terminal, budget four times its text more. Scrolling it takes up to a third longer, which test/speed/scrolling.stet times. The copy goes with the last such character. But if one comes back, the new copy stays until the text is next built again.

A text that shrinks keeps its room until edits have removed 1 KB more than it still has. That edit builds it again, which takes about as long as opening it would. Its counts stay at 16 KB.

### What forgiving costs
A forgiving finder indexes the plain forms. Beside them it keeps each window's own text, with a sieve to tell exact hits, and a map between the two in sections of up to 256 bytes. So a window takes a little over twice the memory, and 10 MB of English takes 21 MB more. Text that grows in its plain form takes more still, and Korean's is nearly three times as long. An edit makes only a few sections of the plain form again, whatever is around it. An ordinary finder keeps none of this, but the code and Unicode's tables add 160 KB to a program with either kind.

bench/forgiving.stet times both kinds on forty windows with 10 MB of text that has ligatures and hyphenated lines. These means are from a machine that takes about 2.5 times as long as the one above.

| Finder and text | Opening all 40 | `search`, for each keystroke | A key typed in 1 MB |
|-|-:|-:|-:|
| Ordinary, English | 50 ms | 60 µs (1.3 ms at worst) | 10 µs |
| Forgiving, English | 140 ms | 370 µs (1.8 ms at worst) | 30 µs |
| Forgiving, Greek | 360 ms | 750 µs (4 ms at worst) | 35 µs |
| Forgiving, Chinese | 770 ms | 330 µs (4 ms at worst) | 70 µs |

Each character of a snippet is traced to the plain form, so a huge one takes 10 to 70 ms for each MB. That needs a title of that size, or a match with that many accents or invisible characters in it.

## What's proved
These hold for any number of windows, any text and any series of calls. They hold for both kinds of finder. In a forgiving one, words and texts are compared by their [plain forms](#a-forgiving-finder).

**Searching**
- The results are exactly the open windows that have every word in their title or body, however short the words are. Each is listed once.
- A forgiving finder finds every window that an ordinary one would, and calls just those exact. An ordinary finder's hits are all exact.
- `title_words` is the number of different words that are in the title, and `closeness` is as described above.
- Results come in the order described above. So a window whose title has every word comes before any whose title doesn't. Among the others, one that has the phrase, wrapped or not, comes before any that doesn't.
- After any edits, a window is found just when it would be if it had been opened with its present text, and with the same `title_words`, `closeness` and `is_exact`.
- A closed window's id is never open or in a result again, whatever is opened, reopened or edited later. A later window never inherits its matches.

**Snippets**
- A snippet's `text` is an exact piece of the window's own text, beginning at byte `start`, and `has_more` says whether any follows it. `hit.title` is the whole title.
- Only matches of the typed words are highlighted, and every match in a snippet is highlighted at least in part. The highlights are in order, don't touch, and never split a character.
- In a forgiving finder, a highlight covers the window's own characters that gave the match, from the first through the last, and the accents that follow them in the snippet.
- The excerpt has a highlight if the body has any of the words.

**Changing**
- `open`, `reopen`, `edit_body`, `set_body` and `set_title` each store exactly the text asked for.
- An edit or a close is refused just when the window isn't open or the range is bad, and a refused `edit_body` changes nothing.
- No call changes another window's text. Changing a body leaves its title alone, and changing a title leaves its body alone.
- After every call, the index's counts and masks are exactly those of each window's present text, and a sieve never rules out a block that has a match.

**Reopening**
- A reopened window has the closed one's place, and keeps it through every edit. A window from `open` has a later place than any earlier window, open or closed.
- No two open windows have the same place, and those that tie on everything else are listed by their places.
- Reopening is refused just when an open window has the place, and then it changes nothing.
- For any query, the windows that were listed before a reopening are still listed after it, in the same order among themselves.

**Where the proofs stop**
- They cover the calls that return. That no call panics or runs forever is only tested. Indexes and arithmetic are checked at run time.
- They take "a word", "the same but for case" and NFKD from Stet's `unicode` package, and rely on the claims of that package and of std.
- That a query is split at all whitespace, and nowhere else, is only tested. The proof that a forgiving finder finds every window that an ordinary one would depends on that. A search of repetitive text checks it on every call.
- They don't protect you from passing an id to the wrong finder. That can read, edit or close an unrelated window.

The claims are in windowfind.stet, and proved.stet has the laws about several calls. The lemmas are in src/proofs/.

## What's only tested
- Which part of the body the excerpt shows, such as the earliest phrase or the words that the title lacks, and how much text is around the match. That includes its being the same after edits as in a new window.
- That the whole of each match is highlighted, unless a word overlaps itself: `aa` marks "aaa" as `[aa]a`.
- `marked`, including that its line is safe for a terminal.
- Whether a refused `edit_body` fails with `NotOpen` or with `BadRange`.
- That a text's memory stays in proportion to its present size, and that a finder has only as many slots as it has had windows open at once.
- That the index and the sieve rule out enough to make a search quick. One that offered everything would keep every claim about results.
- That an edit makes little of a plain form again.
- That repetitive text is searched in a few passes, and that a character such as the ohm sign doesn't slow a terminal much. test/speed.sh checks both.
- That a program which adds the package can be released. slow/release.sh checks that, and takes too long for the gate, so run it after you change a proof.

test/models/slow_search.stet is a search with no index. test/calls/trials.tests and test/same_answers.stet make random opens, edits, closes and reopenings, and compare whole hits with it, on real prose, odd characters and large windows in three scripts. test/calls/model.tests compares random calls with a plain list of windows. All three also do that in a Finder with over 64 windows. test/calls/repeats.tests compares whole hits on repetitive text. test/calls/reopening.tests compares the order of ties with a plain list of places. test/calls/excerpts.tests checks what an excerpt has to show, apart from how it's chosen. test/full_size.stet compares searches of 20 MB with a plain scan, and test/phrase_first.stet checks that 500 phrases from as much wrapped prose each put their window ahead of all but title matches.

The same trials compare a forgiving finder with the slow search, which takes its plain forms from test/models/five_steps.stet. test/every_character.stet compares those for all of Unicode, and test/typeset_phrases.stet checks that 500 phrases from 10 MB of prose with ligatures and hyphenated lines are each seen as a phrase and shown.
