# windowfind
This package finds which open window contains a half-remembered phrase. It's for a window switcher whose user has forty windows open, and remembers a few words but not where they were. The switcher tells the package each window's title and text as they change. On every keystroke it gets back the windows that have the typed words, best first, each with a snippet to show.

## A first search
Make a program, and add this package to it. DIR is the folder that this file is in.

```sh
stet new switcher tool empty
cd switcher
stet add DIR local/windowfind
```

Save this as src/main.stet, and run it with `stet run`.

```stet
import local/windowfind { Finder }

fn main() {
  var finder = Finder.new(seed: Random.bytes(8).load_le64(0))
  notes = finder.open("Field notes", "A bird stood in the weir.")
  finder.edit_body(notes, 2, 6, "grey heron")
  for hit in finder.search("WEIR her") {
    Console.print("{hit.title.marked()}: {hit.excerpt.marked()}")
  }
}
```

That prints `Field notes: A grey [her]on stood in the [weir].` There's a longer example in demo/main.stet.

You can ship your program with `stet release`, which needs no extra steps. The first release takes some minutes, since it proves many of the package's claims again.

## The calls
| Call | What it does |
|-|-|
| `Finder.new(seed, is_forgiving)` | Makes an empty finder, which is ordinary unless you ask for a [forgiving](#a-forgiving-finder) one. The seed is optional, and never changes a result. A random one makes it hard for anyone to write a short web page that's slow to index. |
| `open(title, body)` | Adds a window, and returns a `WindowId`, which can be a Map's key. Use it only with this finder. There can be any number of windows. |
| `edit_body(id, start, end, replacement)` | Replaces a range of bytes. It fails with `BadRange` if that's backwards, leaves the body or splits a character. |
| `set_body(id, body)`, `set_title(id, title)` | Replaces the whole text, and indexes again only the places that differ. Past 32 places, the rest counts as one. A body that's mostly new is indexed afresh. |
| `close(id)` | Forgets the window. This and the edits fail with `NotOpen` if it was closed already. |
| `reopen(id, title, body)` | Adds a window [in the place of a closed one](#reopening-a-window), and returns its new id. It fails with `AlreadyOpen` if an open window has that place. |
| `is_open(id)`, `title(id)`, `body(id)` | Reads a window back. |
| `search(typed)` | Returns a `Hit` for each window that has every word, best first. |

## What a search returns
**Matching.** A query is split at whitespace. Each word, however short, has to be in the title or the body, perhaps inside a longer word. An ordinary finder ignores case, but not accents. An empty query lists every window.

**Ranking.** Windows are ordered by these, in turn:
1. Title matches, whose titles have every word, come before all other windows.
2. `hit.closeness`, as listed below.
3. `hit.is_exact`, which is always true in an ordinary finder.
4. More of the query in the title. That's the sum of the characters of the different words that the title has. `hit.title_words` is the number of those words.
5. The earlier *place* in the order of opening. A reopened window has the place that it had before.

**Closeness.** A hit has the first of these that applies:
1. `:phrase`: the title or the body has the words in the typed order, repeats included, with only whitespace between them. So it may be wrapped, if that makes it at most 60 bytes longer than the phrase with single spaces.
2. `:nearby`: one of them has all the words in a stretch of up to that same length. Bytes are counted after case folding, which resizes a few characters.
3. `:scattered`: neither does.

**Snippets.** `hit.window` is the id, `hit.title` is the whole title, and `hit.excerpt` is the body's best match, with 20 to 40 bytes on each side if the body has them. That's its earliest phrase, or else its first stretch with the words nearby. If it has neither, the same is tried with just the words that the title lacks, and failing that one word is shown. A body with no match shows its start, after any blank space.

Where a word overlaps itself, only the matches that don't overlap are highlighted, from the left. So `aa` marks "aaa" as `[aa]a`.

`marked(open, close)` makes a snippet into one line that's safe for a terminal. To draw it yourself, use its `text`, its `highlights` (byte ranges of that text) and its `start` (where it is in the window).

**`marked` doesn't escape HTML or any other markup,** and a web page chooses its own title. So drawing `marked("<b>", "</b>")` as HTML would let a page run its code in your switcher. To draw a snippet safely, cut its `text` at its `highlights`, and give each piece to your toolkit as plain text, or escape each piece before you put your own tags around it. Don't escape the whole text first, since that moves the ranges.

## Reopening a window
Some PDF viewers close their window and open another whenever a document is typeset, and a tab that's closed by mistake gets restored. Report that with `reopen`, in either kind of finder, and the window keeps its place in the list.

```stet
import local/windowfind { Finder }

fn main() {
  var finder = Finder.new()
  var thesis = finder.open("Thesis", "first draft")
  _ = finder.open("Notes", "on the draft")
  finder.close(thesis)
  thesis = finder.reopen(thesis, "Thesis", "second draft")
  for hit in finder.search("draft") { Console.print(hit.title.text) }
}
```

That prints Thesis and then Notes. The title and body needn't be the ones from before, and apart from its place, the window is just as if it had been opened with them. It keeps that place through every edit, however often it's closed and reopened. A window from `open` goes after all earlier ones, even those that are reopened later.

Use the id that `reopen` returns. The window's older ids stay closed, though any of them will do to reopen it. If the window was never closed, or has been reopened and is open now, the call fails with `AlreadyOpen` and changes nothing.

**Ids can't be carried into a new finder,** even to reopen them. If you make a new one, as you must to turn forgiving on, open the windows there in the order that you want to keep.

The place is kept in the id, so a finder keeps nothing of a closed window, and you need only hold on to the ids that you may want to reopen.

## A forgiving finder
Text from PDFs and word processors has ligatures, curly quotes and words that are broken at the ends of lines. A forgiving finder sees through those, and through accents.

```stet
import local/windowfind { Finder }

fn main() {
  var finder = Finder.new(is_forgiving: true)
  _ = finder.open("Gödel’s proof", "A signiﬁcant hypo-\nthesis")
  for hit in finder.search("godel's significant hypothesis") {
    Console.print("{hit.title.marked()}: {hit.excerpt.marked()} (exact: {hit.is_exact})")
  }
}
```

That prints `[Gödel’s] proof: A [signiﬁcant] [hypo- thesis] (exact: false)`. The calls and their failures are the same. Texts are read back unchanged, and edits take ranges of the window's own bytes. Only searching differs, in that it compares *plain forms*. A text's plain form is made by these steps:
1. Replace each character, taken alone, by its compatibility decomposition (NFKD), unless that contains whitespace.
2. Fold its case.
3. Drop the accents U+0300 to U+036F, and the invisible U+200B to U+200D, U+2060 and U+FEFF. Other marks stay, as Hindi and Japanese need theirs.
4. Turn ß, æ, œ, ø, ł, đ and ı into ss, ae, oe, o, l, d and i. Turn U+2018, U+2019 and U+02BC into `'`, and U+201C to U+201E into `"`. Turn U+00AD, U+2010 to U+2015 and U+2212 into `-`.
5. Drop every `-` that has no `-` directly beside it. If the whole run of whitespace directly after it has a line feed and is at most 60 bytes, drop that too. All of this is judged on the text that step 4 left.

The query is split first, and a word whose plain form is empty is left out. So `-` lists every window. Matching, ranking and closeness then follow the rules above, on the plain forms. A hit is *exact* if an ordinary finder would find that window for the same query.

Snippets are still the window's own text, and their offsets and context are in its own bytes. A highlight runs from the first character that gave something to the match through the last, and takes in the accents directly after it. So `signif` marks `[signiﬁ]cant`.

**The limit.** A hyphen's purpose isn't guessed. So `resign` finds "re-sign", and `-5` finds "5". A doubled one counts, so `--force` doesn't find "force".

The same steps find "1–5" by `15`, "10²" by `102` and "≠" by `=`. They don't find "G¨odel" by `godel`, since its accent is a character of its own, as in some older PDFs.

## Speed
These are mean times for forty windows with 10 MB of English, on one core of an Intel Xeon server. Five of the windows have 1 MB each.

| Call | Ordinary | Forgiving |
|-|-:|-:|
| Opening all forty | 28 ms | 80 ms |
| `search`, for each keystroke | 0.03 ms | 0.2 ms |
| The slowest of those searches | 0.8 ms | 1 ms |
| `edit_body`, for a key typed in 1 MB | 0.007 ms | 0.02 ms |

With Greek or Chinese, opening takes up to five times as long, and the slowest search takes 3 ms. To measure your own machine, run `stet build bench/forgiving.stet -o tmp/bench && tmp/bench` in this folder. The other programs in bench/ time other loads.

Some loads are much slower.
- An edit moves the bytes on its shorter side, so a "replace all" in a large body is slow if it's reported one edit at a time. Report the whole new body with `set_body` instead.
- A word of under three characters isn't in the index, so it's found by reading the windows that the other words leave. That's slowest if the word isn't there and has a letter such as `θ`, `ι` or `ё`.
- A search's time grows with the square of a pasted query's size if its words are all different. While it runs, a pasted query of 1 MB can take 250 MB.
- A query that repeats a word, a line or a character takes a few passes over text that nearly has it all over, however many repeats there are. That's about 0.2 s for 10 MB. A text is also read in full if it has the words all through it, with just too much blank space between them.
- Each `open` and `reopen` reads the list of windows, which matters only if there are thousands.
- A forgiving finder is slow to make a huge snippet. That needs a huge title, or a match with a great many accents or invisible characters in it.

## Memory
A window that has just been opened takes the size of its text, 16 KB for the index, and 64 KB more for each 72 KB of text or part of that. A text of under 2 KB doesn't need the 64 KB, and a very short one takes less still. The finder also keeps a copy of the part before the cursor, for the last text that was edited in its first half.

A forgiving finder keeps both a text and its plain form, so a window takes a little over twice as much. Text that grows in its plain form takes more still, and Korean's is nearly three times as long.

**For a terminal that scrolls, budget six times its text and 100 KB more, or twice all that in a forgiving finder.** Edits leave spare room, and a text is built again from time to time. These are the peaks of a whole process with forty terminals, each of 4,000 lines of 64 bytes, which is 10 MB of text. They vary with the order of the edits, and the highest were seen when the terminals took turns to scroll 750 lines.

| Forty terminals | Ordinary | Forgiving |
|-|-:|-:|
| Just opened | 22 MB | 47 MB |
| The highest peak seen while they scroll | 58 MB | 106 MB |
| What to budget | 65 MB | 130 MB |

A text is kept twice while it has one of the few characters, such as the ohm sign, whose size changes with their case. For a terminal, budget four times its text more, and expect it to scroll a little more slowly. The copy goes with the last such character. But if one comes back, the new copy stays until the text is next built again.

A text that shrinks keeps its room until edits have removed 1 KB more than it still has. That edit builds it again, which takes about as long as opening it would. It still keeps its 16 KB for the index.

## What's proved
Stet's compiler proves the statements in this section. They hold for any number of windows, any text and any series of calls. They hold for both kinds of finder. In a forgiving one, words and texts are compared by their [plain forms](#a-forgiving-finder).

**Searching**
- The results are exactly the open windows that have every word in their title or body, however short the words are. Each is listed once.
- A forgiving finder finds every window that an ordinary one would, and calls just those exact. An ordinary finder's hits are all exact.
- `title_words` is the number of different words that are in the title, and `closeness` is as described above.
- Results come in the order described above. So a window whose title has every word comes before any whose title doesn't. Among the others, one that has the phrase, wrapped or not, comes before any that doesn't.
- After any edits, a window is found just when it would be if it had been opened with its present text, and with the same `title_words`, `closeness` and `is_exact`.
- A closed window's id is never open or in a result again, whatever is opened, reopened or edited later. A later window never inherits its matches.

**Snippets**
- A snippet's `text` is an exact piece of the window's own text, beginning at byte `start`, and `has_more` says whether any follows it. `hit.title` is the whole title.
- Only matches of the typed words are highlighted, and every match in a snippet is highlighted at least in part. The highlights are in order, don't touch, and never split a character.
- In a forgiving finder, a highlight covers the window's own characters that gave the match, from the first through the last, and the accents that follow them in the snippet.
- The excerpt has a highlight if the body has any of the words.

**Changing**
- `open`, `reopen`, `edit_body`, `set_body` and `set_title` each store exactly the text asked for.
- An edit or a close is refused just when the window isn't open or the range is bad, and a refused `edit_body` changes nothing.
- No call changes another window's text. Changing a body leaves its title alone, and changing a title leaves its body alone.
- After every call, the index describes exactly each window's present text, and never rules out a part of a text that has a match.

**Reopening**
- A reopened window has the closed one's place, and keeps it through every edit. A window from `open` has a later place than any earlier window, open or closed.
- No two open windows have the same place, and those that tie on everything else are listed by their places.
- Reopening is refused just when an open window has the place, and then it changes nothing.
- For any query, the windows that were listed before a reopening are still listed after it, in the same order among themselves.

**Where the proofs stop**
- They cover the calls that return. That no call panics or runs forever is only tested. Indexes and arithmetic are checked at run time.
- They take "a word", "the same but for case" and NFKD from Stet's `unicode` package, and rely on the claims of that package and of std.
- That a query is split at all whitespace, and nowhere else, is only tested. The proof that a forgiving finder finds every window that an ordinary one would depends on that. A search of repetitive text checks it on every call.
- They don't protect you from passing an id to the wrong finder. That can read, edit or close an unrelated window.

The claims are in windowfind.stet, and those about several calls are in proved.stet.

## What's only tested
The tests make random calls on both kinds of finder, and compare whole hits with those of a slow search that has no index. They use real prose, odd characters, large windows and over 64 windows. These things rest on tests alone:
- The excerpt shows the part of the body that's described above, with that much text around the match. It's the same after edits as in a new window.
- The whole of each match is highlighted, unless a word overlaps itself.
- `marked` gives the line that's described above, and that line is safe for a terminal.
- A refused `edit_body` fails with the right one of `NotOpen` and `BadRange`.
- A text's memory stays in proportion to its present size, and a finder keeps room for only as many windows as it has had open at once.
- The index rules out enough to make a search quick, and an edit makes little of a plain form again.
- Repetitive text is searched in a few passes, and a character such as the ohm sign doesn't slow a terminal much.
- A program that adds the package can be released.

If you want to change the package, AGENTS.md says how it works and where things are.
