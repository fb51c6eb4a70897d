# windowfind
Finds which open window contains a half-remembered phrase. A window switcher reports each window's text as it changes, and searches on every keystroke.

A hash index maps every three-character fragment to a bitmask of the windows that have it, and separate counts let an edit update only the fragments that it touches. A search intersects the masks, checks the survivors against their text, and returns them ranked, with snippets.

## Using it
Add this folder to your program with `stet add DIR local/windowfind`.

```stet
import local/windowfind { Finder }

fn main() {
  var finder = Finder.new(seed: Random.bytes(8).load_le64(0))
  notes = finder.open("Field notes", "A bird stood in the weir.")
  finder.edit_body(notes, 2, 6, "grey heron")
  for hit in finder.search("WEIR her") {
    Console.print("{hit.title.marked()}: {hit.excerpt.marked()}")
  }
}
```

That prints `Field notes: A grey [her]on stood in the [weir].` demo/main.stet is a longer example.

| Call | What it does |
|-|-|
| `Finder.new(seed)` | Makes an empty finder. The seed is optional, and never changes a result. A random one makes it hard for a web page to slow the index with fragments that collide. |
| `open(title, body)` | Adds a window, and returns a `WindowId`, which can be a Map's key. Use it only with this finder. There can be any number of windows. |
| `edit_body(id, start, end, replacement)` | Replaces a range of bytes. It fails with `BadRange` if that's backwards, leaves the body or splits a character. |
| `set_body(id, body)`, `set_title(id, title)` | Replaces the whole text, and indexes again only from the first difference to the last. |
| `close(id)` | Forgets the window. This and the edits fail with `NotOpen` if it was closed already. |
| `is_open(id)`, `title(id)`, `body(id)` | Reads a window back. |
| `search(typed)` | Returns a `Hit` for each window that has every word, best first. |

**Matching.** A query is split at whitespace. Each word, however short, has to be in the title or the body, perhaps inside a longer word. Case is ignored, and accents aren't. An empty query lists every window.

**Ranking.** Windows with more of the words in their title come first (`hit.title_words`). Ties go by `hit.closeness`, and then to the window that was opened first.
1. `:phrase`: the title or the body has the words in the typed order, with one space between them.
2. `:nearby`: one of them has all the words in a stretch at most 60 bytes longer than that phrase.
3. `:scattered`: neither does.

**Snippets.** `hit.window` is the id, `hit.title` is the whole title, and `hit.excerpt` is the body's best match, with up to 40 bytes on each side. `marked(open, close)` makes either into one line that's safe for a terminal. To draw it yourself, use its `text`, its `highlights` (byte ranges of that text) and its `start` (where it is in the window).

## Speed
These are mean times for forty windows, on one core of a Xeon server. To measure your own, run `stet build bench/main.stet -o tmp/bench && tmp/bench`.

| Each window's text | 25 KB | 500 KB |
|-|-:|-:|
| `search`, for each keystroke | 0.05 ms | 0.6 ms (2 ms at worst) |
| `edit_body`, of one character | 0.001 ms | 0.02 ms |
| `open` | 0.6 ms | 4 ms |
| `close` | 0.1 ms | 0.3 ms |

A word of under three characters has no fragment, so it's found by scanning the windows that the other words leave. An edit moves the bytes that follow it. Each text is kept twice, as it was given and case-folded.

## What's proved
- Every result is an open window whose case-folded text has every word of the query, and every such window that the index offers is a result. Splitting the query, and keeping the folded text in step with the original, are only tested.
- A window with more of the words in its folded title always ranks above one with fewer.
- A closed window's id is never open or in a result again, whatever is opened or edited later.
- Opening or editing a window stores exactly the text asked for. No call changes another window's text, and a refused `edit_body` changes nothing.
- Two different fragments never share a key.

These cover the calls that return. Indexes and arithmetic are checked at run time.

## What's only tested
That no matching window is missed rests on the hash table, the counts and the masks, which are tested. So are closeness, ties and snippets. tests/model.tests compares random opens, edits, closes and searches with a plain list of windows, and test/full_size.stet compares searches of 20 MB with a plain scan.
