// Makes every call in README.md, on both kinds of finder. slow/release.sh releases it as a program
// of its own, since a release proves only the code that the program reaches.
import windowfind { AlreadyOpen, BadRange, Finder, NotOpen, WindowId }

fn main() {
  for is_forgiving in [false, true] {
    var finder = Finder.new(seed: Random.bytes(8).load_le64(0), is_forgiving: is_forgiving)
    closed = finder.open("Draft", "")
    finder.close(closed)
    notes = finder.reopen(closed, "Notes", "A bird")
    finder.set_title(notes, "Field notes")
    finder.set_body(notes, "A bird stood in the weir.")
    finder.edit_body(notes, 2, 6, "grey heron")

    finder.close(closed) catch NotOpen(e) { Console.print("{e}") }
    finder.edit_body(notes, 1, 0, "") catch BadRange(e) { Console.print("{e}") }
    _ = finder.reopen(closed, "", "") catch AlreadyOpen(e) { Console.print("{e}") }

    var hits = Map<WindowId, Int>()
    for hit in finder.search("grey her") {
      hits.increment(hit.window)
      Console.print("{hit.title.marked()}: {hit.excerpt.marked("<", ">")}")
      Console.print("{hit.closeness} {hit.title_words} {hit.is_exact} {hit.excerpt.has_more}")
      for span in hit.excerpt.highlights {
        Console.print("{hit.excerpt.start + span.start} {hit.excerpt.text[span.start..span.end]}")
      }
    }

    for id, _ in hits {
      Console.print("{finder.is_open(id)} {finder.title(id) else ""} {finder.body(id) else ""}")
    }
  }
}
