// What a window switcher does with the package: it reports each window's changes as they happen,
// and searches on every keystroke.
import windowfind { Finder }

fn show_matches(finder: Finder, typed: Str) {
  Console.print("> {typed}")
  hits = finder.search(typed)
  if hits.is_empty() { Console.print("  no windows") }
  for hit in hits {
    Console.print("  {hit.title.marked()}: {hit.excerpt.marked()}")
  }
}

fn main() {
  var finder = Finder.new(seed: Random.bytes(8).load_le64(0))
  thesis = finder.open("Chapter 3", "Wading birds gather below the weir.")
  _ = finder.open("Heron - Encyclopedia", "A long-legged bird, often grey or white.")
  mail = finder.open("Inbox", "Did the grey heron come back? Send me the pH readings.")
  for typed in ["g", "grey her", "ph"] { show_matches(finder, typed) }

  Console.print("\nThe student edits the chapter.")
  finder.edit_body(thesis, 0, "Wading birds".size, "Grey herons")
  show_matches(finder, "heron weir")

  Console.print("\nThe inbox closes, and a terminal takes its bit.")
  finder.close(mail)
  _ = finder.open("Terminal", "$ make thesis.pdf")
  show_matches(finder, "readings")
}
