// Edits, replaces and searches forty windows of 500 KB, and compares each search with a simple
// scan.
import random
import unicode
import windowfind { Finder }
import ./support/prose { Writer, any_passage, any_place }

fn main() -> u8 {
  var rng = random.new(2), finder = Finder.new()
  writer = Writer.new(edit rng)

  // The text is folded, so that the scan needn't know about case.
  var bodies =
    List.filled_by(40, _ => unicode.fold_simple(writer.write(edit rng, :english, 500_000)))
  var windows = bodies.map(body => finder.open("", body))
  for round in 0..100 {
    chosen = rng.below(windows.size)
    start = any_place(edit rng, bodies[chosen].first_bytes(bodies[chosen].size - 30))
    typed = copy bodies[chosen][start..].first_bytes(30)
    if round % 10 == 0 {
      finder.close(windows[chosen])
      bodies[chosen] = bodies[rng.below(bodies.size)]
      windows[chosen] = finder.open("", bodies[chosen])
    } else {
      (from, to) = (start + typed.first_bytes(10).size, start + typed.first_bytes(20).size)
      finder.edit_body(windows[chosen], from, to, "<{round}>")
      bodies[chosen].replace_range(from, to, "<{round}>")
    }

    elsewhere = copy any_passage(edit rng, bodies[rng.below(bodies.size)], 30)
    for query in [typed, "<{round}>", elsewhere] {
      hits = finder.search(query)
      expected = bodies.map(body => Int(query.words().all(word => body.contains(word))))
      found = windows.map(window => hits.count(hit => hit.window == window))
      if found != expected or hits.size != expected.sum() {
        Log.line("round {round} found the wrong windows for {query}")
        return 1
      }
    }
  }

  0
}
