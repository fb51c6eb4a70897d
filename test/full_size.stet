// Edits, replaces and searches forty windows of 500 KB, and compares each search with a simple
// scan.
import random
import windowfind { Finder }
import ./support/desktop

fn main() -> u8 {
  var rng = random.new(2), finder = Finder.new()
  var bodies = desktop.bodies(edit rng, 40, 500_000)
  var windows = bodies.map(body => finder.open("", body))
  for round in 0..100 {
    chosen = rng.below(windows.size)
    start = rng.below(bodies[chosen].size - 30)
    typed = copy bodies[chosen][start..start + 30]
    if round % 10 == 0 {
      finder.close(windows[chosen])
      bodies[chosen] = bodies[rng.below(bodies.size)]
      windows[chosen] = finder.open("", bodies[chosen])
    } else {
      finder.edit_body(windows[chosen], start + 10, start + 20, "<{round}>")
      bodies[chosen].replace_range(start + 10, start + 20, "<{round}>")
    }

    for query in [typed, "<{round}>", desktop.remembered_phrase(edit rng, bodies)] {
      hits = finder.search(query)
      expected = bodies.map(body => Int(query.words().all(word => body.contains(word))))
      found = windows.map(window => hits.count(hit => hit.window == window))
      if found != expected or hits.size != expected.sum() {
        Log.line("round {round} found the wrong windows for {query}")
        return 1
      }
    }
  }

  0
}
