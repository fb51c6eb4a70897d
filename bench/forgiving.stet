// Times an ordinary finder and a forgiving one on the same forty windows, which have 10 MB of text
// with ligatures and hyphenated lines. Five of them have 1 MB each.
import random
import windowfind { Finder, WindowId }
import ../test/support/prose { Language, Writer }
import ../test/support/timing { Times, times_of }

fn column(times: Times) -> Text {
  "{times.mean_micros().to_fixed(0)} ({times.slowest.micros()})".pad_start(18)
}

fn report(name: Str, bodies: [Text], keystrokes: [Text], is_forgiving: Bool) {
  var rng = random.new(2), finder = Finder.new(is_forgiving: is_forgiving)
  var windows = List<WindowId>(), cursor = 0, hits = 0
  opening = times_of(bodies.size, number => windows.push(finder.open("Notes", bodies[number])))
  searching =
    times_of(keystrokes.size, number => { hits += finder.search(keystrokes[number]).size })
  typing = times_of(4000, number => {
    body = finder.body(windows[0]) else panic("it's open")
    if number % 40 == 0 { cursor = body.first_bytes(rng.below(body.size)).size }
    finder.edit_body(windows[0], cursor, cursor, "x")
    cursor += 1
  })

  kind = if is_forgiving { "forgiving" } else { "ordinary" }
  columns = [opening, searching, typing].map(times => column(times)).join("")
  Console.print("{"{name}, {kind}".pad_end(22)}{columns}  {hits} hits")
}

fn main() {
  var rng = random.new(1)
  writer = Writer.new(edit rng)
  Console.print("mean µs (slowest)                   open            search      a key in 1 MB")
  for language in Language.all {
    texts = List.filled_by(40, number => {
      writer.write(edit rng, language, if number < 5 { 1_000_000 } else { 143_000 })
    })

    keystrokes = texts.flat_map(text => {
      phrase = text.last_bytes(rng.between(100, text.size)).first_chars(25)
      List.filled_by(25, count => "{phrase.first_chars(count + 1)}")
    })

    bodies = texts.map(text => prose.typeset(edit rng, text))
    for is_forgiving in [false, true] { report(language.name, bodies, keystrokes, is_forgiving) }
  }

  // Each of these is one window, with nothing in it that bounds what a hyphen reaches.
  for (name, run) in [
    ("spaces", " "),
    ("hyphens", "-"),
    ("breaks", "-\n"),
    ("invisible", "\u{200b}"),
  ] {
    body = "a-{run.repeat(1_000_000 / run.size)}b"
    for is_forgiving in [false, true] {
      report(name, [body], ["", "a", "ab", "--", "b"], is_forgiving)
    }
  }
}
