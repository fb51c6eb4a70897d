// Scrolls terminals that have characters whose size changes with their case, which should cost
// little more than any others.
import windowfind { Finder }
import ./timing

data WrongHits { typed: Text }

const line = "the quick brown fox jumps over the lazy dog and runs to its den\n"

fn main() {
  // A forgiving finder takes half a minute, so it's only tried if the argument asks for that.
  is_forgiving = Env.args().any(arg => arg == "forgiving")
  timing.compare(
    "an ohm sign",
    3,
    () => scroll_past("\u{3a9}", is_forgiving),
    () => scroll_past("\u{2126}", is_forgiving),
  )
}

fn scroll_past(omega: Str, is_forgiving: Bool) {
  var finder = Finder.new(is_forgiving: is_forgiving)
  terminal = finder.open("W", line.repeat(160_000))
  reading = "R = 50 {omega}\n"
  end = 64 * 160_000
  finder.edit_body(terminal, end, end, reading)
  for _ in 0..150_000 {
    finder.edit_body(terminal, end + reading.size, end + reading.size, line)
    finder.edit_body(terminal, 0, 64, "")
  }

  [hit] = finder.search("50 ω") else fail WrongHits { typed: "50 ω" }
  start = hit.excerpt.start
  spans = hit.excerpt.highlights.map(span => (start + span.start, start + span.end))
  if hit.closeness != :phrase or spans != [(640_004, 640_006), (640_007, 640_007 + omega.size)] {
    fail WrongHits { typed: "50 ω" }
  }

  finder.edit_body(terminal, 0, 640_000 + reading.size, "")
  if not finder.search("ω").is_empty() { fail WrongHits { typed: "ω" } }
}
