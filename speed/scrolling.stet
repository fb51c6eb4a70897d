// Scrolls terminals that have characters whose size changes with their case, which should cost
// little more than any others.
import random
import unicode
import windowfind { Finder }
import ../test/support/timing

data WrongHits { typed: Text }

// Where a terminal has the character. A banner stays at the top while the rest scrolls.
type Habit = in_a_banner | in_each_line | under_a_banner | newest_first | in_a_passing_status

const line = "the quick brown fox jumps over the lazy dog and runs to its den\n"

fn main() {
  // A forgiving finder takes half a minute, so it's only tried if the argument asks for that.
  is_forgiving = Env.args().any(arg => arg == "forgiving")
  timing.compare(
    "an ohm sign",
    3,
    () => scroll_past("\u{3a9}", is_forgiving),
    () => scroll_past("\u{2126}", is_forgiving),
  )

  var rng = random.new(5)
  resized = resized_characters()
  for habit in Habit.all {
    character = "{resized[rng.below(resized.size)]}"
    caseless = if character.size == 2 { "×" } else { "→" }
    timing.compare(
      "{character} {habit.name}",
      3,
      () => scroll(habit, caseless, is_forgiving),
      () => scroll(habit, character, is_forgiving),
    )
  }
}

fn resized_characters() -> List<Char> {
  List
    .filled_by(0x1_0000, number => u32(number))
    .filter_map(number => Char.of(number))
    .filter(character => unicode.fold_char(character).utf8_size() != character.utf8_size())
}

fn scroll(habit: Habit, character: Str, is_forgiving: Bool) {
  marked = character + line
  usual: Str = if habit is :in_each_line | :under_a_banner | :newest_first { marked } else { line }
  banner: Str = if habit is :in_a_banner | :under_a_banner { marked } else { "" }
  end = banner.size + 80_000 * usual.size
  var finder = Finder.new(is_forgiving: is_forgiving)
  terminal = finder.open("W", banner + usual.repeat(80_000))
  for _ in 0..20_000 {
    if habit is :newest_first {
      finder.edit_body(terminal, 0, 0, usual)
      finder.edit_body(terminal, end, end + usual.size, "")
    } else {
      finder.edit_body(terminal, end, end, usual)
      finder.edit_body(terminal, banner.size, banner.size + usual.size, "")
    }

    if habit is :in_a_passing_status {
      finder.edit_body(terminal, end, end, marked)
      finder.edit_body(terminal, end, end + marked.size, "")
    }
  }
}

fn scroll_past(omega: Str, is_forgiving: Bool) {
  var finder = Finder.new(is_forgiving: is_forgiving)
  terminal = finder.open("W", line.repeat(160_000))
  reading = "R = 50 {omega}\n"
  end = 64 * 160_000
  finder.edit_body(terminal, end, end, reading)
  for _ in 0..150_000 {
    finder.edit_body(terminal, end + reading.size, end + reading.size, line)
    finder.edit_body(terminal, 0, 64, "")
  }

  [hit] = finder.search("50 ω") else fail WrongHits { typed: "50 ω" }
  start = hit.excerpt.start
  spans = hit.excerpt.highlights.map(span => (start + span.start, start + span.end))
  if hit.closeness != :phrase or spans != [(640_004, 640_006), (640_007, 640_007 + omega.size)] {
    fail WrongHits { typed: "50 ω" }
  }

  finder.edit_body(terminal, 0, 640_000 + reading.size, "")
  if not finder.search("ω").is_empty() { fail WrongHits { typed: "ω" } }
}
