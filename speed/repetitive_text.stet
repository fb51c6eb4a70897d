// Searches text that nearly has the query all over, which should take only a few passes over it.
import random
import unicode
import windowfind { Closeness, Finder }
import ../test/support/repeats
import ../test/support/timing

data WrongHits { what: Text }

const warning = "WARN    solver      step size too small, retrying          code  17\n"

fn main() {
  search_logs_and_grids()
  for stroke in ["─", "=", "·", "—", "ー", "Θ", "🦉"] { search_rules(stroke) }
  search_drawn_repeats()
}

fn search_logs_and_grids() {
  search("a log", [warning.repeat(150_000)], warning.repeat(1000), :nearby)
  row = zeros(79)
  for line in ["{row}\r\n", "{row} \n"] {
    for count in [61, 62, 70, 300] {
      closeness: Closeness = if count == 61 { :phrase } else { :nearby }
      search("{count} rows", [line.repeat(63_000)], line.repeat(count), closeness)
    }
  }

  search("forty grids", List.filled(40, "1 {row}\r\n".repeat(3100)), zeros(80), :nearby)
}

fn search_rules(stroke: Str) {
  output = "{stroke.repeat(200)}\nok 1\n".repeat(16_000)
  search("output ruled with {stroke}", [output], "{stroke.repeat(100)} 1", :nearby)
  rules = List.filled(4, "x {stroke.repeat(170_000)}")
  search("long rules of {stroke}", rules, "{stroke.repeat(80)} x", :nearby)
}

fn search_drawn_repeats() {
  var rng = random.new(4)
  for round in 0..(Env.args().first()?.to_int() else 40) {
    drawn = repeats.near_miss(edit rng, 1_000_000, 100 << rng.below(11))
    search("round {round}", [drawn.body], drawn.typed, :nearby)
  }
}

fn zeros(count: Size) -> Text { "0 ".repeat(count - 1) + "0" }

// Both kinds of finder have to list every body, in the order of opening.
fn search(what: Str, bodies: [Text], typed: Str, closeness: Closeness) {
  for is_forgiving in [false, true] {
    var finder = Finder.new(is_forgiving: is_forgiving)
    expected = bodies.map(body => (finder.open("W", body), closeness))
    if finder.search(typed).map(hit => (hit.window, hit.closeness)) != expected {
      fail WrongHits { what }
    }

    timing.compare(what, 40, () => pass_over(bodies), () => { _ = finder.search(typed) })
  }
}

fn pass_over(bodies: [Text]) {
  for body in bodies {
    var folded = ""
    for character in body.chars { folded.push_char(unicode.fold_char(character)) }
  }
}
