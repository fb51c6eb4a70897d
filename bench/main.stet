// Times each call on forty windows, first of a few pages each and then of a whole thesis each.
import random
import windowfind { Finder }
import ../test/support/prose { Writer }
import ../test/support/timing { Times, times_of }

const window_count = 40

fn report(name: Str, times: Times) {
  (mean, slowest) = (times.mean_micros().to_fixed(1), times.slowest.micros())
  Console.print("  {name.pad_end(10)} mean {mean} µs, slowest {slowest} µs")
}

fn time_desktop(body_size: Size) {
  Console.print("{window_count} windows of {body_size.with_commas()} bytes")
  var rng = random.new(1), finder = Finder.new(), windows = List<windowfind.WindowId>()
  writer = Writer.new(edit rng)
  bodies = List.filled_by(window_count, _ => writer.write(edit rng, :english, body_size))
  report("open", times_of(window_count, n => windows.push(finder.open("Window {n}", bodies[n]))))

  var keystrokes = List<Text>(), hit_count = 0
  for _ in 0..50 {
    phrase = prose.any_passage(edit rng, bodies[rng.below(window_count)], 30)
    for count in 1..=phrase.char_count() { keystrokes.push(phrase.first_chars(count)) }
  }

  searching = times_of(keystrokes.size, n => { hit_count += finder.search(keystrokes[n]).size })
  report("search", searching)

  changed = bodies.map(body => {
    half = body.first_bytes(body_size / 2)
    "{half}x{body[half.size..]}"
  })

  report("set_body", times_of(window_count, n => finder.set_body(windows[n], changed[n])))
  report("edit_body", times_of(10_000, n => {
    window = windows[n % window_count]
    at = prose.any_place(edit rng, finder.body(window) else panic("it's open"))
    finder.edit_body(window, at, at, "x")
  }))

  report("close", times_of(window_count, n => finder.close(windows[n])))
  Console.print("  {hit_count / keystrokes.size} hits for each keystroke")
}

fn main() {
  time_desktop(25_000)
  time_desktop(500_000)
}
