// Times each call on forty windows, first of a few pages each and then of a whole thesis each.
import random
import windowfind { Finder }
import ../test/support/desktop

const window_count = 40

fn report<E>(name: Str, calls: Int, call: fn(Int) fails E) fails E {
  var slowest = 0s
  began = Clock.monotonic()
  for number in 0..calls {
    start = Clock.monotonic()
    call(number)
    slowest = max(slowest, Clock.monotonic() - start)
  }

  mean_micros = F64((Clock.monotonic() - began).micros()) / F64(calls)
  Console.print(
    "  {name.pad_end(10)} mean {mean_micros.to_fixed(1)} us, slowest {slowest.micros()} us"
  )
}

fn time_desktop(body_size: Size) {
  Console.print("{window_count} windows of {body_size.with_commas()} bytes")
  var rng = random.new(1), finder = Finder.new(), windows = List<windowfind.WindowId>()
  bodies = desktop.bodies(edit rng, window_count, body_size)
  report("open", window_count, n => windows.push(finder.open("Window {n}", bodies[n])))

  var keystrokes = List<Text>(), hit_count = 0
  for _ in 0..50 {
    phrase = desktop.remembered_phrase(edit rng, bodies)
    for size in 1..=phrase.size { keystrokes.push(phrase[..size]) }
  }

  report("search", keystrokes.size, n => { hit_count += finder.search(keystrokes[n]).size })

  changed = bodies.map(body => "{body[..body_size / 2]}x{body[body_size / 2..]}")
  report("set_body", window_count, n => finder.set_body(windows[n], changed[n]))
  report("edit_body", 10_000, n => {
    at = rng.below(body_size)
    finder.edit_body(windows[n % window_count], at, at, "x")
  })

  report("close", window_count, n => finder.close(windows[n]))
  Console.print("  {hit_count / keystrokes.size} hits for each keystroke")
}

fn main() {
  time_desktop(25_000)
  time_desktop(500_000)
}
