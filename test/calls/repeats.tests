// A phrase is found in text that nearly has it all over.
import random
import windowfind { Finder }
import ./helpers { either_finder, only_hit }
import ../models/slow_search
import ../support/repeats

test "the earliest phrase in a grid begins where just enough of its gaps are narrow" {
  row = "0 ".repeat(78) + "0"
  var finder = either_finder()
  _ = finder.open("W", "{row}\r\n".repeat(3100) + "{row}\n".repeat(70))
  hit = only_hit(finder, "{row}\n".repeat(70))
  expect hit.closeness == :phrase and hit.excerpt.start == 483_360 - 39  // That much is context.
}

test "part of a rule is a phrase only where the next word follows it" {
  set_time_limit(120s)
  (rule, body) = ("─".repeat(100), "{"─".repeat(200)}\nok 1\n".repeat(16_000))
  var finder = either_finder()
  window = finder.open("W", body)
  expect only_hit(finder, "{rule} 1").closeness == :nearby
  finder.edit_body(window, body.size, body.size, "{rule}\n1")
  hit = only_hit(finder, "{rule} 1")
  expect hit.closeness == :phrase
    and hit.excerpt.text[9_696_000 - hit.excerpt.start..] == "{rule}\n1"
}

test "a Finder gives the slow search's answers on repetitive text" (seed: u64) {
  set_time_limit(120s)
  var rng = random.new(seed), body = ""
  words = repeats.line(edit rng, 30)
  for _ in 0..rng.between(1, 5) {
    body.add(repeats.spaced(edit rng, words, rng.below(1000)))
    if rng.chance(0.3) { body.add(words[0].repeat(rng.below(8)) + " x ") }
  }

  if rng.chance(0.5) { body = body.trim() }
  is_forgiving = rng.chance(0.3)
  var finder = Finder.new(seed, is_forgiving)
  windows = [slow_search.Window { id: finder.open("W", body), title: "W", body }]
  for ending in ["", "x", words[0].first_chars(1)] {
    typed = repeats.spaced(edit rng, words, rng.between(1, 600)) + ending
    expect finder.search(typed)
      == if is_forgiving {
        slow_search.search_forgivingly(windows, typed)
      } else {
        slow_search.search(windows, typed)
      }
  }
}
