// Exact answers for a few calls whose details are easy to change by accident.
import windowfind { BadRange, Finder, NotOpen, WindowId }
import ./helpers { either_finder, finder_of, only_hit, ranges }

fn refusal(edit finder: Finder, id: WindowId, start: Int, end: Int) -> Text? {
  finder.edit_body(id, start, end, "") catch e { return "{e}" }
  none
}

test "a refused edit says why" {
  var finder = either_finder()
  window = finder.open("W", "caf\u{e9}")
  expect finder.edit_body(window, 4, 5, "") fails BadRange { start: 4, end: 5, body_size: 5 }
  expect refusal(edit finder, window, 4, 5)
    == "4..5 isn't a range of whole characters in a body of 5 bytes"

  finder.close(window)
  expect finder.edit_body(window, 4, 5, "") fails NotOpen {}
  expect refusal(edit finder, window, 4, 5) == "the window isn't open"
}

test "marking a title doesn't escape its markup" {
  var finder = either_finder()
  _ = finder.open("<b>Heron</b> & co", "")
  expect only_hit(finder, "heron").title.marked("<i>", "</i>") == "<b><i>Heron</i></b> & co"
}

test "a title's highlights move when its ohm sign becomes an omega" {
  var finder = either_finder()
  window = finder.open("50 k\u{2126} probe", "")
  before = only_hit(finder, "kω probe")
  finder.set_title(window, "50 k\u{3a9} probe")
  after = only_hit(finder, "kω probe")
  for hit in [before, after] {
    expect hit.window == window and hit.is_exact and hit.closeness == :phrase
    expect hit.title_words == 2
  }

  expect ranges(before.title) == [(3, 7), (8, 13)] and ranges(after.title) == [(3, 6), (7, 12)]
}

// Each edit is near the front of a long body, so it goes through the copy that windows share.
test "a reopened window gets none of the text that was being edited when it closed" {
  var finder = either_finder()
  a = finder.open("A", "a".repeat(10_000))
  b = finder.open("B", "b".repeat(10_000))
  finder.edit_body(a, 100, 100, "heron")
  finder.close(a)
  c = finder.reopen(a, "C", "c".repeat(10_000))
  finder.edit_body(c, 200, 200, "otter")
  finder.edit_body(b, 300, 300, "otter")
  expect finder.search("heron") == []
  expect finder.search("otter").map(hit => (hit.window, ranges(hit.excerpt)))
    == [(c, [(200, 205)]), (b, [(300, 305)])]
  expect finder.body(c) == "{"c".repeat(200)}otter{"c".repeat(9800)}"
  expect finder.body(b) == "{"b".repeat(300)}otter{"b".repeat(9700)}"
}

test "seventy words are a phrase only if the last two are in order too" {
  words = List.filled_by(70, number => "w{10 + number}")
  var finder = either_finder()
  a = finder.open("A", "{words[..68].join(" ")} w79 w78")
  b = finder.open("B", words.join("\n"))
  expect finder.search(words.join(" ")).map(hit => (hit.window, hit.closeness))
    == [(b, :phrase), (a, :nearby)]
}

test "a new title with the same plain form changes exactness and highlights" {
  var finder = Finder.new(is_forgiving: true)
  first = finder.open("R\u{e9}sum\u{e9}", "x")
  second = finder.open("Resume", "x")
  expect finder.search("resume").map(hit => (hit.window, hit.is_exact))
    == [(second, true), (first, false)]

  finder.set_title(first, "Resume")
  finder.set_title(second, "R\u{e9}sum\u{e9}")
  expect finder.search("resume").map(hit => (hit.window, hit.is_exact, ranges(hit.title)))
    == [(first, true, [(0, 6)]), (second, false, [(0, 8)])]
}

test "a body that's all new leaves a forgiving finder the window's own title" {
  var finder = Finder.new(is_forgiving: true)
  finder.set_body(finder.open("G\u{f6}del", "old"), "A signi\u{fb01}cant new page")
  exact = only_hit(finder, "g\u{f6}del page")
  expect exact.is_exact and exact.closeness == :scattered and exact.title_words == 1
  expect exact.title.marked() == "[G\u{f6}del]"

  inexact = only_hit(finder, "g\u{f6}del significant")
  expect not inexact.is_exact and ranges(inexact.excerpt) == [(2, 14)]
  expect finder.search("old") == []
}

test "a forgiving finder shows together the words that the title lacks" {
  body = "heron{".".repeat(100)}grey he-\nron"
  hit = only_hit(finder_of([("R\u{e9}sum\u{e9}", body)], is_forgiving: true), "resume grey heron")
  expect not hit.is_exact and hit.closeness == :scattered and hit.title_words == 1
  expect hit.excerpt.start == 65 and ranges(hit.excerpt) == [(105, 109), (110, 117)]
}
