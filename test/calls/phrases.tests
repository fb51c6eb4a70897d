// A phrase is found, ranked and shown however it's spaced.
import random
import windowfind { Closeness, Finder }
import ./helpers { finder_of }
import ../models/slow_search

fn closeness_of(body: Str, typed: Str = "grey heron", title: Str = "") -> Closeness? {
  finder_of([(title, body)]).search(typed).first()?.closeness
}

fn dashes(count: Size) -> Text { "-".repeat(count) }

test "a wrapped phrase ranks first, and is shown before a later one that isn't wrapped" {
  var finder = Finder.new()
  a = finder.open("A", "heron, grey")
  b = finder.open("B", "heron, grey{dashes(100)}grey\r\n\theron{dashes(100)}grey heron")
  hits = finder.search("grey heron")
  expect hits.map(hit => (hit.window, hit.closeness)) == [(b, :phrase), (a, :nearby)]
  expect hits[0].excerpt.start == 71
  expect hits[0].excerpt.marked() == "…{dashes(40)}[grey] [heron]{dashes(40)}…"
}

test "a phrase may take 60 bytes more than it does with single spaces" {
  expect closeness_of("grey{" ".repeat(61)}heron") == :phrase
  expect closeness_of("grey{" ".repeat(62)}heron") == :scattered
  expect closeness_of("grey {"\u{3000}".repeat(20)}heron") == :phrase
  expect closeness_of("grey  {"\u{3000}".repeat(20)}heron") == :scattered
  expect closeness_of("a{" ".repeat(31)}b{" ".repeat(31)}c", "a b c") == :phrase
  expect closeness_of("a{" ".repeat(31)}b{" ".repeat(32)}c", "a b c") == :scattered

  // The Kelvin sign takes one byte once it's folded.
  expect closeness_of("50{" ".repeat(61)}\u{212a}", "50 k") == :phrase
}

test "a phrase has whitespace between its words, and nothing else" {
  expect closeness_of("grey\u{a0}heron") == :phrase
  expect closeness_of("", title: "Grey\n Heron") == :phrase
  expect closeness_of(each("grey,\nheron", "greyheron", "grey \u{200b}heron")) == :nearby
}

test "just the characters that split a query can join a phrase" {
  for number in 0..0x3100 {
    gap = Char.of(u32(number)) else panic("the surrogates come later")
    expect (closeness_of("grey{gap}heron") == :phrase) == gap.is_space()
    expect (closeness_of("grey {gap}heron") == :phrase) == gap.is_space()
  }
}

test "a phrase has a word as often as it was typed" {
  expect closeness_of("bora\nbora bora  reef", "bora bora reef") == :phrase
  expect closeness_of("bora\nreef", "bora bora reef") == :nearby
}

test "edits wrap a phrase in a long body, and break it" {
  var finder = Finder.new()
  draft = finder.open("Draft", "{dashes(100_000)}grey heron{dashes(100_000)}")
  finder.edit_body(draft, 100_004, 100_005, "\n\t")
  expect finder.search("grey heron").map(hit => hit.closeness) == [:phrase]
  finder.edit_body(draft, 100_005, 100_006, "-")
  expect finder.search("grey heron").map(hit => hit.closeness) == [:nearby]
}

// The sieve's first block ends at byte 256, and the longer phrases run past its overlap.
test "a wrapped phrase is found wherever it lies across the edge of a block" {
  words = List.filled_by(each(2, 11, 12, 30), number => "w{number}xyz")
  gap = each("\n", "\u{2028}", "\r\n", " ".repeat(61))
  wrapped = "{words[0]}{gap}{words[1..].join(" ")}"
  for start in 180..260 {
    expect closeness_of(dashes(start) + wrapped + dashes(2000), words.join(" ")) == :phrase
  }
}

const vocabulary: List<Text> = [
  "a",
  "A",
  "aa",
  "ab",
  "the",
  "heron",
  "Θι",
  "\u{212a}",
  "の",
  "\u{0}",
]

const gaps: List<Text> = ["", ",", "\n", "\r\n", "\u{a0}", " \u{2003}", "\t".repeat(31)]

// With so few words, a text has many phrases that fail at their last word or are just too wide.
test "phrases are found as the slow search finds them" (seed: u64) {
  var rng = random.new(seed), finder = Finder.new(), body = ""
  for _ in 0..[10, 700][rng.below(2)] {
    body.add(vocabulary[rng.below(vocabulary.size)])
    body.add(if rng.chance(0.4) { " " } else { gaps[rng.below(gaps.size)] })
  }

  window = slow_search.Window { id: finder.open("", body), title: "", body }
  for _ in 0..10 {
    typed = List.filled_by(rng.between(2, 5), _ => vocabulary[rng.below(vocabulary.size)]).join(" ")
    expect finder.search(typed) == slow_search.search([window], typed)
  }
}
