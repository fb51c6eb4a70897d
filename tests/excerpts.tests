// What a user needs of an excerpt, without saying how to choose one as tests/plain.stet does.
import random
import windowfind { Finder, Hit }

// Long runs of these make stretches with no space to cut at, and stretches with nothing to see.
const fillers: List<Text> = [
  "水",
  "x",
  "λ",
  "🦉",
  "\u{2126}",
  "reeds ",
  " ",
  "\n",
  "\u{3000}",
  "\u{1b}",
]

fn filler(edit rng: random.Rng) -> Text {
  var text = ""
  for _ in 0..rng.below(4) {
    text.add(fillers[rng.below(fillers.size)].repeat([1, rng.below(60)][rng.below(2)]))
  }

  text
}

fn only_hit(body: Str, typed: Str) -> Hit {
  var finder = Finder.new()
  _ = finder.open("Notes", body)
  [hit] = finder.search(typed) else panic("the window has every word")
  hit
}

test "with no match to show, an excerpt starts with the first thing to see" (seed: u64) {
  var rng = random.new(seed)
  body = filler(edit rng) + filler(edit rng)
  shown = only_hit(body, each("", "notes")).excerpt.marked().replace("…", "")
  visible =
    body.char_list().filter(character => character is not ' ' | '\n' | '\u{3000}' | '\u{1b}')
  expect shown.char_list().first() == visible.first()
}

test "a match has from 20 to 40 bytes on each side, if the body has them" (seed: u64) {
  var rng = random.new(seed)
  (before, after) = (filler(edit rng), filler(edit rng))
  excerpt = only_hit("{before}heron{after}", "heron").excerpt
  [span] = excerpt.highlights else panic("the body has the word once")
  expect min(before.size, 20) <= span.start <= 40
  expect min(after.size, 20) <= excerpt.text.size - span.end <= 40
}

test "an excerpt has the words as close together as the body does" (seed: u64) {
  var rng = random.new(seed), body = "heron{filler(edit rng)}grey"
  words: List<Text> = ["grey", "heron", "heron, grey", "Grey heron", "grey\r\nheron"]
  for _ in 0..rng.below(4) { body.add(filler(edit rng) + words[rng.below(words.size)]) }
  hit = only_hit(body, "grey heron")
  if hit.closeness is not :scattered {
    expect only_hit(hit.excerpt.text, "grey heron").closeness == hit.closeness
  }
}
