// What a user needs of an excerpt, without saying how to choose one as the slow search does.
import random
import windowfind { Hit }
import ./helpers { finder_of, only_hit }

// Long runs of these make stretches with no space to cut at, and stretches with nothing to see.
const fillers: List<Text> = [
  "水",
  "x",
  "λ",
  "🦉",
  "\u{2126}",
  "reeds ",
  " ",
  "\n",
  "\u{3000}",
  "\u{1b}",
]

fn filler(edit rng: random.Rng) -> Text {
  var text = ""
  for _ in 0..rng.below(4) {
    text.add(fillers[rng.below(fillers.size)].repeat([1, rng.below(60)][rng.below(2)]))
  }

  text
}

fn hit_in_notes(body: Str, typed: Str) -> Hit { only_hit(finder_of([("Notes", body)]), typed) }

test "with no match to show, an excerpt starts with the first thing to see" (seed: u64) {
  var rng = random.new(seed)
  body = filler(edit rng) + filler(edit rng)
  shown = hit_in_notes(body, each("", "notes")).excerpt.marked().replace("…", "")
  visible =
    body.char_list().filter(character => character is not ' ' | '\n' | '\u{3000}' | '\u{1b}')
  expect shown.char_list().first() == visible.first()
}

test "a match has from 20 to 40 bytes on each side, if the body has them" (seed: u64) {
  var rng = random.new(seed)
  (before, after) = (filler(edit rng), filler(edit rng))
  excerpt = hit_in_notes("{before}heron{after}", "heron").excerpt
  [span] = excerpt.highlights else panic("the body has the word once")
  expect min(before.size, 20) <= span.start <= 40
  expect min(after.size, 20) <= excerpt.text.size - span.end <= 40
}

test "an excerpt has the words as close together as the body does" (seed: u64) {
  var rng = random.new(seed), body = "heron{filler(edit rng)}grey"
  words: List<Text> = ["grey", "heron", "heron, grey", "Grey heron", "grey\r\nheron"]
  for _ in 0..rng.below(4) { body.add(filler(edit rng) + words[rng.below(words.size)]) }
  hit = hit_in_notes(body, "grey heron")
  if hit.closeness is not :scattered {
    expect hit_in_notes(hit.excerpt.text, "grey heron").closeness == hit.closeness
  }
}

test "the words that the title lacks are shown together" {
  hit = only_hit(finder_of([("Mail", "heron{"-".repeat(100)}grey heron")]), "mail grey heron")
  expect hit.closeness == :scattered and hit.title_words == 1 and hit.excerpt.start == 65
  expect hit.excerpt.marked() == "…{"-".repeat(40)}[grey] [heron]"
}

// A | stands for 100 dashes, and the dashes and ellipses are left out of what's shown.
test "the title's words are set aside only if that gives a passage where there was none" {
  (body, typed, shown) = each(
    ("heron, grey|grey\nheron", "grey notes heron", "[grey] [heron]"),
    ("heron|heron, grey", "notes grey heron", "[heron], [grey]"),
    ("bora|bora bora", "bora notes bora", "[bora] [bora]"),
    ("grey heron|heron notes grey", "notes grey heron", "[heron] [notes] [grey]"),
    ("grey|heron", "notes grey heron", "[heron]"),
    ("heron|grey{" ".repeat(62)}heron", "notes grey heron", "[heron]"),
    ("heron|grey{" ".repeat(61)}heron of notes", "notes grey heron", "[grey] [heron] of [notes]"),
  )

  hit = hit_in_notes(body.replace("|", "-".repeat(100)), typed)
  expect hit.excerpt.marked().replace("-", "").replace("…", "") == shown
}

test "typing a word that's only in the title doesn't move the excerpt off a passage" (seed: u64) {
  var rng = random.new(seed), body = "heron{filler(edit rng)}grey"
  words: List<Text> = ["grey", "heron", "heron, grey", "Grey\n heron"]
  for _ in 0..rng.below(4) { body.add(filler(edit rng) + words[rng.below(words.size)]) }
  hit = hit_in_notes(body, each("notes grey heron", "grey notes heron"))
  expect hit.excerpt == hit_in_notes(body, "grey heron").excerpt and hit.closeness == :scattered
}
