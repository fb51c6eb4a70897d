// Draws texts and queries that repeat a word, a line or one character.
import random

pub data Drawn { body: Text, typed: Text }

// Some of these have a case, and many share bytes with whitespace that isn't ASCII.
const pieces: List<Text> = [
  "0",
  "0",
  "ab",
  "WARN",
  "=",
  "─",
  "═",
  "·",
  "…",
  "ー",
  "é",
  "Θ",
  "क",
  "🦉",
  "\u{2126}",
]

const gaps: List<Text> = [" ", " ", " ", "\n", "\r\n", " \n", "  ", "\u{a0}", "\u{3000}", "      "]

// Returns the words of a line, any of which may be a rule.
pub fn line(edit rng: random.Rng, max_rule_size: Int) -> List<Text> {
  List.filled_by(rng.between(1, 3), _ => {
    piece = pieces[rng.below(pieces.size)]
    piece.repeat(if rng.chance(0.3) { rng.between(1, max_rule_size) } else { 1 })
  })
}

// Repeats the words for at least `size` bytes. None, a few or all of the gaps are drawn at random,
// and the rest are alike.
pub fn spaced(edit rng: random.Rng, words: [Text], size: Int) -> Text {
  (usual, odds) = (gaps[rng.below(gaps.size)], [0.0, 0.02, 0.2, 1.0][rng.below(4)])
  var text = ""
  while text.size < size {
    for word in words {
      text.add(word)
      text.add(if rng.chance(odds) { gaps[rng.below(gaps.size)] } else { usual })
    }
  }

  text
}

// The body has the query's words nearby, but never in their order, which shows only after half of
// them. It may have stretches of other text, which a sieve can rule out.
pub fn near_miss(edit rng: random.Rng, body_size: Int, typed_size: Int) -> Drawn {
  words = line(edit rng, typed_size / 10)
  longer = words.map(word => if word.size > 8 { word + word } else { word })
  is_broken = rng.chance(0.3)
  var body = "x y {words.join(" ")} "
  while body.size < body_size {
    body.add(spaced(edit rng, longer, if is_broken { 500 } else { body_size }))
    body.add("other text\n".repeat(300))
  }

  half = spaced(edit rng, words, typed_size / 2)
  Drawn { body, typed: "{half}x {if rng.chance(0.5) { half } else { "" }}" }
}
