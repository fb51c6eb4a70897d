import random
import ./content { Content, Kind }
import ./counts { Counts }
import ./field { Field }
import ./text_key { TextKey }

pub fn body_key(serial: Int) -> TextKey { TextKey { serial, part: :body } }

pub fn field_of(text: Str) -> Field { Field.new(text, body_key(0)) }

pub fn content_of(kind: Kind, text: Str) -> Content {
  var counts = Counts.new(0)
  Content.new(kind, text, body_key(0), edit counts)
}

// Runs of these put hyphens beside each other, beside whitespace of about 60 bytes, and beside
// characters that vanish, grow or shrink in a plain form.
const awkward_pieces: List<Text> = [
  "-",
  "-",
  "-\n",
  "\u{ad}",
  "\u{2013}",
  "\n",
  " ",
  " ",
  "\u{a0}",
  "\u{3000}",
  "\u{200b}",
  "\u{301}",
  "A",
  "é",
  "ﬃ",
  "한",
]

pub fn awkward_text(edit rng: random.Rng, runs: Int) -> Text {
  var text = ""
  for _ in 0..runs {
    piece = awkward_pieces[rng.below(awkward_pieces.size)]
    text.add(piece.repeat(match rng.below(12) {
      0 => rng.below(600) / piece.size
      1..=3 => rng.between(56, 62) / piece.size
      else => 1
    }))
  }

  text
}
