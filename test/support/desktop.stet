// Makes up the text of a busy desktop, for the benchmark and the full-size test.
import random

// Common letters are repeated, to give them about their share of English.
const letters = "eeeeeeeeeeeetttttttttaaaaaaaaoooooooiiiiiiinnnnnnnssssssrrrrrrhhhhhddddllllcccuuummwwffggyyppbvkjxqz"
const vocabulary_size = 20_000

// The windows share a vocabulary, which is hard on the index, since it can rule few of them out.
pub fn bodies(edit rng: random.Rng, window_count: Size, body_size: Size) -> List<Text> {
  vocabulary = List.filled_by(vocabulary_size, _ => made_up_word(edit rng))
  List.filled_by(window_count, _ => prose(edit rng, vocabulary, body_size))
}

fn made_up_word(edit rng: random.Rng) -> Text {
  var word = ""
  for _ in 0..rng.between(1, 9) { word.push_char(Char(letters[rng.below(letters.size)])) }
  word
}

// As in real prose, the nth word of the vocabulary is about 1/n as common as the first.
fn prose(edit rng: random.Rng, vocabulary: [Text], size: Size) -> Text {
  var text = ""
  while text.size < size {
    rank = F64(vocabulary.size).pow(rng.float()).to_int() else panic("a rank is finite")
    text.add("{vocabulary[rank - 1]} ")
  }

  text
}

// Returns a few consecutive words from one of the bodies.
pub fn remembered_phrase(edit rng: random.Rng, bodies: [Text]) -> Text {
  body = bodies[rng.below(bodies.size)]
  body[rng.below(body.size)..].first_bytes(30)
}
