// Compares a Finder with the plain version on large windows of prose in three scripts.
import random
import ../bench/prose { Language, Writer }
import ../tests/trial

fn main() {
  rounds = Env.args().first()?.to_int() else 6
  var rng = random.new(3)
  writer = Writer.new(edit rng)
  for round in 0..rounds {
    // Every other round has a few ohm signs, which folding makes smaller.
    var source = ""
    for language in [Language.english, :greek, :english, :chinese] {
      source.add(
        writer.write(edit rng, language, if language is :english { 200_000 } else { 30_000 })
      )
      if round % 2 == 1 { source.add(" 50 k\u{2126} ") }
    }

    // The idle windows put those that change on both sides of the end of a group of masks.
    max_size = if round % 3 == 0 { 300_000 } else { 20_000 }
    trial.run(source, max_size, 150, u64(round))
    trial.run(source, max_size, 50, u64(round), idle: if round < 3 { 63 } else { 126 })
  }
}
