// Compares a Finder with the slow search on large windows, of prose in three scripts and of odd
// characters. A forgiving Finder gets that prose as a PDF would give it.
import random
import ./support/prose { Language, Writer }
import ./support/trial

// These take from 1 to 4 bytes, and many change size when they're folded or have over two cases.
const odd_letters = "kKsS\u{212a}ſȺⱥßẞω\u{2126}θϑΘ𐐀𐐨🦉\u{0}\u{3000} \n"

fn main() {
  rounds = Env.args().first()?.to_int() else 6
  var rng = random.new(3)
  writer = Writer.new(edit rng)
  for round in 0..rounds {
    // Every other round has a few ohm signs, which folding makes smaller.
    var material = ""
    for language in [Language.english, :greek, :english, :chinese] {
      material.add(
        writer.write(edit rng, language, if language is :english { 200_000 } else { 30_000 })
      )
      if round % 2 == 1 { material.add(" 50 k\u{2126} ") }
    }

    // The idle windows put those that change on both sides of the end of a group of masks.
    max_size = if round % 3 == 0 { 300_000 } else { 20_000 }
    trial.run(material, max_size, 150, u64(round))
    trial.run(material, max_size, 50, u64(round), idle: if round < 3 { 63 } else { 126 })

    pages = prose.typeset(edit rng, material)
    trial.run(pages, max_size, 50, u64(round), idle: 63 * (round % 2), is_forgiving: true)

    odd = prose.gibberish(edit rng, odd_letters, 100_000)
    trial.run(odd, max_size / 2, 50, u64(round))
  }
}
