import random

// Ignoring the bits that differ between π, Π and ϖ lets Π's neighbors through too.
const alphabets: List<Text> = ["aA", "ab@`AB ", "πΠϖΐΰβ", "éÉe日𐐀𐐨"]

test "a needle finds what a search of the folded text does" (seed: u64) {
  var rng = random.new(seed)
  letters = alphabets[rng.below(alphabets.size)].char_list()
  text = Text.from_chars(List.filled_by(150, _ => letters[rng.below(letters.size)]))
  padded = text + "a".repeat(padding)
  folded = unicode.fold_simple(text)
  for _ in 0..10 {
    start = folded.first_chars(rng.below(149)).size
    wanted = folded[start..].first_chars(rng.between(1, if rng.chance(0.3) { 80 } else { 6 }))
    end = rng.between(text.size / 2, text.size)
    from = rng.below(end)
    expected = folded.bytes[from..end].find_bytes(wanted).map(offset => from + offset)
    expect Needle.new(wanted).find(padded, from, end) == expected
  }
}

test "a long needle that nearly matches everywhere is still found" {
  wanted = "{"ab".repeat(50)}ba{"ab".repeat(50)}"
  text = "{"AB".repeat(each(0..110))}{wanted}{" ".repeat(padding)}"
  end = text.size - padding
  expect Needle.new(wanted).find(text, 0, end) == end - wanted.size
  expect Needle.new(wanted).find(text, 0, end - 1) is none
}
