import random

const letters: List<Char> = "abcXYZ@[`\{ \u{7f}\u{80}ÉΣ\u{212a}日𐐀".char_list()

test "a Reader gives the buckets that for_each does, however the text is cut" (seed: u64) {
  var rng = random.new(seed), expected = List<Bucket>(), found = List<Bucket>()
  variety = rng.between(1, letters.size)
  text = Text.from_chars(List.filled_by(400, _ => letters[rng.below(variety)]))
  for_each(text, bucket => expected.push(bucket))

  var reader = Reader.new(), rest = text[..], scripts: u64 = 0
  while not rest.is_empty() {
    size = rest.first_bytes(rng.below(if rng.chance(0.5) { 5 } else { 200 })).size
    found.extend(reader.read(rest, size, edit scripts))
    rest = rest[size..]
  }

  expect found == expected and scripts == scripts_of(text)
}
