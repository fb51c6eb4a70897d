import random

const letters: List<Char> =
  "abcXYZ@[`\{ \u{8}\t\u{b}\r\u{e}\u{7f}\u{80}\u{a0}\u{3000}ÉΣ\u{212a}日𐐀".char_list()

test "a Reader gives the buckets that a simple loop does, however the text is cut" (seed: u64) {
  var rng = random.new(seed), expected = List<Bucket>(), found = List<Bucket>()
  variety = rng.between(1, letters.size)
  text = Text.from_chars(List.filled_by(400, _ => letters[rng.below(variety)]))
  for fragment in of(text) {
    expected.push(fragment.bucket)
    if fragment.long_bucket is some(bucket) { expected.push(bucket) }
  }

  var reader = Reader.new(), rest = text[..], scripts: u64 = 0
  while not rest.is_empty() {
    size = rest.first_bytes(rng.below(if rng.chance(0.5) { 5 } else { 200 })).size
    for at in 0..reader.read(rest, size, edit scripts) {
      found.push(reader.buckets[at])
      if found.size > 1 { found.push(reader.long_buckets[at]) }
    }

    rest = rest[size..]
  }

  expect found == expected and scripts == scripts_of(text)
}
