import random
import ../test/support/prose { gibberish }

// A model of the rule: every block has the bits of all that it covers, and the chunks tile the
// text.
fn expect_covers(sieve: Sieve, text: Str) {
  var end = 0
  for chunk in sieve.chunks {
    expect chunk.start == end and chunk.bounds[0] == 0 and chunk.bounds.is_sorted()
    end = chunk.end()
    for block in 0..blocks_in_chunk {
      (from, to) = (chunk.bound(block), chunk.bound(block + 1))
      if from == to { continue }
      covered = text[from..].first_bytes(to - from + overlap)
      var is_covered = fragments.scripts_of(covered) & ~chunk.scripts == 0
      for fragment in fragments.of(covered) {
        blocks = sieve.grid.get(fragment.bucket, chunk.column)
          & sieve.grid.get(fragment.long_bucket else fragment.bucket, chunk.column)
        if blocks & (u64(1) << block) == 0 { is_covered = false }
      }

      expect is_covered
    }
  }

  expect Set.of(sieve.chunks.map(chunk => chunk.column)).size == sieve.chunks.size
  expect sieve.grid.width <= 2 * sieve.chunks.size
  expect end == text.size or sieve.chunks.is_empty() and text.size < min_text_size
}

const letters = "abcdefghijKLMNOP  é日"

// The chunks are cut small, so that edits cross them often.
test "each block covers its text after any edits" (seed: u64) {
  var rng = random.new(seed), text = gibberish(edit rng, letters, 1500)
  cuts = [0, 600, 650, 1100, text.size].map(at => text.first_bytes(at).size)
  var sieve = Sieve {}
  for n in 0..4 { sieve.insert_uncounted(n, text, cuts[n], cuts[n + 1]) }
  expect_covers(sieve, text)
  for _ in 0..8 {
    start = text.first_bytes(rng.between(0, text.size + 100)).size
    end = start + text[start..].first_bytes(rng.below(if rng.chance(0.2) { 2000 } else { 9 })).size
    added = gibberish(edit rng, letters, rng.below(if rng.chance(0.05) { 5000 } else { 4 }))
      + ["", "λ"][rng.below(2)]
    text.replace_range(start, end, added)
    sieve.update(text, start, end, start + added.size)
    expect_covers(sieve, text)
  }
}

fn sieve_of(text: Str) -> Sieve {
  var sieve = Sieve.new(text)
  sieve.build(text)
  sieve
}

// The last text has one fragment more often than 16 bits can count.
test "a new sieve counts just the fragments that a simple loop finds" {
  var rng = random.new(1), counts = Counts.new(0)
  text = each(
    "ab",
    gibberish(edit rng, letters, 1800),
    gibberish(edit rng, letters, 70_000),
    "🦉Λ".repeat(25_000),
    "a".repeat(150_000),
  )
  var sieve = Sieve.new(text)
  sieve.build_and_count(text, edit counts)
  expect_covers(sieve, text)
  for fragment in fragments.of(text) { _ = counts.decrement(fragment.bucket) }
  var group = List.filled(bucket_count, u64(0))
  counts.mark(edit group, 1, true)
  expect group.all(mask => mask == 0)
}

// Returns how many bytes of a text of this size the sieve leaves to be read.
pub fn offered(sieve: Sieve, size: Size, clues: Clues) -> Int {
  var total = 0
  for (start, end) in sieve.ranges(clues, 0, size) { total += end - start }
  total
}

fn clues_of(wanted: Str) -> Clues {
  var needed = Marks.new()
  needed.add(wanted)
  Clues { needed }
}

test "little of a long text is offered, and none for another script" {
  text = "{"reeds ".repeat(20_000)}heron{" reeds".repeat(20_000)}"
  sieve = sieve_of(text)
  expect_covers(sieve, text)
  expect 0 < offered(sieve, text.size, clues_of("HERON")) < 2500
  expect offered(sieve, text.size, clues_of("λ")) == 0
    and offered(sieve, text.size, clues_of("z")) == text.size
}

test "a phrase whose fragments are everywhere is ruled out by its long ones" {
  text = "the reed more ".repeat(2000)
  expect offered(sieve_of(text), text.size, clues_of("the more")) == 0
}

test "a terminal that scrolls keeps few chunks, and loses the bits of old lines" {
  var text = "old line\n".repeat(9000), sieve = sieve_of(text)
  for _ in 0..100 {
    text.add("new text\n".repeat(100))
    sieve.update(text, 81_000, 81_000, 81_900)
    text.replace_range(0, 900, "")
    sieve.update(text, 0, 900, 0)
    expect sieve.chunks.size <= 4
  }

  expect_covers(sieve, text)
  expect offered(sieve, text.size, clues_of("old line")) == 0
}
