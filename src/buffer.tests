import random
import sim
import ./samples { body_key, field_of }

fn any_boundary(edit rng: random.Rng, text: Str, near: Int) -> Int {
  text.first_bytes(max(near + rng.between(-6, 6), 0)).size
}

test "two buffers that share a head agree with simple texts" (seed: u64) {
  var rng = random.new(seed), head = Head.new()
  var texts: List<Text> = ["aé日🦉".repeat(900), "🦉b日".repeat(900)]
  var buffers = List.filled_by(2, serial => Buffer.new(texts[serial], body_key(serial)))
  var cursor = 0
  var chosen = 0
  for _ in 0..60 {
    if rng.chance(0.2) {
      (chosen, cursor) = (rng.below(2), [0, 40, 1500, 7000][rng.below(4)])
    }

    start = any_boundary(edit rng, texts[chosen], cursor)
    end = max(start, any_boundary(edit rng, texts[chosen], start))
    replacement = "x日é🦉".first_chars(rng.below(5)).repeat(if rng.chance(0.1) { 30 } else { 1 })
    buffers[chosen].replace_range(start, end, replacement, edit head)
    texts[chosen].replace_range(start, end, replacement)
    expect buffers[chosen].text() == texts[chosen]
  }
}

test "a terminal that scrolls keeps neither its old lines nor their room" {
  var buffer = Buffer.new("old line\n".repeat(1000), body_key(0)), head = Head.new()
  for _ in 0..1000 {
    buffer.replace_range(9000, 9000, "new line\n", edit head)
    buffer.replace_range(0, 9, "", edit head)
    expect buffer.stored.size < 14_000
  }

  expect buffer.stored.trim_start() == "new line\n".repeat(1000) + blanks
}

test "the head keeps no room for a text that it has left, or that has shrunk" {
  var long = field_of("old line\n".repeat(10_000)), head = Head.new()
  long.replace_range(30_000, 30_000, "x", edit head)
  expect head.text.size > 30_000

  var short = Buffer.new("new line\n".repeat(1000), body_key(1))
  if each(true, false) {
    short.replace_range(0, 0, "x", edit head)
  } else {
    long.replace_range(100, long.text().size, "", edit head)
  }

  expect sim.bytes_allocated(() => head.text.reserve(15_000)) > 0
}
