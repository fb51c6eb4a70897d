import random

test "a key is absent until it has a value, and again once that's 0" {
  key = each(u64(0), u64(7), u64.max_value())
  var counts = HashTable.new(0)
  expect counts.update(key, n => n) == 0 and counts.size == 0
  expect counts.update(key, n => n + 2) == 2
  expect counts.get(key) == 2 and counts.keys() == [key]
  expect counts.update(key, n => n - 2) == 0
  expect counts.get(key) == 0 and counts.size == 0
}

// With so few keys the table stays small, so probes often collide and wrap around its end.
test "it agrees with an array" (seed: u64) {
  var rng = random.new(seed), values = HashTable.new(seed), model = [u64(0); 24]
  for _ in 0..100 {
    key = rng.below(model.size)
    model[key] = if rng.chance(0.5) { 0 } else { rng.next() }
    _ = values.update(u64(key), _ => model[key])
    values.shrink()
    for other, value in model { expect values.get(u64(other)) == value }
    expect values.size == model.count(value => value != 0)
  }
}

test "it grows, and gives the memory back" {
  var values = HashTable.new(1)
  for key in 0..2000 { _ = values.update(u64(key), _ => u64(key + 1)) }
  for key in 0..2000 { expect values.get(u64(key)) == u64(key + 1) }
  for key in 2..2000 { _ = values.update(u64(key), _ => 0) }
  values.shrink()
  expect values.entries.size == 16
  expect values.keys().sorted() == [0, 1] and values.get(1) == 2
}
