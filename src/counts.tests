test "a count can pass what 16 bits hold, before or after the table becomes dense" {
  others_before = each(0, 600)
  var counts = Counts.new(0)
  for other in 0..others_before { expect counts.increment(Bucket(100 + other)) }
  expect counts.increment(7)
  for _ in 0..66_000 { expect not counts.increment(7) }
  for other in others_before..600 { expect counts.increment(Bucket(100 + other)) }
  expect counts.dense.size == bucket_count and counts.sparse.size == 1

  for _ in 0..66_000 { expect not counts.decrement(7) }
  expect counts.decrement(7)
  for other in 0..600 { expect counts.decrement(Bucket(100 + other)) }
  expect counts.dense.all(count => count == 0) and counts.sparse.size == 0
}
