test "resizing keeps the chosen columns, and a vacant one is filled afresh" {
  var grid = Grid.new().resized(3, [])
  for bits in [u64(1), 2, 4] { _ = grid.add_column([bits; bucket_count]) }
  grid.set_bit(7, 2, 3)
  grid = grid.resized(each(2, 5), [2, 0])
  expect [grid.get(6, 0), grid.get(7, 0), grid.get(7, 1)] == [4, 12, 1]

  grid.remove_column(0)
  expect grid.add_column([16; bucket_count]) == 0
  expect [grid.get(7, 0), grid.get(7, 1)] == [16, 1]
}
