import sim

expect around([0, 10, 10, 20, 30, 30, 40], 15, 25, 5) == (2, 4)
expect around([0, 10, 20], 5, 15, 6) == (0, 2)
expect around([0], 0, 0, 1) == (0, 0)

test "bounds that are removed one by one give back their room" {
  var bounds = List.filled_by(200, number => 10 * number)
  while bounds.size > 4 { replace_sections(edit bounds, 0, 1, [0]) }
  expect bounds == [0, 10, 20, 30]
  expect sim.bytes_allocated(() => bounds.reserve(10)) > 0
}
