import ./samples { field_of }

test "a run of whitespace becomes one space, even if the part ends inside it" {
  part = Squeezed.new(field_of("xÉ\r\n\u{a0}B   c"), 1, 9)
  expect part.bytes == "é b ".bytes and part.places == [1, 2, 3, 7, 8, 11]
}
