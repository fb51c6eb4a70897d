test "the matches are those that comparing at every place finds" (bits: List<Bool>, size: u8) {
  text = bits.map(bit => u8(Int(bit)))
  pattern = text.last_items(size % 8)
  expect at_each_place(text, pattern)
    == List.filled_by(text.size, at => text[at..].starts_with(pattern))
}
