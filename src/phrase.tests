import ./samples { field_of }

// Returns how many bytes of the text the sieve leaves to be read.
fn offered(text: Str, words: [Text]) -> Int {
  (field, clues) = (field_of(text), clues_of(words))
  var total = 0
  for (start, end) in field.sieve.ranges(clues, 0, text.size) { total += end - start }
  total
}

test "little is read of a text whose every block has the words, however it's spaced" {
  gap = each(" ", "\n", "\u{a0}", "\r\n", " ".repeat(20))
  wrapped = "the reed more{gap}".repeat(1000)
  expect offered(wrapped, ["the", "more"]) == 0
  expect 0 < offered("{wrapped}the{gap}more {wrapped}", ["the", "more"]) < 2500
}
