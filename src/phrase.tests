import ./samples { field_of }

test "little is read of a text whose every block has the words, however it's spaced" {
  gap = each(" ", "\n", "\u{a0}", "\r\n", " ".repeat(20))
  wrapped = "the reed more{gap}".repeat(1000)
  clues = clues_of(["the", "more"])
  expect sieve.offered(field_of(wrapped).sieve, wrapped.size, clues) == 0

  text = "{wrapped}the{gap}more {wrapped}"
  expect 0 < sieve.offered(field_of(text).sieve, text.size, clues) < 2500
}
