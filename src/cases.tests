test "the tables cover every character of Unicode" {
  set_time_limit(120s)
  for number in 0..0x11_0000 {
    character = Char.of(u32(number)) else continue
    folded = unicode.fold_char(character)
    if folded == character { continue }

    expect number < cased_limit and unicode.fold_char(folded) == folded
    if is_resized(character) {
      expect find_resized("é{character}", 0) == 2
      expect find_resized("’{character}{" ".repeat(64)}", 0) == 3
    } else {
      expect (packed_utf8(character) ^ packed_utf8(folded)) & ~varying_bits(folded) == 0
    }
  }
}

expect find_resized("“Ősz” \u{212a}", 0) == 11
