// Why the tables of cases are right for every character.
part of cases

// Whether the tables are right for this code point, and folding it neither makes nor changes
// whitespace.
spec fn is_covered(point: Int) -> Bool {
  folded = fold_point(point)
  if folded == point or not unicode.is_scalar_value(point) { return true }
  if not unicode.is_scalar_value(folded) or is_space(point) or is_space(folded) { return false }
  if width_of(folded) != width_of(point) { return may_start_resized(utf8_of(point)[0]) }
  differ_only_in(point, folded, variation_of(Char(u32(folded))))
}

// The prover tries each character in turn. Where some have a case, it takes only 0x800 at once.
proof fn tables_cover_cased_planes() {
  claim every point in 0x80..cased_limit { is_covered(point) }

  prove every point in 0x80..0x800 { is_covered(point) }
  prove every point in 0x800..0x1000 { is_covered(point) }
  prove every point in 0x1000..0x1800 { is_covered(point) }
  prove every point in 0x1800..0x2000 { is_covered(point) }
  prove every point in 0x2000..0x2800 { is_covered(point) }
  prove every point in 0x2800..0x3000 { is_covered(point) }
  prove every point in 0x3000..0xa000 { is_covered(point) }
  prove every point in 0xa000..0xa800 { is_covered(point) }
  prove every point in 0xa800..0xb000 { is_covered(point) }
  prove every point in 0xb000..0xf800 { is_covered(point) }
  prove every point in 0xf800..0x1_0000 { is_covered(point) }
  prove every point in 0x1_0000..0x1_0800 { is_covered(point) }
  prove every point in 0x1_0800..0x1_1000 { is_covered(point) }
  prove every point in 0x1_1000..0x1_1800 { is_covered(point) }
  prove every point in 0x1_1800..0x1_2000 { is_covered(point) }
  prove every point in 0x1_2000..0x1_6800 { is_covered(point) }
  prove every point in 0x1_6800..0x1_7000 { is_covered(point) }
  prove every point in 0x1_7000..0x1_e800 { is_covered(point) }
  prove every point in 0x1_e800..0x1_f000 { is_covered(point) }
  prove every point in 0x1_f000..cased_limit { is_covered(point) }
}

proof fn tables_cover(character: Char) {
  claim Int(character) < 0x80 or is_covered(Int(character))

  tables_cover_cased_planes()
  folding.folds_char(character)
}

proof fn first_byte_of_resized(character: Char) {
  claim if width_of(fold_point(Int(character))) != width_of(Int(character)) {
    may_start_resized(utf8_of(Int(character))[0])
  }

  tables_cover(character)
}

pub proof fn spaces_have_no_case(character: Char) {
  claim is_space(fold_point(Int(character))) == is_space(Int(character))

  tables_cover(character)
}
