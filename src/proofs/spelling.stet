// Why a text can be respelled in pieces, and why its case makes no difference.
part of spelling

pub proof fn respells_cut(text: [u8], at: Int) {
  require is_utf8(text), text.is_boundary(at)
  claim is_utf8(text[..at]) and is_utf8(text[at..])
  claim respelled(text) == respelled(text[..at]) + respelled(text[at..])

  utf8_chars_cut(text, at)
}

pub proof fn respells_ends(text: [u8]) {
  claim spelled_place(text, 0) == 0 and spelled_place(text, text.size) == respelled(text).size
}

pub proof fn respells_part(text: [u8], start: Int, end: Int) {
  require is_utf8(text), is_range(text, start, end)
  claim 0 <= spelled_place(text, start) <= spelled_place(text, end) <= respelled(text).size
  claim respelled(text[start..end])
    == respelled(text)[spelled_place(text, start)..spelled_place(text, end)]

  respells_cut(text, end)
  respells_cut(text[..end], start)
}

spec fn is_in_table(point: Int) -> Bool {
  require 0 <= point < short_limit

  (start, end) = (table_bounds[point], table_bounds[point + 1])
  start <= end <= table_text.size and table_text.bytes[start..end] == respelled_point(point)
}

// The prover tries each character in turn. Longer ranges can be proved here, but not in the release
// of a program that adds this package.
proof fn table_is_right() {
  claim every point in 0..short_limit { is_in_table(point) }
  claim every point in 0..0x80 { respelled_point(point) == [u8(point).lower_ascii()] }

  prove every point in 0..0x80 { is_in_table(point) }
  prove every point in 0x80..0x100 { is_in_table(point) }
  prove every point in 0x100..0x180 { is_in_table(point) }
  prove every point in 0x180..0x200 { is_in_table(point) }
  prove every point in 0x200..0x280 { is_in_table(point) }
  prove every point in 0x280..0x300 { is_in_table(point) }
  prove every point in 0x300..0x380 { is_in_table(point) }
  prove every point in 0x380..0x400 { is_in_table(point) }
  prove every point in 0x400..0x480 { is_in_table(point) }
  prove every point in 0x480..0x500 { is_in_table(point) }
  prove every point in 0x500..0x580 { is_in_table(point) }
  prove every point in 0x580..0x600 { is_in_table(point) }
  prove every point in 0x600..0x680 { is_in_table(point) }
  prove every point in 0x680..0x700 { is_in_table(point) }
  prove every point in 0x700..0x780 { is_in_table(point) }
  prove every point in 0x780..short_limit { is_in_table(point) }
}

proof fn respells_char(character: Char) {
  spec point = Int(character)

  claim respelled(utf8_of(point)) == respelled_point(point)
  claim if point < short_limit { is_in_table(point) }
  claim if point < 0x80 { respelled_point(point) == [u8(point).lower_ascii()] }

  utf8_one(point)
  table_is_right()
}

proof fn respells_byte(byte: u8) {
  require byte < 0x80
  claim respelled([byte]) == [byte.lower_ascii()]

  respells_char(Char(byte))
}

proof fn respells_ascii(text: [u8]) {
  require every byte in text { byte < 0x80 }
  claim respelled(text) == text.map(byte => byte.lower_ascii())

  // With fewer steps the search is long, and fails in the release of another program.
  if text.size > 0 {
    utf8_ascii(text)
    respells_cut(text, 1)
    prove text[..1] == [text[0]]
    respells_byte(text[0])
    respells_ascii(text[1..])
  }
}

spec fn ignores_case_of(point: Int) -> Bool {
  other = fold_point(point)
  if other == point or not is_scalar_value(point) { return true }
  respelled_point(other) == respelled_point(point)
}

spec fn is_caseless(point: Int) -> Bool { fold_point(point) == point or not is_scalar_value(point) }

// Step 1 comes before folding, so this is a fact about Unicode's tables. The prover tries each
// character in turn, as it does for those in cases.stet.
proof fn ignores_case_in_cased_planes() {
  claim every point in 0..0x2_0000 { ignores_case_of(point) }

  prove every point in 0..0x800 { ignores_case_of(point) }
  prove every point in 0x800..0x1000 { ignores_case_of(point) }
  prove every point in 0x1000..0x1800 { ignores_case_of(point) }
  prove every point in 0x1800..0x2000 { ignores_case_of(point) }
  prove every point in 0x2000..0x2800 { ignores_case_of(point) }
  prove every point in 0x2800..0x3000 { ignores_case_of(point) }
  prove every point in 0x3000..0xa000 { is_caseless(point) }
  prove every point in 0xa000..0xa800 { ignores_case_of(point) }
  prove every point in 0xa800..0xb000 { ignores_case_of(point) }
  prove every point in 0xb000..0xf800 { is_caseless(point) }
  prove every point in 0xf800..0x1_0000 { ignores_case_of(point) }
  prove every point in 0x1_0000..0x1_0800 { ignores_case_of(point) }
  prove every point in 0x1_0800..0x1_1000 { ignores_case_of(point) }
  prove every point in 0x1_1000..0x1_1800 { ignores_case_of(point) }
  prove every point in 0x1_1800..0x1_2000 { ignores_case_of(point) }
  prove every point in 0x1_2000..0x1_6800 { is_caseless(point) }
  prove every point in 0x1_6800..0x1_7000 { ignores_case_of(point) }
  prove every point in 0x1_7000..0x1_e800 { is_caseless(point) }
  prove every point in 0x1_e800..0x1_f000 { ignores_case_of(point) }
  prove every point in 0x1_f000..0x2_0000 { ignores_case_of(point) }
}

proof fn ignores_case_of_points(points: [Int]) {
  require every point in points { is_scalar_value(point) }
  claim points.map(point => fold_point(point)).flat_map(point => respelled_point(point))
    == points.flat_map(point => respelled_point(point))

  if points.size > 0 {
    ignores_case_of_points(points[1..])
    ignores_case_of_char(Char(u32(points[0])))
  }
}

proof fn ignores_case_of_char(character: Char) {
  claim respelled_point(fold_point(Int(character))) == respelled_point(Int(character))

  ignores_case_in_cased_planes()
  folding.folds_char(character)
}

pub proof fn ignores_case(text: [u8]) {
  require is_utf8(text)
  claim is_utf8(folded(text)) and respelled(folded(text)) == respelled(text)

  folding.folds_each_char(text)
  unicode.utf8_decodes_to_scalars(text)
  ignores_case_of_points(utf8_chars(text))
}

pub spec fn are_unspaced(points: [Int]) -> Bool {
  every point in points { not is_space(point) }
}

proof fn simplified_is_unspaced(point: Int) {
  require not is_space(point)
  claim are_unspaced(utf8_chars(simplified(fold_point(point))))

  prove not is_space(fold_point(point)) by {
    if is_scalar_value(point) {
      cases.spaces_have_no_case(Char(u32(point)))
    } else {
      unfold forms.apply_mapping(:fold, [point]) 2
    }
  }
}

proof fn simplified_are_unspaced(points: [Int]) {
  require are_unspaced(points)
  claim are_unspaced(utf8_chars(points.flat_map(part => simplified(fold_point(part)))))

  if points.size > 0 {
    simplified_are_unspaced(points[1..])
    simplified_is_unspaced(points[0])
    rest = points[1..].flat_map(part => simplified(fold_point(part)))
    utf8_chars_join(simplified(fold_point(points[0])), rest)
  }
}

proof fn spellings_are_unspaced(points: [Int]) {
  require are_unspaced(points)
  claim are_unspaced(utf8_chars(points.flat_map(point => respelled_point(point))))

  if points.size > 0 {
    spellings_are_unspaced(points[1..])
    simplified_are_unspaced(decomposed(points[0]))
    simplified_are_folded(decomposed(points[0]))
    utf8_chars_join(
      respelled_point(points[0]),
      points[1..].flat_map(point => respelled_point(point)),
    )
  }
}

pub proof fn adds_no_space(text: [u8]) {
  require are_unspaced(utf8_chars(text))
  claim every at in 0..respelled(text).size { not has_space_at(respelled(text), at) } by {
    spellings_are_unspaced(utf8_chars(text))
    if has_space_at(respelled(text), at) { utf8_chars_cut(respelled(text), at) }
  }
}

proof fn lowercase_is_folded(text: [u8]) {
  require every byte in text { byte < 0x80 and byte is not 'A'..='Z' }
  claim folding.is_folded(text)

  if text.size > 0 {
    lowercase_is_folded(text[1..])
    folding.folds_join(utf8_of(text[0]), text[1..])
  }
}

proof fn simplified_are_folded(points: [Int]) {
  claim folding.is_folded(points.flat_map(part => simplified(fold_point(part))))

  if points.size > 0 {
    simplified_are_folded(points[1..])
    simplified_is_folded(points[0])
    folding.folds_join(
      simplified(fold_point(points[0])),
      points[1..].flat_map(part => simplified(fold_point(part))),
    )
  }
}

proof fn simplified_is_folded(point: Int) {
  spec other = fold_point(point)

  claim folding.is_folded(simplified(other))

  if is_scalar_value(other) and simplified(other) == utf8_of(other) {
    prove fold_point(other) == other by {
      if is_scalar_value(point) {
        folding.folds_point(point)
      } else {
        unfold forms.apply_mapping(:fold, [point]) 2
      }
    }

    folding.folds_point(other)
  } else {
    lowercase_is_folded(simplified(other))
  }
}

proof fn spellings_are_folded(points: [Int]) {
  claim folding.is_folded(points.flat_map(point => respelled_point(point)))

  lowercase_is_folded([])
  if points.size > 0 {
    simplified_are_folded(decomposed(points[0]))
    spellings_are_folded(points[1..])
    folding.folds_join(
      respelled_point(points[0]),
      points[1..].flat_map(point => respelled_point(point)),
    )
  }
}

pub proof fn is_folded(text: [u8]) {
  claim folding.is_folded(respelled(text))

  spellings_are_folded(utf8_chars(text))
}

pub proof fn accents_end_together(text: [u8], from: Int, inside: Int) {
  require from <= inside <= after_accents(text, from), text.is_boundary(inside)
  decreases inside - from
  claim after_accents(text, inside) == after_accents(text, from)

  if from < inside {
    accents_end_together(text, from + utf8_width(text[from]), inside)
  }
}

pub proof fn accents_end_whole(text: [u8], from: Int) {
  require is_utf8(text), text.is_boundary(from)
  decreases text.size - from
  claim text.is_boundary(after_accents(text, from))

  if has_accent_at(text, from) { accents_end_whole(text, from + utf8_width(text[from])) }
}
