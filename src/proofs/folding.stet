// What case folding does to a text's bytes.
import unicode { folded, is_scalar_value }
import unicode/forms

// The code point that this one folds to.
pub spec fn fold_point(point: Int) -> Int {
  opaque
  forms.apply_mapping(:fold, [point]).first() else point
}

// How many bytes a code point takes.
pub spec fn width_of(point: Int) -> Int {
  if point < 0x80 { 1 } else if point < 0x800 { 2 } else if point < 0x1_0000 { 3 } else { 4 }
}

pub spec fn starts_char(text: [u8], at: Int) -> Bool {
  0 <= at < text.size and text.is_boundary(at)
}

pub spec fn is_range(text: [u8], start: Int, end: Int) -> Bool {
  start <= end and text.is_boundary(start) and text.is_boundary(end)
}

// A character starts at `at`, and folding changes its size.
pub spec fn resizes_at(text: [u8], at: Int) -> Bool {
  0 <= at < text.size
    and utf8_whole(text, at)
    and width_of(fold_point(utf8_point(text, at))) != utf8_width(text[at])
}

// Folding leaves each character of the text where it is.
pub spec fn is_aligned(text: [u8]) -> Bool {
  is_utf8(text) and every at in 0..text.size { not resizes_at(text, at) }
}

pub spec fn is_folded(text: [u8]) -> Bool { is_utf8(text) and folded(text) == text }

// A word that can be looked for.
pub spec fn is_word(text: [u8]) -> Bool { text.size > 0 and is_utf8(text) and folded(text) == text }

proof fn mapping_is_by_point(points: [Int]) {
  require every point in points { is_scalar_value(point) }
  claim forms.apply_mapping(:fold, points) == points.map(point => fold_point(point))

  if points.size > 0 {
    mapping_is_by_point(points[1..])
    prove forms.apply_mapping(:fold, [points[0]]) == [fold_point(points[0])]
  }
}

pub proof fn folds_each_char(text: [u8]) {
  require is_utf8(text)
  claim is_utf8(folded(text))
  claim utf8_chars(folded(text)) == utf8_chars(text).map(point => fold_point(point))

  forms.mapping_matches_utf8(:fold, text)
  unicode.utf8_decodes_to_scalars(text)
  mapping_is_by_point(utf8_chars(text))
}

pub proof fn folds_once(text: [u8]) {
  require is_utf8(text)
  claim is_utf8(folded(text)) and folded(folded(text)) == folded(text)

  folds_each_char(text)
  folds_each_char(folded(text))
  forms.mapping_is_idempotent(:fold, text)
  unicode.utf8_decodes_to_scalars(text)
  mapping_is_by_point(utf8_chars(text))
  mapping_is_by_point(utf8_chars(folded(text)))
  utf8_back(folded(folded(text)), folded(text))
}

pub proof fn folds_point(point: Int) {
  require is_scalar_value(point)
  claim is_scalar_value(fold_point(point)) and fold_point(fold_point(point)) == fold_point(point)
  claim folded(utf8_of(point)) == utf8_of(fold_point(point))

  utf8_one(point)
  folds_each_char(utf8_of(point))
  prove utf8_chars(folded(utf8_of(point))) == [fold_point(point)]
  unicode.utf8_decodes_to_scalars(folded(utf8_of(point)))
  utf8_back(folded(utf8_of(point)), utf8_of(fold_point(point)))
  folds_once(utf8_of(point))
  folds_each_char(utf8_of(fold_point(point)))
}

pub proof fn folds_char(character: Char) {
  claim Int(unicode.fold_char(character)) == fold_point(Int(character))

  prove folded(utf8_of(Int(character))) == utf8_of(Int(unicode.fold_char(character)))

  folds_point(Int(character))
}

pub proof fn folds_ascii(byte: u8) {
  require byte < 0x80
  claim fold_point(byte) == if 'A' <= byte <= 'Z' { byte + 32 } else { byte }

  unfold forms.apply_mapping(:fold, [Int(byte)]) 2
}

pub proof fn folds_join(first: [u8], second: [u8]) {
  require is_utf8(first), is_utf8(second)
  claim is_utf8(first + second) and folded(first + second) == folded(first) + folded(second)
  claim is_utf8(folded(first)) and is_utf8(folded(second))

  folds_each_char(first)
  folds_each_char(second)
  folds_each_char(first + second)
  utf8_back(folded(first + second), folded(first) + folded(second))
}

pub proof fn folds_cut(text: [u8], at: Int) {
  require is_utf8(text), text.is_boundary(at)
  claim is_utf8(text[..at]) and is_utf8(text[at..])
  claim folded(text) == folded(text[..at]) + folded(text[at..])
  claim is_utf8(folded(text)) and folded(text).is_boundary(folded(text[..at]).size)

  folds_join(text[..at], text[at..])
}

// The bytes of the character at `at` are the encoding of its code point.
pub proof fn decodes(text: [u8], at: Int) {
  require is_utf8(text), starts_char(text, at)
  claim utf8_whole(text, at) and text.is_boundary(at + utf8_width(text[at]))
  claim is_scalar_value(utf8_point(text, at))
  claim width_of(utf8_point(text, at)) == utf8_width(text[at])
  claim text[at..at + utf8_width(text[at])] == utf8_of(utf8_point(text, at))
}

// Folding a text up to the end of a character folds that character last.
pub proof fn folds_next(text: [u8], at: Int) {
  require is_utf8(text), starts_char(text, at)
  claim utf8_whole(text, at) and text.is_boundary(at + utf8_width(text[at]))
  claim is_scalar_value(fold_point(utf8_point(text, at)))
  claim folded(text[..at + utf8_width(text[at])])
    == folded(text[..at]) + utf8_of(fold_point(utf8_point(text, at)))

  point = utf8_point(text, at)
  folds_point(point)
  folds_join(text[..at], utf8_of(point))
}

// Where the character that has the byte `at` starts.
pub spec fn char_start(text: [u8], at: Int) -> Int {
  require is_utf8(text), 0 <= at < text.size
  claim starts_char(text, result) and result <= at < result + utf8_width(text[result])

  if at == 0 or text.is_boundary(at) { return at }
  start = char_start(text, at - 1)
  decodes(text, start)
  start
}

// How much folding moves the character boundary `at`.
pub spec fn drift(text: [u8], at: Int) -> Int {
  if 0 <= at <= text.size { folded(text[..at]).size - at } else { 0 }
}

pub proof fn no_drift_at_start(text: [u8]) {
  claim drift(text, 0) == 0 and folded(text[..0]) == []

  folds_each_char(text[..0])
}

// Only a resized character moves what follows it.
pub proof fn drift_is_steady(text: [u8], start: Int, end: Int) {
  require is_utf8(text), is_range(text, start, end)
  require every at in start..end { not resizes_at(text, at) }
  decreases end - start
  claim drift(text, end) == drift(text, start)

  if start < end {
    folds_next(text, start)
    drift_is_steady(text, start + utf8_width(text[start]), end)
  }
}

pub proof fn aligned_cut(text: [u8], at: Int) {
  require is_aligned(text), text.is_boundary(at)
  claim folded(text).size == text.size and is_utf8(folded(text)) and folded(text).is_boundary(at)
  claim folded(text[..at]) == folded(text)[..at]

  no_drift_at_start(text)
  drift_is_steady(text, 0, at)
  drift_is_steady(text, 0, text.size)
  folds_cut(text, at)
}

pub proof fn aligned_part(text: [u8], start: Int, end: Int) {
  require is_aligned(text), is_range(text, start, end)
  claim folded(text).size == text.size and folded(text[start..end]) == folded(text)[start..end]
  claim is_aligned(text[start..end])

  aligned_cut(text, start)
  aligned_cut(text, end)
  folds_cut(text[..end], start)
}

pub proof fn aligned_join(first: [u8], second: [u8]) {
  require is_aligned(first), is_aligned(second)
  claim is_aligned(first + second)
}

// The character at `at` is folded where it stands.
pub proof fn aligned_char(text: [u8], at: Int) {
  require is_aligned(text), starts_char(text, at)
  claim folded(text).size == text.size and utf8_whole(text, at) and utf8_whole(folded(text), at)
  claim utf8_point(folded(text), at) == fold_point(utf8_point(text, at))
  claim utf8_width(folded(text)[at]) == utf8_width(text[at])

  folds_next(text, at)
  end = at + utf8_width(text[at])
  aligned_cut(text, end)
}

pub proof fn aligned_boundary(text: [u8], at: Int) {
  require is_aligned(text)
  claim folded(text).size == text.size and is_utf8(folded(text))
  claim folded(text).is_boundary(at) == text.is_boundary(at)

  aligned_cut(text, 0)
  if 0 <= at < text.size { aligned_char(text, char_start(text, at)) }
}

// A match in the folded text is the folding of whole characters of the text itself.
pub proof fn aligned_match(text: [u8], word: [u8], at: Int) {
  require is_aligned(text), is_word(word), appears_at(folded(text), word, at)
  claim is_range(text, at, at + word.size)
  claim is_aligned(text[at..at + word.size]) and folded(text[at..at + word.size]) == word

  aligned_boundary(text, at)
  aligned_boundary(text, at + word.size)
  utf8_match(folded(text), word, at)
  aligned_part(text, at, at + word.size)
}

// Each character of a folded text folds to itself.
pub proof fn word_char(word: [u8], at: Int) {
  require is_word(word), starts_char(word, at)
  claim utf8_whole(word, at) and fold_point(utf8_point(word, at)) == utf8_point(word, at)

  utf8_chars_cut(word, at)
  folds_each_char(word)
}

pub proof fn aligned_point(point: Int) {
  require is_scalar_value(point), width_of(fold_point(point)) == width_of(point)
  claim is_aligned(utf8_of(point))
}

pub proof fn drift_keeps_order(text: [u8], start: Int, end: Int) {
  require is_utf8(text), is_range(text, start, end)
  claim start == end or start + drift(text, start) < end + drift(text, end)
  claim folded(text[..end]) == folded(text[..start]) + folded(text[start..end])

  folds_cut(text[..end], start)
}

pub proof fn join_keeps_drift(first: [u8], second: [u8]) {
  require is_utf8(first), is_utf8(second)
  claim every at in 0..first.size + 1 {
    drift(first + second, at) == drift(first, at)
      and (first + second).is_boundary(at) == first.is_boundary(at)
  }

  claim every at in 0..second.size + 1 {
    if second.is_boundary(at) {
      drift(first + second, first.size + at) == folded(first).size - first.size + drift(second, at)
    }
  } by {
    folds_join(first, second[..at])
  }

  claim every at in 0..first.size { resizes_at(first + second, at) == resizes_at(first, at) }

  claim every at in 0..second.size {
    resizes_at(first + second, first.size + at) == resizes_at(second, at)
  }
}

// Where the boundary `at` of a text is once that's folded.
pub spec fn folded_place(text: [u8], at: Int) -> Int { at + drift(text, at) }

// Where the boundary `at` of the folded text was in the text itself.
pub spec fn origin(text: [u8], at: Int) -> Int {
  opaque

  claim if is_utf8(text) and folded(text).is_boundary(at) {
    text.is_boundary(result) and folded_place(text, result) == at
  }

  if not is_utf8(text) or not folded(text).is_boundary(at) { return 0 }
  no_drift_at_start(text)
  origin_from(text, at, 0)
}

spec fn origin_from(text: [u8], at: Int, from: Int) -> Int {
  require is_utf8(text), folded(text).is_boundary(at)
  require text.is_boundary(from), folded_place(text, from) <= at
  decreases text.size - from
  claim text.is_boundary(result) and folded_place(text, result) == at

  prove text[..text.size] == text

  if folded_place(text, from) == at { return from }
  folds_next(text, from)
  next = from + utf8_width(text[from])
  folds_cut(text, next)
  folded_char = utf8_of(fold_point(utf8_point(text, from)))
  prove every inside in 1..folded_char.size {
    folded(text)[folded_place(text, from) + inside] == folded_char[inside]
  }

  origin_from(text, at, next)
}

pub proof fn places_keep_order(text: [u8], first: Int, second: Int) {
  require is_utf8(text), text.is_boundary(first), text.is_boundary(second)
  claim (first < second) == (folded_place(text, first) < folded_place(text, second))
  claim (first == second) == (folded_place(text, first) == folded_place(text, second))

  drift_keeps_order(text, min(first, second), max(first, second))
}

pub proof fn folds_part(text: [u8], start: Int, end: Int) {
  require is_utf8(text), is_range(text, start, end)
  claim is_utf8(folded(text))
    and is_range(folded(text), folded_place(text, start), folded_place(text, end))
  claim folded(text[start..end]) == folded(text)[folded_place(text, start)..folded_place(text, end)]

  drift_keeps_order(text, start, end)
  folds_cut(text, start)
  folds_cut(text, end)
}
