// Why whitespace can be looked for in text that isn't folded, and by a few of its bits.
part of whitespace

pub proof fn folding_keeps_spaces(text: [u8]) {
  require is_aligned(text)
  claim folded(text).size == text.size by { folding.aligned_boundary(text, 0) }
  claim every at in 0..text.size { is_same_at(text, folded(text), at) } by {
    folding.aligned_boundary(text, at)
    if folding.starts_char(text, at) {
      folding.aligned_char(text, at)
      cases.spaces_have_no_case(Char(u32(utf8_point(text, at))))
    }
  }
}

// Both texts have whitespace of one size at `at`, or neither has any.
pub spec fn is_same_at(text: [u8], other: [u8], at: Int) -> Bool {
  has_space_at(text, at) == has_space_at(other, at)
    and if has_space_at(text, at) { utf8_width(text[at]) == utf8_width(other[at]) }
}

pub proof fn runs_end_alike(padded: [u8], text: [u8], from: Int) {
  require 0 <= from <= text.size, every at in 0..text.size { is_same_at(padded, text, at) }
  decreases text.size - from
  claim run_end(text, from) == min(run_end(padded, from), text.size)

  if has_space_at(text, from) { runs_end_alike(padded, text, from + utf8_width(text[from])) }
}

// A run starts with a likely byte, and has another after that unless it's just the one.
pub proof fn run_is_likely(text: [u8], at: Int) {
  require has_space_at(text, at)
  claim is_likely(text, at) and (run_end(text, at) == at + 1 or is_likely(text, at + 1))

  // These are the only bytes that whitespace starts with.
  prove text[at] <= 0x20 or text[at] == 0xc2 or 0xe1 <= text[at] <= 0xe3
}

proof fn passes_ascii(text: [u8], from: Int, to: Int) {
  require 0 <= from <= to <= text.size, every at in from..to { text[at] is ' ' | '\t'..='\r' }
  decreases to - from
  claim run_end(text, from) == run_end(text, to)

  if from < to { passes_ascii(text, from + 1, to) }
}

pub proof fn run_stops(text: [u8], from: Int, stop: Int) {
  require from <= stop, text.is_boundary(stop), not has_space_at(text, stop)
  decreases stop - from
  claim run_end(text, from) <= stop

  if has_space_at(text, from) { run_stops(text, from + utf8_width(text[from]), stop) }
}

pub proof fn match_is_unspaced(text: [u8], word: [u8], start: Int) {
  require is_utf8(text), is_utf8(word), is_unspaced(word), appears_at(text, word, start)
  claim every at in start..start + word.size { not has_space_at(text, at) } by {
    if folding.starts_char(word, at - start) { folding.decodes(word, at - start) }
  }
}
