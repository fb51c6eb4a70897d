// Why every match is a candidate, and why an exact needle's candidates are all matches.
part of needle

pub spec fn Needle.is_candidate(self, bytes: [u8], at: Int) -> Bool {
  0 <= at and every offset in 0..head_size {
    @fixed[offset] == 0
      or at + offset < bytes.size and (bytes[at + offset] ^ @head[offset]) & @fixed[offset] == 0
  }
}

spec fn differs_only_in(spelling: [u8], word: [u8], start: Int, bits: u32) -> Bool {
  spelling.size == word.size
    and 0 <= start < word.size
    and every at in start..min(start + utf8_width(word[start]), word.size) {
      (spelling[at] ^ word[at]) & ~cases.byte_of(bits, at - start) == 0
    }
}

proof fn spelling_of_char(spelling: [u8], word: [u8], start: Int, character: Char, bits: u32) {
  require is_spelling_of(spelling, word), is_utf8(word), folding.starts_char(word, start)
  require utf8_whole(word, start) and Int(character) == utf8_point(word, start)
  require every other: Char { cases.is_allowed_for(other, character, bits) }
  claim differs_only_in(spelling, word, start, bits)

  folding.aligned_boundary(spelling, start)
  folding.aligned_char(spelling, start)
  folding.decodes(spelling, start)
}

pub proof fn matches_are_candidates(needle: Needle, text: [u8]) {
  require is_aligned(text), text.size <= Size.max_items()
  claim every at in 0..text.size + 1 {
    if appears_at(folded(text), needle.text, at) { needle.is_candidate(text, at) }
  } by {
    folding.aligned_match(text, needle.text, at)
  }

  claim folded(text).size == text.size by { folding.aligned_boundary(text, 0) }
}

proof fn candidate_is_match(needle: Needle, text: [u8], at: Int) {
  require is_aligned(text), needle.is_exact, needle.is_candidate(text, at)
  claim appears_at(folded(text), needle.text, at)

  word = needle.text.bytes
  folding.aligned_boundary(text, 0)
  prove every offset in 0..word.size {
    at + offset < text.size
      and (text[at + offset] == word[offset]
        or 'a' <= word[offset] <= 'z' and text[at + offset] == word[offset] - 32)
  } by {
    prove needle.fixed[offset] != 0
  }

  prove every offset in 0..word.size { folded(text)[at + offset] == word[offset] } by {
    folds_to_char(text, word, at, folding.char_start(word, offset))
  }
}

// A character of the text folds to the word's if it's the same, or is that English letter's
// capital.
proof fn folds_to_char(text: [u8], word: [u8], at: Int, start: Int) {
  require is_aligned(text), is_word(word), folding.starts_char(word, start)
  require 0 <= at and at + word.size <= text.size and every offset in 0..word.size {
    text[at + offset] == word[offset]
      or 'a' <= word[offset] <= 'z' and text[at + offset] == word[offset] - 32
  }

  claim folded(text).size == text.size and start + utf8_width(word[start]) <= word.size
  claim every offset in start..start + utf8_width(word[start]) {
    folded(text)[at + offset] == word[offset]
  }

  folding.word_char(word, start)
  folding.aligned_char(text, at + start)
  if word[start] < 0x80 { folding.folds_ascii(text[at + start]) }
}
