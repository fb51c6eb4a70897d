// What a text's fragments are, and how an edit changes them.
part of fragments

pub spec fn code_of_point(point: Int) -> u16 { u16(fold_point(point).floor_mod(0x1_0000)) }

// What each character of a text adds to a hash.
pub spec fn codes_of(text: [u8]) -> [u16] {
  opaque
  utf8_chars(text).map(point => code_of_point(point))
}

pub spec fn buckets_of(codes: [u16]) -> [Bucket] {
  opaque

  claim result.size == max(codes.size - 2, 0)
  claim every at in 0..result.size {
    result[at] == bucket_of(hash_of(codes[at], codes[at + 1], codes[at + 2]))
  }

  range_list(0, codes.size - 2)
    .map(at => bucket_of(hash_of(codes[at], codes[at + 1], codes[at + 2])))
}

pub spec fn long_buckets_of(codes: [u16]) -> [Bucket] {
  opaque

  claim result.size == max(codes.size - 3, 0)
  claim every at in 0..result.size {
    result[at] == long_bucket_of(codes[at], hash_of(codes[at + 1], codes[at + 2], codes[at + 3]))
  }

  range_list(0, codes.size - 3).map(at => {
    long_bucket_of(codes[at], hash_of(codes[at + 1], codes[at + 2], codes[at + 3]))
  })
}

// How many of a text's fragments are in a bucket.
pub spec fn count_in(text: [u8], bucket: Bucket) -> Int {
  buckets_of(codes_of(text)).count_of(bucket)
}

// `part` is start..end of the text, and up to `chars - 1` characters on each side.
pub spec fn is_touched_part(part: [u8], text: [u8], start: Int, end: Int, chars: Int) -> Bool {
  if not (0 <= start <= end <= text.size and chars >= 1) { return false }
  codes = codes_of(text)
  from = max(codes_of(text[..start]).size - (chars - 1), 0)
  to = min(codes_of(text[..end]).size + (chars - 1), codes.size)
  from <= to and codes_of(part) == codes[from..to]
}

proof fn short_codes_are_folded() {
  claim short_codes.size == 0x800
  claim every point in 0..0x800 { short_codes[point] == code_of_point(point) }
}

pub proof fn codes_cut(text: [u8], at: Int) {
  require is_utf8(text), text.is_boundary(at)
  claim is_utf8(text[..at]) and is_utf8(text[at..])
  claim codes_of(text) == codes_of(text[..at]) + codes_of(text[at..])

  utf8_chars_cut(text, at)
  unfold codes_of(text)
  unfold codes_of(text[..at])
  unfold codes_of(text[at..])
}

pub proof fn codes_between(text: [u8], start: Int, end: Int) {
  require is_utf8(text), is_range(text, start, end)
  claim is_utf8(text[start..end])
  claim codes_of(text[..end]) == codes_of(text[..start]) + codes_of(text[start..end])
  claim codes_of(text) == codes_of(text[..end]) + codes_of(text[end..])
  claim codes_of(text[start..end])
    == codes_of(text)[codes_of(text[..start]).size..codes_of(text[..end]).size]

  codes_cut(text, end)
  codes_cut(text[..end], start)
  prove text[..end][..start] == text[..start] and text[..end][start..] == text[start..end]
}

proof fn first_code(text: [u8]) {
  require is_utf8(text)
  claim if text.size == 0 {
    codes_of(text) == []
  } else {
    utf8_whole(text, 0)
      and codes_of(text)
        == [code_of_point(utf8_point(text, 0))] + codes_of(text[utf8_width(text[0])..])
  }

  unfold codes_of(text)
  if text.size > 0 {
    utf8_rest(text)
    unfold codes_of(text[utf8_width(text[0])..])
  }
}

proof fn last_code(text: [u8]) {
  require is_utf8(text)
  claim text.size > 0 or codes_of(text) == []
  claim every at in 0..text.size {
    if utf8_whole(text, at) and at + utf8_width(text[at]) == text.size {
      codes_of(text).size == codes_of(text[..at]).size + 1
    }
  } by {
    codes_cut(text, at)
    first_code(text[at..])
    first_code(text[at..][utf8_width(text[at])..])
  }

  first_code(text)
}

// Fragments are the same in either case.
pub proof fn codes_ignore_case(text: [u8]) {
  require is_utf8(text)
  claim is_utf8(unicode.folded(text)) and codes_of(unicode.folded(text)) == codes_of(text)

  folding.folds_each_char(text)
  unicode.utf8_decodes_to_scalars(text)
  unfold codes_of(text)
  unfold codes_of(unicode.folded(text))
  prove every point in utf8_chars(text) { fold_point(fold_point(point)) == fold_point(point) } by {
    folding.folds_point(point)
  }
}

pub proof fn buckets_of_part(codes: [u16], from: Int, to: Int) {
  require 0 <= from <= to <= codes.size
  claim buckets_of(codes[from..to])
    == if to - from > 2 { buckets_of(codes)[from..to - 2] } else { [] }
  claim long_buckets_of(codes[from..to])
    == if to - from > 3 { long_buckets_of(codes)[from..to - 3] } else { [] }
}

// Each fragment of a text is before start..end, after it, or touched by it.
pub proof fn counts_split(part: [u8], text: [u8], start: Int, end: Int) {
  require is_utf8(text), is_range(text, start, end)
  require is_touched_part(part, text, start, end, fragment_chars)
  claim every bucket: Bucket {
    count_in(text, bucket)
      == count_in(text[..start], bucket) + count_in(part, bucket) + count_in(text[end..], bucket)
  }

  codes_between(text, start, end)
  codes = codes_of(text)
  (ahead, through) = (codes_of(text[..start]).size, codes_of(text[..end]).size)
  prove codes_of(text[..start]) == codes[0..ahead]
  prove codes_of(text[end..]) == codes[through..codes.size]
  buckets_of_part(codes, 0, ahead)
  buckets_of_part(codes, max(ahead - 2, 0), min(through + 2, codes.size))
  buckets_of_part(codes, through, codes.size)
  prove buckets_of(codes)
    == buckets_of(codes_of(text[..start]))
      + buckets_of(codes_of(part))
      + buckets_of(codes_of(text[end..]))
}

// A text has every fragment of a word that it has.
pub proof fn has_fragments_of(text: [u8], word: [u8]) {
  require is_utf8(text), is_word(word), unicode.folded(text).contains(word)
  claim every bucket: Bucket {
    if count_in(word, bucket) > 0 { count_in(text, bucket) > 0 }
  }

  codes_ignore_case(text)
  folded = unicode.folded(text)
  at = folded.find_bytes(word) else 0
  prove appears_at(folded, word, at)
  utf8_match(folded, word, at)
  prove folded[at..at + word.size] == word
  codes_between(folded, at, at + word.size)
  buckets_of_part(
    codes_of(text),
    codes_of(folded[..at]).size,
    codes_of(folded[..at + word.size]).size,
  )
}
