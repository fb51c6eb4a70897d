// What a text's fragments are, and how an edit changes them.
part of fragments

pub spec fn code_of_point(point: Int) -> u16 {
  if whitespace.is_space(fold_point(point)) {
    ' '
  } else {
    u16(fold_point(point).floor_mod(0x1_0000))
  }
}

// What each character of a text adds to a hash.
pub spec fn codes_of(text: [u8]) -> [u16] {
  opaque
  utf8_chars(text).map(point => code_of_point(point))
}

pub spec fn buckets_of(codes: [u16]) -> [Bucket] {
  opaque

  claim result.size == max(codes.size - 2, 0)
  claim every at in 0..result.size {
    result[at] == bucket_of(hash_of(codes[at], codes[at + 1], codes[at + 2]))
  }

  range_list(0, codes.size - 2)
    .map(at => bucket_of(hash_of(codes[at], codes[at + 1], codes[at + 2])))
}

pub spec fn long_buckets_of(codes: [u16]) -> [Bucket] {
  opaque

  claim result.size == max(codes.size - 3, 0)
  claim every at in 0..result.size {
    result[at] == long_bucket_of(codes[at], hash_of(codes[at + 1], codes[at + 2], codes[at + 3]))
  }

  range_list(0, codes.size - 3).map(at => {
    long_bucket_of(codes[at], hash_of(codes[at + 1], codes[at + 2], codes[at + 3]))
  })
}

// How many of a text's fragments are in a bucket.
pub spec fn count_in(text: [u8], bucket: Bucket) -> Int {
  buckets_of(codes_of(text)).count_of(bucket)
}

// `part` is start..end of the text, and up to `chars - 1` characters on each side.
pub spec fn is_touched_part(part: [u8], text: [u8], start: Int, end: Int, chars: Int) -> Bool {
  if not (0 <= start <= end <= text.size and chars >= 1) { return false }
  codes = codes_of(text)
  from = max(codes_of(text[..start]).size - (chars - 1), 0)
  to = min(codes_of(text[..end]).size + (chars - 1), codes.size)
  from <= to and codes_of(part) == codes[from..to]
}

proof fn short_codes_are_folded() {
  claim short_codes.size == 0x800
  claim every point in 0..0x800 { short_codes[point] == code_of_point(point) }
}

pub proof fn codes_cut(text: [u8], at: Int) {
  require is_utf8(text), text.is_boundary(at)
  claim is_utf8(text[..at]) and is_utf8(text[at..])
  claim codes_of(text) == codes_of(text[..at]) + codes_of(text[at..])

  utf8_chars_cut(text, at)
}

pub proof fn codes_between(text: [u8], start: Int, end: Int) {
  require is_utf8(text), is_range(text, start, end)
  claim is_utf8(text[start..end])
  claim codes_of(text[..end]) == codes_of(text[..start]) + codes_of(text[start..end])
  claim codes_of(text) == codes_of(text[..end]) + codes_of(text[end..])
  claim codes_of(text[start..end])
    == codes_of(text)[codes_of(text[..start]).size..codes_of(text[..end]).size]

  codes_cut(text, end)
  codes_cut(text[..end], start)
}

proof fn last_code(text: [u8]) {
  require is_utf8(text)
  claim text.size > 0 or codes_of(text) == []
  claim every at in 0..text.size {
    if utf8_whole(text, at) and at + utf8_width(text[at]) == text.size {
      codes_of(text).size == codes_of(text[..at]).size + 1
    }
  }
}

// Fragments are the same in either case.
pub proof fn codes_ignore_case(text: [u8]) {
  require is_utf8(text)
  claim is_utf8(unicode.folded(text)) and codes_of(unicode.folded(text)) == codes_of(text)

  folding.folds_each_char(text)
  unicode.utf8_decodes_to_scalars(text)
  prove every point in utf8_chars(text) { fold_point(fold_point(point)) == fold_point(point) } by {
    folding.folds_point(point)
  }
}

pub proof fn buckets_of_part(codes: [u16], from: Int, to: Int) {
  require 0 <= from <= to <= codes.size
  claim buckets_of(codes[from..to])
    == if to - from > 2 { buckets_of(codes)[from..to - 2] } else { [] }
  claim long_buckets_of(codes[from..to])
    == if to - from > 3 { long_buckets_of(codes)[from..to - 3] } else { [] }
}

// Each fragment of a text is before start..end, after it, or touched by it.
pub proof fn counts_split(part: [u8], text: [u8], start: Int, end: Int) {
  require is_utf8(text), is_range(text, start, end)
  require is_touched_part(part, text, start, end, fragment_chars)
  claim every bucket: Bucket {
    count_in(text, bucket)
      == count_in(text[..start], bucket) + count_in(part, bucket) + count_in(text[end..], bucket)
  }

  codes_between(text, start, end)
  codes = codes_of(text)
  (ahead, through) = (codes_of(text[..start]).size, codes_of(text[..end]).size)
  buckets_of_part(codes, 0, ahead)
  buckets_of_part(codes, max(ahead - 2, 0), min(through + 2, codes.size))
  buckets_of_part(codes, through, codes.size)
}

// A text has every fragment of a word that it has.
pub proof fn has_fragments_of(text: [u8], word: [u8]) {
  require is_utf8(text), is_word(word), unicode.folded(text).contains(word)
  claim every bucket: Bucket {
    if count_in(word, bucket) > 0 { count_in(text, bucket) > 0 }
  }

  codes_ignore_case(text)
  folded = unicode.folded(text)
  at = folded.find_bytes(word) else 0
  prove appears_at(folded, word, at)
  utf8_match(folded, word, at)
  codes_between(folded, at, at + word.size)
  buckets_of_part(
    codes_of(text),
    codes_of(folded[..at]).size,
    codes_of(folded[..at + word.size]).size,
  )
}

pub spec fn has_script(codes: [u16], bit: Int) -> Bool {
  any code in codes { has_bit(script_of(code), bit) }
}

// `scripts` has all that it had `before`, and those of these codes.
pub spec fn adds_scripts(scripts: u64, before: u64, codes: [u16]) -> Bool {
  every bit in 0..64 {
    if has_bit(before, bit) or has_script(codes, bit) { has_bit(scripts, bit) }
  }
}

// The first `count` codes are the last of those seen. The one before any was seen means nothing.
spec fn ends_with_seen(codes: [u16], count: Int, seen: [u16]) -> Bool {
  count <= codes.size
    and every at in max(count - seen.size, 0)..count { codes[at] == seen[seen.size - count + at] }
}

// The codes are those that were `held`, and then those of the text up to `at`.
spec fn has_read(
  codes: [u16],
  count: Int,
  held: [u16],
  scripts: u64,
  old_scripts: u64,
  text: [u8],
  at: Int,
) -> Bool {
  text.is_boundary(at)
    and 0 <= count <= codes.size
    and codes[..count] == held + codes_of(text[..at])
    and adds_scripts(scripts, old_scripts, codes_of(text[..at]))
}

spec fn is_hashed(buckets: [Bucket], long_buckets: [Bucket], codes: [u16], at: Int) -> Bool {
  if not (0 <= at < min(buckets.size, long_buckets.size) and at + 3 < codes.size) { return false }
  hash = hash_of(codes[at + 1], codes[at + 2], codes[at + 3])
  buckets[at] == bucket_of(hash) and long_buckets[at] == long_bucket_of(codes[at], hash)
}

// The first `count` items of each list are the buckets of the last fragments of `codes`.
pub spec fn are_last_buckets(
  buckets: [Bucket],
  long_buckets: [Bucket],
  count: Int,
  codes: [u16],
) -> Bool {
  earlier = buckets_of(codes).size - count
  0 <= count <= min(buckets.size, long_buckets.size)
    and earlier >= 0
    and buckets[..count] == buckets_of(codes)[earlier..]
    and every at in max(1 - earlier, 0)..count {
      long_buckets[at] == long_buckets_of(codes)[earlier + at - 1]
    }
}

proof fn hashes_are_buckets(
  buckets: [Bucket],
  long_buckets: [Bucket],
  codes: [u16],
  found: Int,
  held: Int,
  seen: [u16],
) {
  require ends_with_seen(codes, found + held, seen), 0 <= found, found + held <= seen.size + 1
  require found == 0 or held == fragment_chars
  require every at in 0..found { is_hashed(buckets, long_buckets, codes, at) }
  claim are_last_buckets(buckets, long_buckets, found, seen)

  earlier = buckets_of(seen).size - found
  prove every at in 0..found { buckets[at] == buckets_of(seen)[earlier + at] }

  prove every at in max(1 - earlier, 0)..found {
    long_buckets[at] == long_buckets_of(seen)[earlier + at - 1]
  } by {
    prove is_hashed(buckets, long_buckets, codes, at)
  }
}

proof fn next_code_in(text: [u8], at: Int) {
  require is_utf8(text), folding.starts_char(text, at)
  claim utf8_whole(text, at) and text.is_boundary(at + utf8_width(text[at]))
  claim codes_of(text[..at + utf8_width(text[at])])
    == codes_of(text[..at]) + [code_of_point(utf8_point(text, at))]

  end = at + utf8_width(text[at])
  codes_between(text, at, end)
}

proof fn ascii_codes(text: [u8], start: Int, end: Int) {
  require is_utf8(text), text.is_boundary(start), start <= end <= text.size
  require every at in start..end { text[at] < 0x80 }
  decreases end - start
  claim text.is_boundary(end) and codes_of(text[start..end]).size == end - start
  claim every at in 0..end - start {
    codes_of(text[start..end])[at] == ascii_code(text[start + at])
  }

  if start < end {
    folding.folds_ascii(text[start])
    ascii_codes(text, start + 1, end)
  }
}

proof fn ascii_scripts(text: [u8], start: Int, end: Int, scripts: u64) {
  require is_utf8(text), text.is_boundary(start), start <= end <= text.size
  require every at in start..end {
    text[at] < 0x80 and (has_bit(scripts, 0) or not text[at].is_letter())
  }

  claim adds_scripts(scripts, 0, codes_of(text[start..end]))

  ascii_codes(text, start, end)
}

pub proof fn codes_join(text: [u8], start: Int, middle: Int, end: Int) {
  require is_utf8(text), is_range(text, start, middle), is_range(text, middle, end)
  claim codes_of(text[start..end]) == codes_of(text[start..middle]) + codes_of(text[middle..end])

  codes_between(text, start, end)
  codes_between(text, start, middle)
  codes_between(text, middle, end)
}

pub proof fn codes_are_few(text: [u8]) {
  require is_utf8(text)
  decreases text.size
  claim codes_of(text).size <= text.size

  if text.size > 0 { codes_are_few(text[utf8_width(text[0])..]) }
}
