// What the sieve notes about a stretch of text.
import masks
import unicode { folded }
import ./folding { is_aligned, is_range, is_word }
import ../fragments {
  Bucket, buckets_of, codes_of, has_script, long_buckets_of, long_fragment_chars,
}

// The bucket of a fragment of either size, or the bit of a character's script.
pub spec type Mark = bucket(Bucket) | script(masks.Lane64)

pub spec fn has_mark(codes: [u16], mark: Mark) -> Bool {
  match mark {
    :bucket(bucket) => buckets_of(codes).has(bucket) or long_buckets_of(codes).has(bucket)
    :script(bit) => has_script(codes, bit)
  }
}

// The whole characters inside from..to have this mark. `to` may split one, or be past the end.
pub spec fn shows(text: [u8], from: Int, to: Int, mark: Mark) -> Bool {
  opaque
  any end in from..to + 1 {
    is_range(text, from, end) and has_mark(codes_of(text[from..end]), mark)
  }
}

// Where the whole characters before `to` end.
pub spec fn last_boundary(text: [u8], to: Int) -> Int {
  require is_utf8(text), to >= 0
  claim result <= to and text.is_boundary(result)
  claim every at in result + 1..to + 1 { not text.is_boundary(at) }

  if to >= text.size { text.size } else { folding.char_start(text, to) }
}

pub proof fn part_has_fewer(codes: [u16], from: Int, to: Int) {
  require 0 <= from <= to <= codes.size
  claim every mark: Mark {
    if has_mark(codes[from..to], mark) { has_mark(codes, mark) }
  }

  fragments.buckets_of_part(codes, from, to)
}

pub proof fn range_has_fewer(text: [u8], from: Int, start: Int, end: Int, to: Int) {
  require is_utf8(text), is_range(text, from, start), is_range(text, start, end)
  require is_range(text, end, to)
  claim every mark: Mark {
    if has_mark(codes_of(text[start..end]), mark) { has_mark(codes_of(text[from..to]), mark) }
  }

  whole = text[from..to]
  fragments.codes_between(whole, start - from, end - from)
  part_has_fewer(
    codes_of(whole),
    codes_of(whole[..start - from]).size,
    codes_of(whole[..end - from]).size,
  )
}

// `end` is where the whole characters inside from..to end.
pub proof fn shows_whole_chars(text: [u8], from: Int, end: Int, to: Int) {
  require is_utf8(text), is_range(text, from, end), end <= to
  require every at in end + 1..to + 1 { not text.is_boundary(at) }
  claim every mark: Mark {
    shows(text, from, to, mark) == has_mark(codes_of(text[from..end]), mark)
  } by {
    prove every earlier in from..end + 1 {
      if text.is_boundary(earlier) and has_mark(codes_of(text[from..earlier]), mark) {
        has_mark(codes_of(text[from..end]), mark)
      }
    } by {
      range_has_fewer(text, from, from, earlier, end)
    }
  }
}

// A stretch shows all that a stretch inside it does.
pub proof fn shows_more(text: [u8], from: Int, start: Int, end: Int, to: Int) {
  require is_utf8(text), is_range(text, from, start), end <= to
  claim every mark: Mark {
    if shows(text, start, end, mark) { shows(text, from, to, mark) }
  }

  if end <= start {} else {
    shows_whole_chars(text, start, last_boundary(text, end), end)
    range_has_fewer(text, from, start, last_boundary(text, end), last_boundary(text, to))
  }
}

// The bytes from..to of `text` are also in `other`, from `other_from` on.
pub proof fn shows_alike(text: [u8], from: Int, to: Int, other: [u8], other_from: Int) {
  require is_utf8(text), is_utf8(other), text.is_boundary(from), other.is_boundary(other_from)
  require from <= to and appears_at(other, text[from..min(to, text.size)], other_from)
  claim every mark: Mark {
    if shows(text, from, to, mark) { shows(other, other_from, other_from + to - from, mark) }
  }

  end = last_boundary(text, to)
  utf8_match(other, text[from..end], other_from)
}

// Each mark of a text is before start..end, after it, or in the part that it touches.
pub proof fn marks_split(part: [u8], text: [u8], start: Int, end: Int) {
  require is_utf8(text), is_range(text, start, end)
  require fragments.is_touched_part(part, text, start, end, long_fragment_chars)
  claim every mark: Mark {
    if has_mark(codes_of(text), mark) {
      has_mark(codes_of(text[..start]), mark)
        or has_mark(codes_of(part), mark)
        or has_mark(codes_of(text[end..]), mark)
    }
  }

  fragments.codes_between(text, start, end)
  codes = codes_of(text)
  (ahead, through) = (codes_of(text[..start]).size, codes_of(text[..end]).size)
  (from, to) = (max(ahead - 3, 0), min(through + 3, codes.size))
  splits_with_overlap(codes, from, ahead)
  splits_with_overlap(codes[from..], through - from, to - from)
}

proof fn splits_with_overlap(codes: [u16], from: Int, to: Int) {
  require 0 <= from <= to <= codes.size, from == 0 or to == codes.size or to - from >= 3
  claim every mark: Mark {
    if has_mark(codes, mark) { has_mark(codes[..to], mark) or has_mark(codes[from..], mark) }
  }
}

// A text shows the marks of a word where it has that word, in any case.
pub proof fn match_shows(text: [u8], word: [u8], at: Int, size: Int) {
  require is_aligned(text), is_word(word), appears_at(folded(text), word, at), size >= 0
  claim text.is_boundary(at)
  claim every mark: Mark {
    if shows(word, 0, size, mark) { shows(text, at, at + size, mark) }
  }

  end = last_boundary(word, size)
  shows_whole_chars(word, 0, end, size)
  folding.aligned_match(text, word, at)
  folding.aligned_boundary(text, at + end)
  folding.aligned_part(text, at, at + end)
  fragments.codes_ignore_case(text[at..at + end])
}
