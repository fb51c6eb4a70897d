// The whitespace that may lie between the words of a phrase. It's the same that splits a query.
part proofs/whitespace

import masks
import unicode { folded }
import ./cases
import ./proofs/folding { is_aligned }

pub spec fn is_space(point: Int) -> Bool {
  unicode.is_scalar_value(point) and Char(u32(point)).is_space()
}

pub spec fn has_space_at(text: [u8], at: Int) -> Bool {
  0 <= at < text.size and utf8_whole(text, at) and is_space(utf8_point(text, at))
}

pub spec fn is_unspaced(text: [u8]) -> Bool {
  every at in 0..text.size { not has_space_at(text, at) }
}

// Where the run of whitespace from `at` ends, which is `at` itself if there's none.
pub spec fn run_end(text: [u8], at: Int) -> Int {
  opaque

  decreases text.size - at
  claim if has_space_at(text, at) { at < result <= text.size } else { result == at }

  if has_space_at(text, at) { run_end(text, at + utf8_width(text[at])) } else { at }
}

// Returns where the whitespace from `from` ends, or none if that's past `last`. So it reads little
// of a long run.
pub inline fn skip(text: Str, from: Size, last: Int) -> Size? {
  claim if result is some(end) {
    end == run_end(text, from) and end <= last
  } else {
    run_end(text, from) > last
  }

  var at = from
  while at <= last {
    invariant run_end(text, at) == run_end(text, from)

    spec before = at
    stretch = text.bytes[at..at + 64]
    at += masks.first_set_bit(masks.bitmask_x64(lane => stretch[lane] is not ' ' | '\t'..='\r'))
    proof passes_ascii(text, before, at)
    if at > last { break }
    if text[at] is '!'..='~' { return at }
    (character, size) = text.bytes.decode_char(at) else panic("a character starts there")
    if not character.is_space() { return at }
    at += size
  }

  none
}

// Does what `skip` does with no limit, and is quicker where there's little or no whitespace.
pub inline fn skip_each(bytes: [u8], from: Int) -> Int {
  claim result == run_end(bytes, from)

  var at = from
  while at < bytes.size {
    invariant run_end(bytes, at) == run_end(bytes, from)

    if bytes[at] is ' ' | '\t'..='\r' {
      at += 1
    } else if bytes[at] >= 0xc0
        and bytes.decode_char(at) is some((next, size))
        and next.is_space() {
      at += size
    } else {
      break
    }
  }

  at
}

pub inline fn is_at(bytes: [u8], at: Int) -> Bool {
  claim result == has_space_at(bytes, at)

  bytes.decode_char(at) is some((character, _)) and character.is_space()
}

pub fn is_in(bytes: [u8]) -> Bool {
  claim result == not is_unspaced(bytes)

  for at in 0..bytes.size {
    if is_at(bytes, at) { return true }
  }

  false
}

pub spec fn is_likely(bytes: [u8], at: Int) -> Bool {
  0 <= at < bytes.size and may_be_in_space(bytes[at])
}

// Returns a bit for each of the 64 bytes from `at` that could be part of a whitespace character.
pub inline fn likely_places(bytes: [u8], at: Size) -> u64 {
  claim every lane in 0..64 { has_bit(result, lane) == is_likely(bytes, at + lane) }

  stretch = bytes[at..at + 64]
  masks.bitmask_x64(lane => may_be_in_space(stretch[lane]))
}

// Beyond ASCII, whitespace starts with 0xc2, 0xe1, 0xe2 or 0xe3, which no Greek, Cyrillic or
// Chinese letter does. Without the bit 0x20, those and the bytes that can follow them make one
// range.
inline fn may_be_in_space(byte: u8) -> Bool { (byte <= ' ') | ((byte & 0xdf) is 0x80..=0xc3) }
