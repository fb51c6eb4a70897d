// The whitespace that may lie between the words of a phrase. It's the same that splits a query.
import masks
import unicode { folded }
import ./folding { is_aligned, is_range, starts_char }

pub spec fn is_space(point: Int) -> Bool {
  unicode.is_scalar_value(point) and Char(u32(point)).is_space()
}

pub spec fn has_space_at(text: [u8], at: Int) -> Bool {
  0 <= at < text.size and utf8_whole(text, at) and is_space(utf8_point(text, at))
}

// The bytes start..end are whitespace characters, and nothing else.
pub spec fn is_blank(text: [u8], start: Int, end: Int) -> Bool {
  is_range(text, start, end) and every at in start..end {
    if starts_char(text, at) { has_space_at(text, at) }
  }
}

// Returns where the whitespace from `from` ends, or none if that's past `last`. So it reads little
// of a long run.
pub inline fn skip(text: Str, from: Size, last: Int) -> Size? {
  var at = from
  while at <= last {
    stretch = text.bytes[at..at + 64]
    at += masks.first_set_bit(masks.bitmask_x64(lane => stretch[lane] is not ' ' | '\t'..='\r'))
    if at > last { break }
    if text[at] is '!'..='~' { return at }
    (character, size) = text.bytes.decode_char(at) else panic("a character starts there")
    if not character.is_space() { return at }
    at += size
  }

  none
}

// Returns a bit for each of the 64 bytes from `at` that could be part of a whitespace character.
pub inline fn likely_places(bytes: [u8], at: Size) -> u64 {
  stretch = bytes[at..at + 64]
  masks.bitmask_x64(lane => may_be_in_space(stretch[lane]))
}

// Beyond ASCII, whitespace starts with 0xc2, 0xe1, 0xe2 or 0xe3, which no Greek, Cyrillic or
// Chinese letter does. Without the bit 0x20, those and the bytes that can follow them make one
// range.
inline fn may_be_in_space(byte: u8) -> Bool { (byte <= ' ') | ((byte & 0xdf) is 0x80..=0xc3) }
