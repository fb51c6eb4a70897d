// The whitespace that may lie between the words of a phrase. It's the same that splits a query.
import unicode { folded }
import ./folding { is_aligned, is_range, starts_char }

pub spec fn is_space(point: Int) -> Bool {
  unicode.is_scalar_value(point) and Char(u32(point)).is_space()
}

pub spec fn has_space_at(text: [u8], at: Int) -> Bool {
  0 <= at < text.size and utf8_whole(text, at) and is_space(utf8_point(text, at))
}

// The bytes start..end are whitespace characters, and nothing else.
pub spec fn is_blank(text: [u8], start: Int, end: Int) -> Bool {
  is_range(text, start, end) and every at in start..end {
    if starts_char(text, at) { has_space_at(text, at) }
  }
}

// Returns where the whitespace from `from` ends, or none if that's past `last`. So it reads little
// of a long run.
pub inline fn skip(text: Str, from: Size, last: Int) -> Size? {
  var at = from
  while at <= last {
    (character, size) = text.bytes.decode_char(at) else panic("a character starts there")
    if not character.is_space() { return at }
    at += size
  }

  none
}
