// A fragment is three consecutive characters, whatever their case. It's known by its hash, which is
// the number of a bucket. Fragments that share a bucket can only add to the text that gets checked.
import unicode

const fragment_chars = 3

// A count for every bucket fits in the processor's first cache.
pub const bucket_count = 8192

pub type Bucket = u16 where it < bucket_count

// Latin, Greek and Cyrillic take at most two bytes, and are folded by this table.
const short_codes: List<u16> = List.filled_by(0x800, number => {
  folded_code(Char.of(u32(number)) else panic("the surrogates come later"))
})

fn folded_code(character: Char) -> u16 { u16.wrap(Int(unicode.fold_char(character))) }

// What a character adds to a hash, which is the same in either case.
inline fn code_of(character: Char) -> u16 {
  short_codes.get(Int(character)) else folded_code(character)
}

// Of 1,500 random sets of multipliers, these spread the fragments of English and Greek best.
inline fn bucket_of(first: u16, second: u16, third: u16) -> Bucket {
  (first *% 41937 +% second *% 17185 +% third *% 34333) >> 3
}

// Visits a text's fragments in order, with repeats. A text of under three characters has none.
pub inline fn for_each(text: Str, visit: fn(Bucket)) {
  var first: u16 = 0, second: u16 = 0, missing = fragment_chars - 1
  for next in text.chars {
    third = code_of(next)
    if missing > 0 { missing -= 1 } else { visit(bucket_of(first, second, third)) }
    (first, second) = (second, third)
  }
}

// A word that's too short for a fragment can still be ruled out by its script. English letters have
// one bit, and other characters beyond ASCII have one for their page of Unicode.
inline fn script_of(code: u16) -> u64 {
  if code >= 0x80 { u64(2) << ((code >> 7) % 61) } else { u64('a' <= code <= 'z') }
}

pub fn scripts_of(text: Str) -> u64 {
  var scripts: u64 = 0
  for character in text.chars { scripts |= script_of(code_of(character)) }
  scripts
}

// Returns the part of a text whose fragments are touched by an edit of start..end. That's the range
// and up to two characters on each side.
pub fn touched_by(text: Str, start: Int, end: Int) -> Str {
  require 0 <= start <= end <= text.size, text.is_boundary(start), text.is_boundary(end)

  var before = text[..start], after = text[end..]
  for _ in 1..fragment_chars {
    _ = before.next_back()
    _ = after.next_char()
  }

  text[before.size..text.size - after.size]
}

expect touched_by("abcdefg", 3, 4) == "bcdef"
expect touched_by("a日本語のb", 7, 7) == "日本語の"
expect touched_by("ab", 1, 1) == "ab"
