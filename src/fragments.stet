// A fragment is three consecutive characters, whatever their case. It's known by its hash, which is
// the number of a bucket. Fragments that share a bucket can only add to the text that gets checked.
// All whitespace is hashed as a space, so a line break doesn't change a phrase's fragments.
part proofs/fragments

import masks
import unicode
import cpu/simd512
import ./proofs/folding { fold_point, is_range, is_word }
import ./whitespace

const fragment_chars = 3
pub const long_fragment_chars = fragment_chars + 1

// A count for every bucket fits in the processor's first cache.
pub const bucket_count = 8192

pub type Bucket = u16 where it < bucket_count

// Latin, Greek and Cyrillic take at most two bytes, and are folded by this table.
const short_codes: List<u16> = List.filled_by(0x800, number => {
  folded_code(Char.of(u32(number)) else panic("the surrogates come later"))
})

// No whitespace comes after U+3000, which saves Chinese text the slower test.
fn folded_code(character: Char) -> u16 {
  folded = unicode.fold_char(character)
  if folded <= '\u{3000}' and folded.is_space() { ' ' } else { u16.wrap(Int(folded)) }
}

inline fn ascii_code(byte: u8) -> u8 {
  if byte is '\t'..='\r' { ' ' } else { byte.lower_ascii() }
}

// What a character adds to a hash, which is the same in either case.
inline fn code_of(character: Char) -> u16 {
  claim result == code_of_point(Int(character))

  proof short_codes_are_folded()
  proof folding.folds_char(character)
  short_codes.get(Int(character)) else folded_code(character)
}

// Of 1,500 random sets of multipliers, these spread the fragments of English and Greek best.
inline fn hash_of(first: u16, second: u16, third: u16) -> u16 {
  first *% 41937 +% second *% 17185 +% third *% 34333
}

inline fn bucket_of(hash: u16) -> Bucket { hash >> 3 }

// A long fragment is a fragment with the character before it. Only the sieve uses these.
inline fn long_bucket_of(before: u16, hash: u16) -> Bucket {
  bucket_of(hash *% 53453 +% before *% 57543)
}

// The first fragment of a text has no character before it, and so no long bucket.
pub data Fragment { bucket: Bucket, long_bucket: Bucket? }

// Holds the codes of the characters that came before `rest`.
pub type Fragments { rest: Str, before: u16?, first: u16, second: u16 }

// Yields a text's fragments in order, with repeats. A text of under three characters has none.
pub inline fn of(text: Str) -> Fragments {
  claim result.buckets() == buckets_of(codes_of(text))
  claim result.long_buckets() == long_buckets_of(codes_of(text))

  var rest = text
  first = next_code(edit rest) else 0
  second = next_code(edit rest) else 0
  Fragments { rest, before: none, first, second }
}

inline fn next_code(edit rest: Str) -> u16? {
  claim codes_of(old rest) == if result is some(code) { [code] + codes_of(rest) } else { [] }
  claim result is not none or codes_of(rest) == []

  code_of(try rest.next_char())
}

pub Fragments is Iterator {
  inline fn next(edit self) -> Fragment? {
    claim if result is some(fragment) {
      (old self).buckets() == [fragment.bucket] + @buckets()
        and (old self).long_buckets()
          == if fragment.long_bucket is some(bucket) {
            [bucket] + @long_buckets()
          } else {
            @long_buckets()
          }
    } else {
      (old self).buckets() == [] and (old self).long_buckets() == []
    }

    third = try next_code(edit @rest)
    hash = hash_of(@first, @second, third)
    long_bucket = @before.map(before => long_bucket_of(before, hash))
    (@before, @first, @second) = (@first, @second, third)
    Fragment { bucket: bucket_of(hash), long_bucket }
  }
}

// The buckets that are still to come.
pub spec fn Fragments.buckets(self) -> [Bucket] { buckets_of([@first, @second] + codes_of(@rest)) }

pub spec fn Fragments.long_buckets(self) -> [Bucket] {
  codes = [@first, @second] + codes_of(@rest)
  long_buckets_of(if @before is some(before) { [before] + codes } else { codes })
}

// A word that's too short for a fragment can still be ruled out by its script. English letters have
// one bit, and other characters beyond ASCII have one for their page of Unicode.
inline fn script_of(code: u16) -> u64 {
  if code >= 0x80 { u64(2) << ((code >> 7) % 61) } else { u64('a' <= code <= 'z') }
}

pub fn scripts_of(text: Str) -> u64 {
  claim every bit: masks.Lane64 { has_bit(result, bit) == has_script(codes_of(text), bit) }

  var scripts: u64 = 0, rest = text
  while next_code(edit rest) is some(code) {
    invariant every bit: masks.Lane64 {
      (has_bit(scripts, bit) or has_script(codes_of(rest), bit)) == has_script(codes_of(text), bit)
    }

    scripts |= script_of(code)
  }

  scripts
}

pub const max_piece_size = 1280

// Hashes a long text a piece at a time, and much faster than `of` does. The first `held`
// codes are the end of the last piece, or at first a 0. The arrays have room for a vector to
// overrun.
pub type Reader {
  codes: [u16; max_piece_size + 128] = [0; max_piece_size + 128],
  held: Size = 1,
  pub readonly buckets: [Bucket; max_piece_size + 64] = [0; max_piece_size + 64],
  pub readonly long_buckets: [Bucket; max_piece_size + 64] = [0; max_piece_size + 64],
  pub readonly seen: ProofOnly<List<u16>> = proof_only([]),  // The codes of all that it has read.
}
  claim @held == min(@seen.size + 1, fragment_chars) and ends_with_seen(@codes, @held, @seen)

pub fn Reader.new() -> Reader {
  claim result.seen == []

  Reader {}
}

// Finds both buckets of each fragment that ends in the first `size` bytes of `text`, and returns
// how many there are. It adds the scripts there to `scripts`.
pub simd fn Reader.read(edit self, text: Str, size: Size, edit scripts: u64) -> Size {
  require size <= text.size, size <= max_piece_size, text.is_boundary(size)
  claim @seen == old @seen + codes_of(text.bytes[..size])
  claim are_last_buckets(@buckets, @long_buckets, result, @seen)
  claim result == buckets_of(@seen).size - buckets_of(old @seen).size
  claim adds_scripts(scripts, old scripts, codes_of(text.bytes[..size]))

  simd512.enable()
  count = read_codes(edit @codes, @held, text, size, edit scripts)
  @seen = proof_only(@seen + codes_of(text.bytes[..size]))
  @held = min(count, fragment_chars)
  found = count - @held
  for first in 0..found by 32 {
    codes = @codes[first..first + 35]
    edit buckets = @buckets[first..first + 32]
    edit long_buckets = @long_buckets[first..first + 32]
    for lane in 0..32 {
      hash = hash_of(codes[lane + 1], codes[lane + 2], codes[lane + 3])
      buckets[lane] = bucket_of(hash)
      long_buckets[lane] = long_bucket_of(codes[lane], hash)
    }
  }

  proof hashes_are_buckets(@buckets, @long_buckets, @codes, found, @held, @seen)
  @codes.copy_items(found, 0, @held)
  found
}

// Puts the codes of the first `size` bytes of `text` after those that are `held`, and returns how
// many there are in all.
inline fn read_codes(
  edit all: [u16],
  held: Size,
  text: Str,
  size: Size,
  edit scripts: u64,
) -> Size {
  proved require text.is_boundary(size) and held <= all.size
  claim has_read(all, result, (old all)[..held], scripts, old scripts, text, size)

  var count = held, at: Size = 0
  while at < size {
    invariant at <= size and has_read(all, count, (old all)[..held], scripts, old scripts, text, at)

    if at + 64 <= text.size {
      // All 64 bytes are taken for ASCII, and those after the first that isn't are written over.
      spec earlier = all
      bytes = text.bytes[at..at + 64]
      edit codes = all[count..count + 64]
      for lane in 0..64 { codes[lane] = u16(ascii_code(bytes[lane])) }
      others = masks.bitmask_x64(lane => bytes[lane] >= 0x80)
      letters = masks.bitmask_x64(lane => bytes[lane].is_letter())
      if letters != 0 { scripts |= script_of('a') }

      spec ascii = min(masks.first_set_bit(others), size - at)
      prove every lane in 0..ascii { all[count + lane] == ascii_code(text[at + lane]) }

      prove all[..count] == earlier[..count]
      prove has_read(
        all,
        count + ascii,
        (old all)[..held],
        scripts,
        old scripts,
        text,
        at + ascii,
      ) by {
        ascii_codes(text, at, at + ascii)
        ascii_scripts(text, at, at + ascii, scripts)
        codes_between(text, at, at + ascii)
      }

      if others == 0 and at + 64 <= size {
        (at, count) = (at + 64, count + 64)
        continue
      }

      run = min(masks.first_set_bit(others), size - at)
      (at, count) = (at + run, count + run)
    }

    for character in text[at..size].chars {
      invariant at <= size and _rest.bytes == text.bytes[at..size]
      invariant has_read(all, count, (old all)[..held], scripts, old scripts, text, at)

      proof next_code_in(text, at)
      prove Int(character) == utf8_point(text, at) and character.utf8_size() == utf8_width(text[at])
      code = code_of(character)
      scripts |= script_of(code)
      all[count] = code
      (at, count) = (at + character.utf8_size(), count + 1)
      prove has_read(all, count, (old all)[..held], scripts, old scripts, text, at)
      if code < 0x80 { break }
    }
  }

  count
}

// Returns the part of a text whose fragments of `chars` characters are touched by an edit of
// start..end. That's the range, and one character fewer than that on each side.
pub fn touched_by(text: Str, start: Int, end: Int, chars: Int = fragment_chars) -> Str {
  require 0 <= start <= end <= text.size, text.is_boundary(start), text.is_boundary(end)
  claim if chars >= 1 { is_touched_part(result, text, start, end, chars) }

  spec (ahead, behind) = (codes_of(text.bytes[..start]), codes_of(text.bytes[end..]))
  var before = text[..start], after = text[end..]
  for taken in 1..chars {
    invariant before.bytes == text.bytes[..before.size]
    invariant after.bytes == text.bytes[text.size - after.size..]
    invariant codes_of(before).size == max(ahead.size - (taken - 1), 0)
    invariant codes_of(after).size == max(behind.size - (taken - 1), 0)

    proof last_code(before)
    _ = before.next_back()
    _ = after.next_char()
  }

  proof codes_cut(text, end)
  proof codes_between(text, before.size, text.size - after.size)
  text[before.size..text.size - after.size]
}

expect touched_by("abcdefg", 3, 4) == "bcdef"
expect touched_by("a日本語のb", 7, 7) == "日本語の"
expect touched_by("ab", 1, 1) == "ab"
expect touched_by("abcdefghi", 4, 5, long_fragment_chars) == "bcdefgh"
