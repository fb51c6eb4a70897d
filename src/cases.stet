// What a search of text that isn't folded has to know about case.
part proofs/cases

import masks
import unicode
import cpu/simd512
import ./proofs/folding { fold_point, resizes_at, width_of }
import ./whitespace { is_space }

// Only the first two planes of Unicode have characters with a case.
const cased_limit = 0x2_0000

const page_size = 128

// For each folded character, the bits of its UTF-8 that differ in some other case of the same size.
// Only the build uses this list. A program gets just the pages that have such a character, after
// one page of zeros. They're lists and not a Map, so that a proof can try every character on them.
const all_variations = list_variations()

const cased_pages = List
  .filled_by(cased_limit / page_size, page => page)
  .filter(page => page_of(page).any(bits => bits != 0))

const variations = List.filled(page_size, u32(0)) + cased_pages.flat_map(page => copy page_of(page))

const page_numbers =
  List.filled_by(cased_limit / page_size, page => { u8((cased_pages.find(page) else -1) + 1) })

fn page_of(page: Int) -> [u32] { all_variations[page * page_size..(page + 1) * page_size] }

fn list_variations() -> List<u32> {
  var found = List.filled(cased_limit, u32(0))
  for number in 0x80..cased_limit {
    character = Char.of(u32(number)) else continue
    folded = unicode.fold_char(character)
    if folded != character and not is_resized(character) {
      found[Int(folded)] |= packed_utf8(character) ^ packed_utf8(folded)
    }
  }

  found
}

inline fn variation_of(folded: Char) -> u32 {
  point = Int(folded)
  if point >= cased_limit { return 0 }
  variations[Int(page_numbers[point / page_size]) * page_size + point % page_size]
}

// Returns a character's UTF-8, with its first byte lowest.
fn packed_utf8(character: Char) -> u32 { u32("{character}".bytes.load_le64_padded()) }

pub spec fn byte_of(bits: u32, at: Int) -> u8 {
  if 0 <= at < 4 { u8.wrap(bits >> (8 * at)) } else { 0 }
}

// Returns the bits that differ between the cases of a folded character, with its first byte lowest.
pub inline fn varying_bits(folded: Char) -> u32 {
  claim every other: Char { is_allowed_for(other, folded, result) }
  claim if Int(folded) < 0x80 {
    result == if folded is 'a'..='z' { 32 } else { 0 }
  }

  prove every other: Char {
    if Int(folded) >= 0x80 { is_allowed_for(other, folded, variation_of(folded)) }
  } by {
    tables_cover(other)
  }

  prove every other: Char {
    if Int(folded) < 0x80 {
      is_allowed_for(other, folded, if folded is 'a'..='z' { 32 } else { 0 })
    }
  } by {
    if Int(other) < 0x80 { folding.folds_ascii(u8(Int(other))) }
  }

  match folded {
    'a'..='z' => u32('a' ^ 'A')
    '\u{0}'..='\u{7f}' => 0
    else => variation_of(folded)
  }
}

// If `other` is a case of `folded` with the same size, the two differ only in these bits.
pub spec fn is_allowed_for(other: Char, folded: Char, bits: u32) -> Bool {
  if fold_point(Int(other)) == Int(folded) and width_of(Int(other)) == width_of(Int(folded)) {
    differ_only_in(Int(other), Int(folded), bits)
  }
}

pub spec fn differ_only_in(first: Int, second: Int, bits: u32) -> Bool {
  require 0 <= first < 0x11_0000, 0 <= second < 0x11_0000, width_of(first) == width_of(second)

  every at in 0..width_of(first) {
    (utf8_of(first)[at] ^ utf8_of(second)[at]) & ~byte_of(bits, at) == 0
  }
}

// True for the few characters, such as the ohm sign, whose size changes when they're folded.
fn is_resized(character: Char) -> Bool {
  claim result == (width_of(fold_point(Int(character))) != width_of(Int(character)))

  proof folding.folds_char(character)
  unicode.fold_char(character).utf8_size() != character.utf8_size()
}

// Every resized character starts with one of these bytes, and no Greek or Chinese letter does.
inline fn may_start_resized(byte: u8) -> Bool {
  (byte == 0xc5) | (byte == 0xc8) | (byte == 0xe1) | (byte == 0xe2) | (byte == 0xea)
}

// Returns where the first resized character at or after `from` starts.
pub simd fn find_resized(text: Str, from: Size) -> Int? {
  claim if result is some(at) { from <= at and resizes_at(text, at) }
  claim every at in from..(result else text.size) { not resizes_at(text, at) }

  simd512.enable()
  prove every at in 0..text.size {
    if resizes_at(text, at) { may_start_resized(text[at]) }
  } by {
    first_byte_of_resized(Char(u32(utf8_point(text, at))))
  }

  bytes = text.bytes
  var at = from
  while at + 64 <= bytes.size {
    invariant from <= at and every earlier in from..at { not resizes_at(text, earlier) }

    var suspects = masks.bitmask_x64(lane => may_start_resized(bytes[at + lane]))
    while suspects != 0 {
      invariant every lane in 0..64 {
        if resizes_at(text, at + lane) { has_bit(suspects, lane) }
      }

      suspect = at + masks.first_set_bit(suspects)
      if is_resized_at(bytes, suspect) { return suspect }
      suspects = masks.clear_first_set_bit(suspects)
    }

    at += 64
  }

  for last in at..bytes.size {
    if may_start_resized(bytes[last]) and is_resized_at(bytes, last) { return last }
  }

  none
}

fn is_resized_at(bytes: [u8], at: Int) -> Bool {
  claim result == resizes_at(bytes, at)

  is_resized((bytes.decode_char(at) else panic("a character starts there")).0)
}
