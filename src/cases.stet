// What a search of text that isn't folded has to know about case.
import masks
import unicode
import cpu/simd512

// Only the first two planes of Unicode have characters with a case.
const cased_limit = 0x2_0000

// For each folded character, the bits of its UTF-8 that differ in some other case of the same size.
const variations: Map<Char, u32> = list_variations()

fn list_variations() -> Map<Char, u32> {
  var found = Map<Char, u32>()
  for number in 0x80..cased_limit {
    character = Char.of(u32(number)) else continue
    folded = unicode.fold_char(character)
    if folded != character and not is_resized(character) {
      found.get_or_insert(folded, 0) |= utf8_of(character) ^ utf8_of(folded)
    }
  }

  found
}

fn utf8_of(character: Char) -> u32 { u32("{character}".bytes.load_le64_padded()) }

// Returns the bits that differ between the cases of a folded character, with its first byte lowest.
pub inline fn varying_bits(folded: Char) -> u32 {
  match folded {
    'a'..='z' => u32('a' ^ 'A')
    '\u{0}'..='\u{7f}' => 0
    else => variations.get(folded) else 0
  }
}

// True for the few characters, such as the ohm sign, whose size changes when they're folded.
fn is_resized(character: Char) -> Bool {
  unicode.fold_char(character).utf8_size() != character.utf8_size()
}

// Every resized character starts with one of these bytes, and no Greek or Chinese letter does.
inline fn may_start_resized(byte: u8) -> Bool {
  (byte == 0xc5) | (byte == 0xc8) | (byte == 0xe1) | (byte == 0xe2) | (byte == 0xea)
}

// Returns where the first resized character at or after `from` starts.
pub simd fn find_resized(text: Str, from: Size) -> Int? {
  simd512.enable()
  bytes = text.bytes
  var at = from
  while at + 64 <= bytes.size {
    var suspects = masks.bitmask_x64(lane => may_start_resized(bytes[at + lane]))
    while suspects != 0 {
      suspect = at + masks.first_set_bit(suspects)
      if is_resized_at(bytes, suspect) { return suspect }
      suspects = masks.clear_first_set_bit(suspects)
    }

    at += 64
  }

  for last in at..bytes.size {
    if may_start_resized(bytes[last]) and is_resized_at(bytes, last) { return last }
  }

  none
}

fn is_resized_at(bytes: [u8], at: Int) -> Bool {
  is_resized((bytes.decode_char(at) else panic("a character starts there")).0)
}
