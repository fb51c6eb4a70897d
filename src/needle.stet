// Finds a folded word or phrase in text that isn't folded, 64 places at a time.
import masks
import unicode
import cpu/simd512
import ./cases

// A text that's searched has this many more bytes after it, so vectors can be read at any place.
pub const padding = 128

const head_size = 64

type HeadOffset = Int where 0 <= it < head_size

// A place is a candidate if it has the bytes at the four `probes`, and then all of the `head`. Only
// the bits in `fixed` are compared, which leaves out those that case can change.
pub type Needle {
  pub readonly text: Str,
  head: [u8; head_size],
  fixed: [u8; head_size],
  probes: [HeadOffset; 4],
  is_exact: Bool,  // Whether every candidate is a match.
}

// The text has to be folded.
pub fn Needle.new(text: Str) -> Needle {
  require not text.is_empty()

  var head = [u8(0); head_size], fixed = [u8(0); head_size]
  var size = 0, is_exact = text.size <= head_size
  for character in text.first_bytes(head_size).chars {
    varying = cases.varying_bits(character)
    if varying != 0 and character.utf8_size() > 1 { is_exact = false }
    for byte in varying.le_bytes()[..character.utf8_size()] {
      (head[size], fixed[size]) = (text[size], ~byte)
      size += 1
    }
  }

  // A character's last byte says the most about it.
  var probes = [HeadOffset(0); 4]
  for probe, end in [1, size / 3 + 1, size - size / 3, size] {
    probes[probe] = HeadOffset(text.size - text.last_bytes(text.size - end).size - 1)
  }

  Needle { text, head, fixed, probes, is_exact }
}

// Returns the start of the first match inside from..end. The text has to be padded after `end`, and
// can't have a character that folding resizes.
pub inline fn Needle.find(self, text: Str, from: Size, end: Size) -> Int? {
  candidate = try @first_candidate(text.bytes, from, end - @text.size)
  if @is_exact { candidate } else { @confirm(text, candidate, end) }
}

// Returns the first match from a candidate on. Twice the needle's size is checked at once, so that
// a long one still takes linear time.
fn Needle.confirm(self, text: Str, candidate: Size, end: Size) -> Int? {
  var at = candidate
  loop {
    stretch = text[at..].first_bytes(min(2 * @text.size, end - at))
    if unicode.fold_simple(stretch).bytes.find_bytes(@text) is some(offset) { return at + offset }
    at = try @first_candidate(
      text.bytes,
      at + max(stretch.size - @text.size, 0) + 1,
      end - @text.size,
    )
  }
}

// Returns the first candidate from `from` to `last`.
simd fn Needle.first_candidate(self, bytes: [u8], from: Size, last: Int) -> Int? {
  require last <= bytes.size - padding

  simd512.enable()
  offsets = @probes
  var wanted = [[u8(0); 64]; 4], fixed = [[u8(0); 64]; 4]
  for probe in 0..4 {
    for lane in 0..64 { wanted[probe][lane] = @head[offsets[probe]] }
    for lane in 0..64 { fixed[probe][lane] = @fixed[offsets[probe]] }
  }

  var at = from
  while at <= last {
    stretch = bytes[at..at + padding]
    var differences = [u8(0); 64]
    for probe in 0..4 {
      for lane in 0..64 {
        differences[lane] |= (stretch[offsets[probe] + lane] ^ wanted[probe][lane])
          & fixed[probe][lane]
      }
    }

    var places = masks.bitmask_x64(lane => differences[lane] == 0)
    while places != 0 {
      lane = masks.first_set_bit(places)
      if at + lane > last { return none }
      if @has_head(stretch[lane..lane + head_size]) { return at + lane }
      places = masks.clear_first_set_bit(places)
    }

    at += 64
  }

  none
}

inline fn Needle.has_head(self, bytes: [u8]) -> Bool {
  require bytes.size == head_size

  masks.bitmask_x64(lane => (bytes[lane] ^ @head[lane]) & @fixed[lane] != 0) == 0
}
