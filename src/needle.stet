// Finds a folded word in text that isn't folded, 64 places at a time.
part proofs/needle

import masks
import unicode { folded }
import cpu/simd512
import ./cases
import ./chars
import ./proofs/folding { is_aligned, is_word }

// A text that's searched has this many more bytes after it, so vectors can be read at any place.
pub const padding = 128

const head_size = 64

type HeadOffset = Int where 0 <= it < head_size

// A place is a candidate if it has the bytes at the four `probes`, and then all of the `head`. Only
// the bits in `fixed` are compared, which leaves out those that case can change.
pub type Needle {
  pub readonly text: Str,
  head: [u8; head_size],
  fixed: [u8; head_size],
  probes: [HeadOffset; 4],
  is_exact: Bool,  // Whether every candidate is a match.
}
  claim is_word(@text)
  claim every spelling: List<u8> {
    if is_spelling_of(spelling, @text) { admits(@head, @fixed, spelling) }
  }
  claim if @is_exact {
    @text.size <= head_size and is_exact_up_to(@head, @fixed, @text, @text.size)
  }

// The word as a text may have it, in any case.
spec fn is_spelling_of(spelling: [u8], word: [u8]) -> Bool {
  is_aligned(spelling) and folded(spelling) == word
}

spec fn admits(head: [u8; head_size], fixed: [u8; head_size], spelling: [u8]) -> Bool {
  every at in 0..head_size {
    fixed[at] == 0 or at < spelling.size and (spelling[at] ^ head[at]) & fixed[at] == 0
  }
}

// Every bit is compared, but for the case of English letters.
spec fn is_exact_up_to(
  head: [u8; head_size],
  fixed: [u8; head_size],
  word: [u8],
  size: Int,
) -> Bool {
  size <= min(head_size, word.size) and every at in 0..size {
    head[at] == word[at] and fixed[at] == if 'a' <= word[at] <= 'z' { 0xdf } else { 0xff }
  }
}

// `found` is the first place inside from..end where a folded text has the word, if there is one.
pub spec fn is_first_match(found: Int?, text: [u8], word: [u8], from: Int, end: Int) -> Bool {
  if found is some(at) {
    from <= at <= end - word.size and appears_at(text, word, at) and lacks(text, word, from, at)
  } else {
    lacks(text, word, from, end - word.size + 1)
  }
}

// No match starts at a place in from..to.
pub spec fn lacks(text: [u8], word: [u8], from: Int, to: Int) -> Bool {
  every at in from..to { not appears_at(text, word, at) }
}

pub fn Needle.new(text: Str) -> Needle {
  require not text.is_empty()
  proved require is_word(text)
  claim result.text == text

  var head = [u8(0); head_size], fixed = [u8(0); head_size]
  var size = 0, is_exact = text.size <= head_size
  for character in text.first_bytes(head_size).chars {
    invariant 0 <= size <= text.first_bytes(head_size).size and text.is_boundary(size)
    invariant _rest.bytes == text.first_bytes(head_size).bytes[size..]
    invariant if is_exact {
      text.size <= head_size and is_exact_up_to(head, fixed, text, size)
    }

    invariant every spelling: List<u8> {
      if is_spelling_of(spelling, text) { admits(head, fixed, spelling) }
    }

    varying = cases.varying_bits(character)
    spec start = size
    spec (old_head, old_fixed) = (head, fixed)
    proof folding.decodes(text, size)
    prove Int(character) == utf8_point(text, size)
    prove every spelling: List<u8> {
      if is_spelling_of(spelling, text) { differs_only_in(spelling, text, start, varying) }
    } by {
      spelling_of_char(spelling, text, start, character, varying)
    }

    if varying != 0 and character.utf8_size() > 1 { is_exact = false }
    for done, byte in varying.le_bytes()[..character.utf8_size()] {
      invariant size == start + done
      invariant every at in 0..head_size {
        if start <= at < size {
          head[at] == text[at] and fixed[at] == ~cases.byte_of(varying, at - start)
        } else {
          head[at] == old_head[at] and fixed[at] == old_fixed[at]
        }
      }

      (head[size], fixed[size]) = (text[size], ~byte)
      size += 1
    }
  }

  // A character's last byte says the most about it.
  var probes = [HeadOffset(0); 4]
  for probe, end in [1, size / 3 + 1, size - size / 3, size] {
    probes[probe] = HeadOffset(text.size - text.last_bytes(text.size - end).size - 1)
  }

  Needle { text, head, fixed, probes, is_exact }
}

// Returns the start of the first match inside from..end. The text has to be padded after `end`, and
// can't have a character that folding resizes.
pub inline fn Needle.find(self, text: Str, from: Size, end: Size) -> Int? {
  proved require is_aligned(text)
  claim is_first_match(result, folded(text), @text, from, end)

  proof matches_are_candidates(self, text)
  candidate = try @first_candidate(text.bytes, from, end - @text.size)
  proof if @is_exact { candidate_is_match(self, text, candidate) }
  if @is_exact { candidate } else { @confirm(text, candidate, end) }
}

// Whether there's a match at just this place, in the same kind of text as `find` takes.
pub inline fn Needle.is_at(self, text: Str, at: Size) -> Bool {
  proved require is_aligned(text)
  claim result == appears_at(folded(text), @text, at)

  proof matches_are_candidates(self, text)
  proof if @is_exact and @is_candidate(text, at) { candidate_is_match(self, text, at) }
  @has_head(text.bytes[at..at + head_size])
    and (@is_exact or @confirm(text, at, at + @text.size) is not none)
}

// Returns the first match from a candidate on. Twice the needle's size is checked at once, so that
// a long one still takes linear time.
fn Needle.confirm(self, text: Str, candidate: Size, end: Size) -> Int? {
  proved require is_aligned(text) and candidate <= end - @text.size
  claim is_first_match(result, folded(text), @text, candidate, end)

  proof matches_are_candidates(self, text)
  var at = candidate
  loop {
    invariant candidate <= at <= end - @text.size and lacks(folded(text), @text, candidate, at)

    stretch = chars.whole_chars(text[at..], min(2 * @text.size, end - at))
    proof folding.aligned_part(text, at, at + stretch.size)

    prove if appears_at(folded(text), @text, at) { stretch.size >= @text.size } by {
      folding.aligned_match(text, @text, at)
    }

    if unicode.fold_simple(stretch).bytes.find_bytes(@text) is some(offset) { return at + offset }
    at = try @first_candidate(
      text.bytes,
      at + max(stretch.size - @text.size, 0) + 1,
      end - @text.size,
    )
  }
}

// Returns the first candidate from `from` to `last`.
simd fn Needle.first_candidate(self, bytes: [u8], from: Size, last: Int) -> Int? {
  require last <= bytes.size - padding
  claim if result is some(at) { from <= at <= last and @is_candidate(bytes, at) }
  claim every at in from..(result else last + 1) { not @is_candidate(bytes, at) }

  simd512.enable()
  offsets = @probes
  var wanted = [[u8(0); 64]; 4], fixed = [[u8(0); 64]; 4]
  for probe in 0..4 {
    invariant every done in 0..probe {
      every lane in 0..64 {
        wanted[done][lane] == @head[offsets[done]] and fixed[done][lane] == @fixed[offsets[done]]
      }
    }

    for lane in 0..64 { wanted[probe][lane] = @head[offsets[probe]] }
    for lane in 0..64 { fixed[probe][lane] = @fixed[offsets[probe]] }
  }

  var at = from
  while at <= last {
    stretch = bytes[at..at + padding]
    var differences = [u8(0); 64]
    for probe in 0..4 {
      invariant every lane in 0..64 {
        if @is_candidate(bytes, at + lane) { differences[lane] == 0 }
      }

      for lane in 0..64 {
        differences[lane] |= (stretch[offsets[probe] + lane] ^ wanted[probe][lane])
          & fixed[probe][lane]
      }
    }

    var places = masks.bitmask_x64(lane => differences[lane] == 0)
    while places != 0 {
      invariant every lane in 0..64 {
        if @is_candidate(bytes, at + lane) { has_bit(places, lane) }
      }

      lane = masks.first_set_bit(places)
      if at + lane > last { return none }
      if @has_head(stretch[lane..lane + head_size]) { return at + lane }
      places = masks.clear_first_set_bit(places)
    }

    at += 64
  }

  none
}

// Returns a bit for each of the 64 places from `at` that has the first and last probes.
pub inline fn Needle.likely_places(self, bytes: [u8], at: Size) -> u64 {
  claim every lane in 0..64 {
    if @is_candidate(bytes, at + lane) { has_bit(result, lane) }
  }

  stretch = bytes[at..at + padding]
  (first, last) = (@probes[0], @probes[3])
  masks.bitmask_x64(lane => {
    ((stretch[first + lane] ^ @head[first]) & @fixed[first])
        | ((stretch[last + lane] ^ @head[last]) & @fixed[last])
      == 0
  })
}

inline fn Needle.has_head(self, bytes: [u8]) -> Bool {
  require bytes.size == head_size
  claim result == @is_candidate(bytes, 0)

  masks.bitmask_x64(lane => (bytes[lane] ^ @head[lane]) & @fixed[lane] != 0) == 0
}
