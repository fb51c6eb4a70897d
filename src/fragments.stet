// A fragment is three consecutive characters, packed into a u64 at 21 bits each.

const fragment_chars = 3

// Drops a fragment's first character, and adds one at its end.
inline fn shift_in(fragment: u64, next: Char) -> u64 {
  ((fragment & ((1 << 42) - 1)) << 21) | u64(Int(next))
}

// A fragment stands for its three characters, whatever came before them.
pub proof fn packing_is_exact(earlier: u64, a: [Char; 3], other_earlier: u64, b: [Char; 3]) {
  spec packed_a = shift_in(shift_in(shift_in(earlier, a[0]), a[1]), a[2])
  spec packed_b = shift_in(shift_in(shift_in(other_earlier, b[0]), b[1]), b[2])

  claim (packed_a == packed_b) == (a[0] == b[0] and a[1] == b[1] and a[2] == b[2])
}

// Visits a text's fragments in order, with repeats. A text of under three characters has none.
pub inline fn for_each(text: Str, visit: fn(u64)) {
  var fragment: u64 = 0, missing = fragment_chars - 1
  for next in text.chars {
    fragment = shift_in(fragment, next)
    if missing > 0 { missing -= 1 } else { visit(fragment) }
  }
}

// Returns the part of a text whose fragments are touched by an edit of start..end. That's the range
// and up to two characters on each side.
pub fn touched_by(text: Str, start: Int, end: Int) -> Str {
  require 0 <= start <= end <= text.size, text.is_boundary(start), text.is_boundary(end)

  var before = text[..start], after = text[end..]
  for _ in 1..fragment_chars {
    _ = before.next_back()
    _ = after.next_char()
  }

  text[before.size..text.size - after.size]
}

expect touched_by("abcdefg", 3, 4) == "bcdef"
expect touched_by("a日本語のb", 7, 7) == "日本語の"
expect touched_by("ab", 1, 1) == "ab"
