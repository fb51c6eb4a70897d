// Cuts a text between its characters.

// Does what `first_bytes` does, and claims that it leaves out no character that fits. It can't just
// call that, since the release of a program that adds this package doesn't look inside std.
pub inline fn whole_chars(text: Str, limit: Int) -> Str {
  claim result.size <= max(limit, 0) and text.is_boundary(result.size)
  claim result == text[..result.size]
  claim every at in result.size + 1..limit + 1 { not text.is_boundary(at) }

  var end = limit.clamp(0, text.size)
  while not text.is_boundary(end) { end -= 1 }
  text[..end]
}
