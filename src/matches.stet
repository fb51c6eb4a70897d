// Finds every match of a pattern in linear time, however much the matches overlap. Calling
// `find_bytes` again after each one would read the whole pattern each time.

// Returns whether the pattern starts at each place of the text.
pub fn at_each_place(text: [u8], pattern: [u8]) -> List<Bool> {
  claim result.size == text.size
  claim every at in 0..text.size { result[at] == appears_at(text, pattern, at) }

  sizes = prefix_sizes(pattern + text)

  sizes[pattern.size..].map(size => size >= pattern.size)
}

// Returns how many bytes from each place on are the same as those at the start. This is known as
// the Z algorithm.
fn prefix_sizes(bytes: [u8]) -> List<Int> {
  claim result.size == bytes.size
  claim every at in 0..bytes.size { is_longest_prefix(bytes, at, result[at]) }

  // Of the copies of a prefix that have been found, start..end is the one that ends last.
  var sizes = List.filled(bytes.size, Int(bytes.size)), start = 0, end = 0
  for at in 1..bytes.size {
    invariant sizes.size == bytes.size and start < at and (start > 0 or end == 0)
    invariant has_prefix_at(bytes, start, end - start)
    invariant every earlier in 0..min(at, bytes.size) {
      is_longest_prefix(bytes, earlier, sizes[earlier])
    }

    // Inside that copy, the bytes go on as they did at the same place in the prefix.
    var size = if at < end { min(sizes[at - start], end - at) } else { 0 }
    while at + size < bytes.size and bytes[at + size] == bytes[size] { size += 1 }

    sizes[at] = size
    if at + size > end { (start, end) = (at, at + size) }
  }

  sizes
}

spec fn has_prefix_at(bytes: [u8], at: Int, size: Int) -> Bool {
  0 <= at <= at + size <= bytes.size
    and every offset in 0..size { bytes[at + offset] == bytes[offset] }
}

spec fn is_longest_prefix(bytes: [u8], at: Int, size: Int) -> Bool {
  has_prefix_at(bytes, at, size) and (at + size == bytes.size or bytes[at + size] != bytes[size])
}
