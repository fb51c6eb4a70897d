// Where the sections of a text start and end. Section n is the bytes bounds[n]..bounds[n + 1].

// Returns the numbers of the nearest bounds that are `margin` or more before `start` and after
// `end`. An end of the text will do where there's no such bound.
pub fn around(bounds: [Int], start: Int, end: Int, margin: Int) -> (Int, Int) {
  first = bounds[1..].partition_point(bound => bound <= start - margin)
  (first, first + bounds[first..bounds.size - 1].partition_point(bound => bound < end + margin))
}

// Replaces the sections first..last with those between the `added` bounds, which start where they
// did, and moves the later ones to follow.
pub fn replace_sections(edit bounds: List<Int>, first: Int, last: Int, take added: List<Int>) {
  growth = added[added.size - 1] - bounds[last]
  for edit bound in bounds[last + 1..] { bound += growth }
  old_size = bounds.size
  bounds.replace_range(first, last + 1, added)

  // A list that shrinks gives back its room each time that it passes a power of two.
  if bounds.size.bit_width() < old_size.bit_width() { bounds.shrink_to_fit() }
}
