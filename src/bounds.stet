// Where the sections of a text start and end. Section n is the bytes bounds[n]..bounds[n + 1].

// Returns the numbers of the nearest bounds that are `margin` or more before `start` and after
// `end`. An end of the text will do where there's no such bound.
pub fn around(bounds: [Int], start: Int, end: Int, margin: Int) -> (Int, Int) {
  claim 0 <= result.0 <= result.1 < bounds.size
  claim result.0 == 0 or bounds[result.0] <= start - margin
  claim result.1 == bounds.size - 1 or bounds[result.1] >= end + margin

  (from, to) = (start - margin, end + margin)
  first = bounds[1..].partition_point(bound => bound <= from)
  (first, first + bounds[first..bounds.size - 1].partition_point(bound => bound < to))
}

// Replaces the sections first..last with those between the `added` bounds, which start where they
// did, and moves the later ones to follow.
pub fn replace_sections(edit bounds: List<Int>, first: Int, last: Int, take added: List<Int>) {
  proved require 0 <= first <= last < bounds.size
  claim is_replaced(bounds, old bounds, first, last, old added)

  growth = added[added.size - 1] - bounds[last]
  for edit bound in bounds[last + 1..] { bound += growth }
  old_size = bounds.size
  bounds.replace_range(first, last + 1, added)

  // A list that shrinks gives back its room each time that it passes a power of two.
  if bounds.size.bit_width() < old_size.bit_width() { bounds.shrink_to_fit() }
}

pub spec fn is_replaced(bounds: [Int], before: [Int], first: Int, last: Int, added: [Int]) -> Bool {
  if not (0 <= first <= last < before.size and added.size > 0) { return false }
  shift = first + added.size - 1 - last
  bounds.size == before.size + shift and every number, bound in bounds {
    if number < first {
      bound == before[number]
    } else if number < first + added.size {
      bound == added[number - first]
    } else {
      bound == before[number - shift] + added[added.size - 1] - before[last]
    }
  }
}

pub spec fn are_in_order(bounds: [Int]) -> Bool {
  every later in 0..bounds.size {
    every earlier in 0..later { bounds[earlier] <= bounds[later] }
  }
}
