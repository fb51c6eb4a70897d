import random
import sim

pub fn listed(landmarks: Landmarks) -> List<Offset> {
  List.filled_by(landmarks.count(), number => landmarks.get(number))
}

// Whether this many can be added without asking for memory.
pub fn has_room(edit landmarks: Landmarks, more: Size) -> Bool {
  sim.bytes_allocated(() => landmarks.stored.reserve(more)) == 0
}

fn any_offset(edit rng: random.Rng) -> Offset {
  Offset { original: rng.between(-99, 99), searched: rng.between(-99, 99) }
}

test "edits anywhere leave the landmarks that they would in a simple list" (seed: u64) {
  var rng = random.new(seed), landmarks = Landmarks.new(), expected = List<Offset>()
  for _ in 0..40 {
    var added = Landmarks.new()
    for _ in 0..rng.below(6) { added.push(any_offset(edit rng)) }
    added.move_by(any_offset(edit rng))

    first = rng.between(0, expected.size >> rng.below(4))
    (last, growth) = (min(first + rng.below(4), expected.size), any_offset(edit rng))
    landmarks.replace_range(first, last, added, growth)
    expected = expected[..first] + listed(added) + expected[last..].map(at => at.plus(growth))
    expect listed(landmarks) == expected
  }
}
