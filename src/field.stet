// A window's title or body, beside the case-folded copy that's indexed and searched.
import unicode
import ./buffer { Buffer, Head }

// Folding changes the size of a few characters, such as the ohm sign, which moves all that follows.
// A landmark says where one such character ends in each text.
type Landmark { original: Int, folded: Int }

pub type Field {
  pub readonly original: Buffer,
  pub readonly folded: Text,
  landmarks: List<Landmark>,
}

// Fields that share a Head need different keys.
pub fn Field.new(text: Str, key: Int = 0) -> Field {
  Field {
    original: Buffer.new(text, key),
    folded: unicode.fold_simple(text),
    landmarks: landmarks_in(text),
  }
}

pub inline fn Field.text(self) -> Str { @original.text() }

fn landmarks_in(text: Str) -> List<Landmark> {
  if text.bytes.is_ascii() { return [] }

  var landmarks = List<Landmark>(), original = 0, folded = 0
  for character in text.chars {
    folded_size = if character.utf8_size() == 1 {
      1
    } else {
      unicode.fold_char(character).utf8_size()
    }

    original += character.utf8_size()
    folded += folded_size
    if folded_size != character.utf8_size() { landmarks.push(Landmark { original, folded }) }
  }

  landmarks
}

// Converts a character boundary in `text` to the same one in `folded`.
pub fn Field.to_folded(self, at: Int) -> Int {
  passed = @landmarks.partition_point(landmark => landmark.original <= at)
  nearest = @landmarks[..passed].last() else return at
  nearest.folded + (at - nearest.original)
}

// Converts a character boundary in `folded` to the same one in `text`.
pub fn Field.to_original(self, at: Int) -> Int {
  passed = @landmarks.partition_point(landmark => landmark.folded <= at)
  nearest = @landmarks[..passed].last() else return at
  nearest.original + (at - nearest.folded)
}

// Replaces the bytes start..end of `text`, and folds only what's new.
pub fn Field.replace_range(edit self, start: Int, end: Int, replacement: Str, edit head: Head) {
  folded_start = @to_folded(start)
  folded_end = @to_folded(end)
  folded_replacement = unicode.fold_simple(replacement)
  @original.replace_range(start, end, replacement, edit head)
  @folded.replace_range(folded_start, folded_end, folded_replacement)

  first_replaced = @landmarks.partition_point(landmark => landmark.original <= start)
  first_after = @landmarks.partition_point(landmark => landmark.original <= end)
  growth = replacement.size - (end - start)
  folded_growth = folded_replacement.size - (folded_end - folded_start)
  move_by(edit @landmarks[first_after..], growth, folded_growth)

  var added = landmarks_in(replacement)
  move_by(edit added, start, folded_start)
  @landmarks.replace_range(first_replaced, first_after, added)
}

fn move_by(edit landmarks: [Landmark], original: Int, folded: Int) {
  for edit landmark in landmarks {
    landmark.original += original
    landmark.folded += folded
  }
}
