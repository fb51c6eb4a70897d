// A text that can be edited, and searched in any case.
part proofs/field

import unicode
import ./buffer { Buffer, Head, is_padded }
import ./cases
import ./counts { Counts }
import ./chars
import ./proofs/folding { drift, is_aligned, is_range, resizes_at }
import ./fragments { Bucket, count_in }
import ./text_key { TextKey }
import ./landmarks { Landmark, Landmarks, Offset, is_moved }
import ./proofs/marks
import ./needle { Needle, is_first_match, lacks, padding }
import ./sieve { Clues, Marks, Sieve }

// A field is built again once it has lost this many more bytes than it still has.
const removal_slack = 1024

// Folding changes the size of a few characters, such as the ohm sign, and a Needle can't match
// those. A text that has one is searched in a copy where they're folded already. A landmark says
// where one such character ends in each text.
type FoldedCopy { buffer: Buffer, landmarks: Landmarks }

// Few fields have a copy, so it's boxed. The sieve is of the text that's searched.
pub type Field {
  pub readonly original: Buffer,
  folded: Box<FoldedCopy>? = none,
  pub readonly sieve: Sieve,
  removed: Int = 0,                // How many bytes edits have removed since the field was built.
  has_dropped_copy: Bool = false,  // Whether an edit has done that since then.
}
  claim are_landmarks_of(landmarks_of(@folded), @original.bytes())
  claim if @folded is some(folded) { folded.buffer.bytes() == unresized(@original.bytes()) }
  claim @sieve.is_in_step() and @sieve.text == unresized(@original.bytes())

// The bytes start..end of a text.
pub data Span { start: Int, end: Int }

// A folded word, made ready to be looked for in any field.
pub type Term { pub readonly needle: Needle, clues: Clues }
  claim @clues.needed.are_shown(@needle.text, 0) and @clues.choices.is_empty()

pub fn Term.new(text: Str) -> Term {
  require not text.is_empty()
  proved require folding.is_word(text)
  claim result.bytes() == text.bytes

  var needed = Marks.new()
  start = chars.whole_chars(text, sieve.overlap)
  needed.add(start)
  Term { needle: Needle.new(text), clues: Clues { needed } }
}

pub inline fn Term.text(self) -> Str { @needle.text }

pub spec fn Term.bytes(self) -> [u8] { @needle.text.bytes }

pub spec fn texts_of(terms: [Term]) -> [[u8]] { terms.map(term => term.bytes()) }

// Fields that share a Head need different keys.
pub fn Field.new(text: Str, key: TextKey) -> Field {
  claim result.bytes() == text.bytes and result.original.key == key

  var field = Field.unsieved(text, key)
  field.sieve.build(searched_in(field.original, field.folded))
  field
}

// Also adds the text's fragments to `counts`.
pub fn Field.counted(text: Str, key: TextKey, edit counts: Counts) -> Field {
  claim result.bytes() == text.bytes and result.original.key == key
  claim every bucket: Bucket {
    counts.of(bucket) == (old counts).of(bucket) + count_in(text, bucket)
  }

  var field = Field.unsieved(text, key)
  proof unresized_folds_alike(text)
  proof fragments.codes_ignore_case(text)
  field.sieve.build_and_count(searched_in(field.original, field.folded), edit counts)
  field
}

inline fn Field.unsieved(text: Str, key: TextKey) -> Field {
  claim result.bytes() == text.bytes and result.original.key == key and result.sieve.is_unbuilt()

  original = Buffer.new(text, key)
  if cases.find_resized(text, 0) is none {
    proof aligned_is_unresized(text)
    return Field { original, sieve: Sieve.new(text) }
  }

  (folded, landmarks) = fold_resized(text)
  Field {
    original,
    sieve: Sieve.new(folded),
    folded: Box.of(FoldedCopy { buffer: Buffer.new(folded, key), landmarks }),
  }
}

// The text that a field's sieve is of. This takes the other parts, so that the sieve can be edited.
inline fn searched_in(original: Buffer, folded: Box<FoldedCopy>?) -> Str {
  if folded is some(kept) { kept.buffer.text() } else { original.text() }
}

fn fold_resized(text: Str) -> (Text, Landmarks) {
  claim result.0.bytes == unresized(text) and are_landmarks_of(result.1.all(), text)

  var folded = "", landmarks = Landmarks.new(), done = 0
  while cases.find_resized(text, done) is some(at) {
    invariant text.is_boundary(done) and folded.bytes == unresized(text.bytes[..done])

    proof passes_aligned(landmarks.all(), text, done, at)
    proof passes_resized(text, at)
    (character, size) = text.bytes.decode_char(at) else panic("a character starts there")
    folded.add(text[done..at])
    proof folding.folds_char(character)
    prove Int(character) == utf8_point(text, at)
    folded.push_char(unicode.fold_char(character))
    done = at + size
    spec earlier = landmarks.all()
    landmarks.push(Offset { original: done, searched: folded.size })
    proof adds_landmark(earlier, landmarks.all(), text, at)
  }

  proof passes_aligned(landmarks.all(), text, done, text.size)
  folded.add(text[done..])
  (folded, landmarks)
}

pub spec fn Field.bytes(self) -> [u8] { @original.bytes() }

pub spec fn Field.folded_bytes(self) -> [u8] { unicode.folded(@bytes()) }

// The text has this folded word, in any case.
pub spec fn Field.has(self, word: [u8]) -> Bool { @folded_bytes().contains(word) }

pub inline fn Field.text(self) -> Str { @original.text() }

// The text that's searched, and its padding.
pub inline fn Field.searched(self) -> Str {
  claim is_padded(result, unresized(@bytes()))
  claim is_aligned(result) and is_padded(unicode.folded(result), @folded_bytes())

  proof searched_text_is_right(landmarks_of(@folded), @bytes())
  prove every padded: List<u8> {
    if is_padded(padded, unresized(@bytes())) {
      is_aligned(padded) and is_padded(unicode.folded(padded), @folded_bytes())
    }
  } by {
    padding_is_aligned(padded, unresized(@bytes()))
  }

  if @folded is some(folded) { folded.buffer.padded() } else { @original.padded() }
}

pub inline fn Field.searched_size(self) -> Int { @searched().size - padding }

// Returns the first match at or after `from` in the searched text.
pub fn Field.find(self, term: Term, from: Size = 0) -> Span? {
  spec text = @folded_bytes()
  spec word = term.bytes()

  claim is_first_match(result?.start, text, word, from, text.size)
  claim if result is some(span) { span.end == span.start + word.size }
  claim if from == 0 { (result is not none) == @has(word) }

  size = @searched_size()
  proof matches_are_offered(self, term)
  for (start, end) in @sieve.ranges(term.clues, from, size, match_size: term.text().size) {
    invariant _rest.size == size and from <= _rest.from and lacks(text, word, from, _rest.from)

    last_end = min(end + term.text().size - 1, size)
    found = term.needle.find(@searched(), start, last_end) else continue
    return Span { start: found, end: found + term.text().size }
  }

  none
}

// Converts a character boundary in the text to the same one in the searched text.
pub inline fn Field.to_searched(self, at: Int) -> Int {
  claim if @bytes().is_boundary(at) { result == at + drift(@bytes(), at) }

  passed = if @folded is some(folded) { count_passed(folded.landmarks, at) } else { 0 }
  proof if @bytes().is_boundary(at) {
    drift_since_landmark(landmarks_of(@folded), @bytes(), passed, at)
  }

  nearest = @last_landmark(passed)
  nearest.searched + (at - nearest.original)
}

// Converts a character boundary in the searched text to the same one in the text.
pub inline fn Field.to_original(self, at: Int) -> Int {
  claim if @folded_bytes().is_boundary(at) { result == folding.origin(@bytes(), at) }

  passed = if @folded is some(folded) { count_passed_in_copy(folded.landmarks, at) } else { 0 }
  proof if @folded_bytes().is_boundary(at) {
    landmarks_keep_order(landmarks_of(@folded), @bytes(), folding.origin(@bytes(), at))
    drift_since_landmark(landmarks_of(@folded), @bytes(), passed, folding.origin(@bytes(), at))
  }

  nearest = @last_landmark(passed)
  nearest.original + (at - nearest.searched)
}

// Returns the last of the first `count` landmarks, or the start of both texts if that's none.
inline fn Field.last_landmark(self, count: Int) -> Offset {
  proved require count <= landmarks_of(@folded).size

  if count > 0 and @folded is some(folded) { folded.landmarks.get(count - 1) } else { Offset {} }
}

// Replaces the bytes start..end of the text.
pub fn Field.replace_range(edit self, start: Int, end: Int, replacement: Str, edit head: Head) {
  proved require head.is_true_to(@original) and is_range(@bytes(), start, end)
  claim @bytes() == (old self).bytes()[..start] + replacement.bytes + (old self).bytes()[end..]
  claim @original.key == old @original.key and head.is_true_to(@original)
  claim head.key == @original.key or identical(head, old head)

  spec before = @bytes()
  searched_span = Span { start: @to_searched(start), end: @to_searched(end) }
  kept_after = @searched_size() - searched_span.end
  proof searched_text_is_right(landmarks_of(@folded), before)
  proof unresized_edit(before, start, end, replacement)
  if @folded is none and cases.find_resized(replacement, 0) is not none {
    buffer = Buffer.new(@original.text(), @original.key)
    @folded = Box.of(FoldedCopy { buffer, landmarks: Landmarks.new() })
  }

  if edit @folded is some(folded) {
    replace_in_copy(
      edit folded.buffer,
      edit folded.landmarks,
      proof_only(before),
      Span { start, end },
      searched_span,
      replacement,
    )

    // A status line may bring such a character back again and again, so a second copy is kept.
    if folded.landmarks.count() == 0 and not @has_dropped_copy {
      (@folded, @has_dropped_copy) = (none, true)
    }
  } else {
    proof stays_aligned(before, start, end, replacement)
  }

  @original.replace_range(start, end, replacement, edit head)
  searched = searched_in(@original, @folded)
  proof searched_text_is_right(landmarks_of(@folded), @original.bytes())
  prove searched.bytes == unresized(@original.bytes())
  @sieve.update(searched, searched_span.start, searched_span.end, searched.size - kept_after)
  @removed += end - start
  if @removed > @text().size + removal_slack { @rebuild(edit head) }
}

// Gives back the room that removed text took, which an edit never does. This reads fewer bytes than
// were removed, so on average it adds only a little to the cost of each.
fn Field.rebuild(edit self, edit head: Head) {
  claim @bytes() == (old self).bytes() and @original.key == old @original.key
  claim head.is_true_to(@original) and (head.key == @original.key or identical(head, old head))

  head.release(@original)
  self = Field.new(@text(), @original.key)
}

// Makes an edit of `span` of the text `before`. That's `searched_span` in the copy.
fn replace_in_copy(
  edit folded: Buffer,
  edit landmarks: Landmarks,
  before: ProofOnly<List<u8>>,
  span: Span,
  searched_span: Span,
  replacement: Str,
) {
  spec after = before[..span.start] + replacement.bytes + before[span.end..]

  proved require is_utf8(before) and is_range(before, span.start, span.end)
  proved require are_landmarks_of(landmarks.all(), before) and folded.bytes() == unresized(before)
  proved require searched_span.start == span.start + drift(before, span.start)
  proved require searched_span.end == span.end + drift(before, span.end)
  claim are_landmarks_of(landmarks.all(), after)
  claim folded.bytes() == unresized(after)

  proof unresized_edit(before, span.start, span.end, replacement)
  var (folded_replacement, added) = fold_resized(replacement)
  folded.replace_without_head(searched_span.start, searched_span.end, folded_replacement)
  prove folded.bytes() == unresized(after)

  first_replaced = count_passed(landmarks, span.start)
  first_after = count_passed(landmarks, span.end)
  growth = Offset {
    original: replacement.size - (span.end - span.start),
    searched: folded_replacement.size - (searched_span.end - searched_span.start),
  }

  // The landmarks are split where the text is, and the three parts are then joined as it is.
  proof landmarks_split(landmarks.all(), before, first_replaced, span.start)
  proof landmarks_split(landmarks.all(), before, first_after, span.end)
  spec (kept, unmoved, unmoved_added) =
    (landmarks.all()[..first_replaced], landmarks.all()[first_after..], added.all())
  added.move_by(Offset { original: span.start, searched: searched_span.start })
  landmarks.replace_range(first_replaced, first_after, added, growth)
  spec moved = landmarks.all()[first_replaced + added.all().size..]
  prove landmarks.all() == kept + added.all() + moved
  proof {
    landmarks_move(
      moved,
      unmoved,
      before[span.end..],
      span.end,
      searched_span.end,
      growth.original,
      growth.searched,
    )
    landmarks_move(added.all(), unmoved_added, replacement, 0, 0, span.start, searched_span.start)
    landmarks_join(kept, added.all(), before[..span.start], replacement)
    folding.folds_join(before[..span.start], replacement)
    landmarks_join(
      kept + added.all(),
      moved,
      before[..span.start] + replacement.bytes,
      before[span.end..],
    )
  }
}

// Returns how many landmarks are at or before this place in the text itself.
inline fn count_passed(landmarks: Landmarks, at: Int) -> Int {
  proved require is_in_order(landmarks.all())
  claim has_passed(landmarks.all(), result, at)

  landmarks.count().partition_point(number => landmarks.get(number).original <= at)
}

// The same, for a place in the searched text.
inline fn count_passed_in_copy(landmarks: Landmarks, at: Int) -> Int {
  claim 0 <= result <= landmarks.all().size
  claim result == 0 or landmarks.all()[result - 1].searched <= at
  claim result == landmarks.all().size or landmarks.all()[result].searched > at

  landmarks.count().partition_point(number => landmarks.get(number).searched <= at)
}
