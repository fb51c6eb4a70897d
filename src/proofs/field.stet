// Why a field's copy and its landmarks stay in step with its text.
part of field

// The text with just those characters folded whose size that changes.
pub spec fn unresized(text: [u8]) -> [u8] {
  opaque

  decreases text.size

  if text.size == 0 or not utf8_whole(text, 0) { return [] }
  width = utf8_width(text[0])
  first = if resizes_at(text, 0) { unicode.folded(text[..width]) } else { text[..width] }
  first + unresized(text[width..])
}

// The landmarks are true, and there's one for each resized character.
spec fn are_landmarks_of(landmarks: [Landmark], text: [u8]) -> Bool {
  are_landmarks_from(landmarks, text, 0, 0)
}

// The same, for a part that starts at `original` in the text, and at `searched` in the copy.
spec fn are_landmarks_from(
  landmarks: [Landmark],
  text: [u8],
  original: Int,
  searched: Int,
) -> Bool {
  is_in_order(landmarks)
    and (every landmark in landmarks { is_true_of(landmark, text, original, searched) })
    and every at in 0..text.size {
      if resizes_at(text, at) {
        has_landmark(landmarks, original + at + utf8_width(text[at]))
      }
    }
}

spec fn is_in_order(landmarks: [Landmark]) -> Bool {
  every later in 0..landmarks.size {
    every earlier in 0..later { landmarks[earlier].original < landmarks[later].original }
  }
}

spec fn is_true_of(landmark: Landmark, text: [u8], original: Int, searched: Int) -> Bool {
  at = landmark.original - original
  at > 0 and text.is_boundary(at) and landmark.searched - searched == at + drift(text, at)
}

spec fn has_landmark(landmarks: [Landmark], at: Int) -> Bool {
  any landmark in landmarks { landmark.original == at }
}

// The first `passed` landmarks are those up to `at`.
spec fn has_passed(landmarks: [Landmark], passed: Int, at: Int) -> Bool {
  0 <= passed <= landmarks.size
    and every number, landmark in landmarks { (number < passed) == (landmark.original <= at) }
}

spec fn landmarks_of(folded: Box<FoldedCopy>?) -> [Landmark] {
  if folded is some(kept) { kept.landmarks.all() } else { [] }
}

proof fn unresized_join(first: [u8], second: [u8]) {
  require is_utf8(first)
  decreases first.size
  claim unresized(first + second) == unresized(first) + unresized(second)

  if first.size > 0 {
    utf8_rest(first)
    width = utf8_width(first[0])
    unresized_join(first[width..], second)
  }
}

proof fn aligned_is_unresized(text: [u8]) {
  require is_aligned(text)
  decreases text.size
  claim unresized(text) == text

  if text.size > 0 {
    width = utf8_width(text[0])
    aligned_is_unresized(text[width..])
  }
}

// A search of the copy finds what a search of the folded text would, and in the same places.
pub proof fn unresized_folds_alike(text: [u8]) {
  require is_utf8(text)
  decreases text.size
  claim is_aligned(unresized(text)) and unicode.folded(unresized(text)) == unicode.folded(text)
  claim unresized(text).size == unicode.folded(text).size

  if text.size > 0 {
    folding.decodes(text, 0)
    width = utf8_width(text[0])
    folding.folds_cut(text, width)
    unresized_folds_alike(text[width..])
    point = utf8_point(text, 0)
    folding.folds_point(point)
    kept = if resizes_at(text, 0) { folding.fold_point(point) } else { point }
    folding.aligned_point(kept)
    folding.aligned_join(utf8_of(kept), unresized(text[width..]))
    folding.folds_join(utf8_of(kept), unresized(text[width..]))
  }
}

proof fn unresized_cut(text: [u8], at: Int) {
  require is_utf8(text), text.is_boundary(at)
  claim is_utf8(text[..at]) and is_utf8(text[at..])
  claim unresized(text) == unresized(text[..at]) + unresized(text[at..])
  claim unresized(text[..at]).size == at + drift(text, at)
  claim unresized(text).is_boundary(at + drift(text, at))

  unresized_join(text[..at], text[at..])
  unresized_folds_alike(text[..at])
  unresized_folds_alike(text[at..])
}

proof fn unresized_edit(text: [u8], start: Int, end: Int, added: [u8]) {
  require is_utf8(text), is_utf8(added), is_range(text, start, end)
  claim is_range(unresized(text), start + drift(text, start), end + drift(text, end))
  claim unresized(text[..start] + added + text[end..])
    == unresized(text)[..start + drift(text, start)]
      + unresized(added)
      + unresized(text)[end + drift(text, end)..]
  claim is_utf8(text[..start]) and is_utf8(text[end..]) and is_utf8(unresized(added))
  claim unresized(added).size == unicode.folded(added).size

  unresized_cut(text, start)
  unresized_cut(text, end)
  folding.drift_keeps_order(text, start, end)
  unresized_folds_alike(added)
  unresized_join(text[..start], added)
}

proof fn searched_text_is_right(landmarks: [Landmark], text: [u8]) {
  require is_utf8(text), are_landmarks_of(landmarks, text)
  claim if landmarks.size == 0 { is_aligned(text) and unresized(text) == text }
  claim is_aligned(unresized(text)) and unicode.folded(unresized(text)) == unicode.folded(text)
  claim unresized(text).size == unicode.folded(text).size

  unresized_folds_alike(text)
}

proof fn padding_is_aligned(padded: [u8], text: [u8]) {
  require is_aligned(text), is_padded(padded, text)
  claim is_aligned(padded) and is_padded(unicode.folded(padded), unicode.folded(text))

  spaces = padded[text.size..]
  utf8_ascii(spaces)
  folding.folds_ascii(' ')
  folding.aligned_join(text, spaces)
  folding.aligned_cut(padded, text.size)
  prove every at in text.size..padded.size { unicode.folded(padded)[at] == ' ' } by {
    folding.aligned_char(padded, at)
  }
}

proof fn stays_aligned(text: [u8], start: Int, end: Int, added: [u8]) {
  require is_aligned(text), is_aligned(added), is_range(text, start, end)
  claim is_aligned(text[..start] + added + text[end..])
}

proof fn drift_since_landmark(landmarks: [Landmark], text: [u8], passed: Int, at: Int) {
  require is_utf8(text), are_landmarks_of(landmarks, text), text.is_boundary(at)
  require has_passed(landmarks, passed, at)
  claim drift(text, at)
    == if passed == 0 {
      0
    } else {
      landmarks[passed - 1].searched - landmarks[passed - 1].original
    }

  start = if passed == 0 { 0 } else { landmarks[passed - 1].original }

  folding.drift_is_steady(text, start, at)
}

proof fn landmarks_keep_order(landmarks: [Landmark], text: [u8], at: Int) {
  require is_utf8(text), are_landmarks_of(landmarks, text), text.is_boundary(at)
  claim every landmark in landmarks {
    (landmark.original <= at) == (landmark.searched <= folding.folded_place(text, at))
  } by {
    folding.places_keep_order(text, at, landmark.original)
  }
}

proof fn landmarks_split(landmarks: [Landmark], text: [u8], passed: Int, at: Int) {
  require is_utf8(text), are_landmarks_of(landmarks, text), text.is_boundary(at)
  require has_passed(landmarks, passed, at)
  claim are_landmarks_of(landmarks[..passed], text[..at])
  claim are_landmarks_from(landmarks[passed..], text[at..], at, at + drift(text, at))

  folding.join_keeps_drift(text[..at], text[at..])
}

proof fn landmarks_move(
  after: [Landmark],
  before: [Landmark],
  text: [u8],
  original: Int,
  searched: Int,
  growth: Int,
  searched_growth: Int,
) {
  require are_landmarks_from(before, text, original, searched)
  require is_moved(after, before, growth, searched_growth)
  claim are_landmarks_from(after, text, original + growth, searched + searched_growth)
}

proof fn landmarks_join(first: [Landmark], second: [Landmark], before: [u8], after: [u8]) {
  require is_utf8(before), is_utf8(after), are_landmarks_of(first, before)
  require are_landmarks_from(second, after, before.size, unicode.folded(before).size)
  claim are_landmarks_of(first + second, before + after)

  folding.join_keeps_drift(before, after)
}

// The steps of `fold_resized`, which first copies a run with no resized character.
proof fn passes_aligned(landmarks: [Landmark], text: [u8], done: Int, at: Int) {
  require is_utf8(text), is_range(text, done, at), are_landmarks_of(landmarks, text[..done])
  require every between in done..at { not resizes_at(text, between) }
  claim unresized(text[..at]) == unresized(text[..done]) + text[done..at]
  claim are_landmarks_of(landmarks, text[..at])

  aligned_is_unresized(text[done..at])
  unresized_join(text[..done], text[done..at])
  landmarks_join(landmarks, [], text[..done], text[done..at])
}

proof fn passes_resized(text: [u8], at: Int) {
  require is_utf8(text), resizes_at(text, at)
  claim unicode.is_scalar_value(folding.fold_point(utf8_point(text, at)))
  claim text.is_boundary(at + utf8_width(text[at]))
  claim unresized(text[..at + utf8_width(text[at])])
    == unresized(text[..at]) + utf8_of(folding.fold_point(utf8_point(text, at)))

  folding.decodes(text, at)
  character = text[at..at + utf8_width(text[at])]
  folding.folds_point(utf8_point(text, at))
  utf8_chars_cut(text, at)
  unresized_join(text[..at], character)
}

proof fn adds_landmark(before: [Landmark], after: [Landmark], text: [u8], at: Int) {
  require is_utf8(text), resizes_at(text, at), are_landmarks_of(before, text[..at])
  require after.size == before.size + 1 and after[..before.size] == before
  require after[before.size].original == at + utf8_width(text[at])
  require after[before.size].searched == unresized(text[..at + utf8_width(text[at])]).size
  claim are_landmarks_of(after, text[..at + utf8_width(text[at])])

  end = at + utf8_width(text[at])
  unresized_cut(text, end)
  folding.folds_join(text[..at], text[at..end])
  landmarks_join(before, after[before.size..], text[..at], text[at..end])
}

proof fn matches_are_offered(field: Field, term: Term) {
  claim every at in 0..field.folded_bytes().size + 1 {
    if appears_at(field.folded_bytes(), term.bytes(), at) { field.sieve.offers(term.clues, at) }
  } by {
    unresized_folds_alike(field.bytes())
    marks.match_shows(field.sieve.text, term.bytes(), at, sieve.overlap)
    sieve.offers_what_shows(field.sieve, term.clues, at)
  }
}

pub proof fn padding_has_no_say(padded: [u8], text: [u8], word: [u8]) {
  require is_padded(padded, text)
  claim every at in 0..text.size - word.size + 1 {
    appears_at(padded, word, at) == appears_at(text, word, at)
  }
}

pub proof fn matches_are_ranges(field: Field, words: [Term]) {
  claim every word in words {
    every at in 0..field.folded_bytes().size + 1 {
      if appears_at(field.folded_bytes(), word.bytes(), at) {
        is_range(field.folded_bytes(), at, at + word.bytes().size)
      }
    }
  } by {
    folding.folds_each_char(field.bytes())
    utf8_match(field.folded_bytes(), word.bytes(), at)
  }
}
