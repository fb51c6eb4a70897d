// Part of a field's text, folded and with one space for each run of whitespace. A phrase is the
// same bytes wherever it's in that, however the text spaced it.
part proofs/squeezed

import unicode
import ./field as fields { Field }
import ./proofs/folding { is_word }
import ./phrase { has_phrase_at, has_word, phrase_end, word_end }
import ./whitespace { has_space_at, is_unspaced, run_end }

// `places` says where each byte came from in the searched text, and lastly where the part ends.
pub data Squeezed { bytes: List<u8>, places: List<Int> }

pub spec fn Squeezed.is_of(self, text: [u8]) -> Bool { are_steps(@bytes, @places, text) }

// Squeezes from..to of the searched text, and the rest of any whitespace that `to` is in.
pub fn Squeezed.new(field: Field, from: Size, to: Size) -> Squeezed {
  spec text = field.folded_bytes()

  proved require to <= text.size
  claim result.is_of(text) and result.places[0] == from and result.places[result.bytes.size] >= to

  searched = field.searched()[..field.searched_size()]
  lower = unicode.fold_simple(searched[from..to])
  proof fields.unresized_folds_alike(field.bytes())
  proof folding.aligned_part(searched, from, to)
  proof whitespace.folding_keeps_spaces(searched)
  var bytes = List<u8>(), places: List<Int> = [from], at = from
  bytes.reserve(to - from)
  places.reserve(to - from)
  while at < to {
    // Each byte so far stands for one byte of the text, or for a whole run of whitespace.
    invariant are_steps(bytes, places, text)
    invariant from <= at and places[0] == from and places[bytes.size] == at

    proof whitespace.runs_end_alike(searched, text, at)
    gap_end = whitespace.skip_each(searched, at)
    (byte, next) = if gap_end > at { (u8(' '), gap_end) } else { (lower[at - from], at + 1) }
    bytes.push(byte)
    places.push(next)
    at = next
  }

  Squeezed { bytes, places }
}
