// What a forgiving finder compares: a text without its case, accents, ligatures or lone hyphens.
part proofs/plain_form

import unicode { folded }
import ./proofs/folding { is_word }
import ./hyphens { kept }
import ./spelling { respelled, spelled_place }

// A plain form is folded already, so a Field can search it as it does any text.
pub spec fn plain(text: [u8]) -> [u8] {
  claim folding.is_folded(result)

  spelling.is_folded(text)
  hyphens.keeps_folding(respelled(text), 0)
  kept(respelled(text), 0, respelled(text).size)
}

// How much of the plain form is given by the characters before the boundary `at`.
pub spec fn plain_place(text: [u8], at: Int) -> Int {
  kept(respelled(text), 0, spelled_place(text, at)).size
}

pub spec fn plain_words(words: [[u8]]) -> [[u8]] {
  words.map(word => plain(word)).filter(word => word.size > 0)
}

pub fn of(text: Str) -> Text {
  claim result.bytes == plain(text)

  var spelled = "", form = ""
  spelling.add_respelled(edit spelled, text)
  hyphens.add_kept(edit form, spelled, 0, spelled.size)
  form
}

// Returns the plain forms of the words in the order that they were typed, but for the empty ones.
pub fn words_of(typed: Str) -> List<Text> {
  claim result == plain_words(unicode.words(typed)) and every word in result { is_word(word) }

  var forms = List<Text>()
  for word in unicode.words(typed) {
    form = of(word)
    if not form.is_empty() { forms.push(form) }
  }

  forms
}
