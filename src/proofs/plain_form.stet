// Why a plain form keeps a text's matches, and the order of its places.
part of plain_form

// A text that has a word in some case has its plain form too.
proof fn keeps_match(text: [u8], word: [u8]) {
  require is_utf8(text), is_utf8(word), word.size > 0, spelling.are_unspaced(utf8_chars(word))
  require folded(text).contains(folded(word))
  claim plain(text).contains(plain(word))

  spelling.ignores_case(text)
  spelling.ignores_case(word)  // So the folded texts can stand in for both.
  spelling.adds_no_space(word)
  prove every at in 0..folded(text).size {
    if appears_at(folded(text), folded(word), at) { plain(text).contains(plain(word)) }
  } by {
    utf8_match(folded(text), folded(word), at)
    spelling.respells_part(folded(text), at, at + folded(word).size)
    hyphens.keeps_word(respelled(text), respelled(word), spelled_place(folded(text), at))
  }
}

pub proof fn keeps_matches(title: Str, body: Str, words: [Str]) {
  require every word in words { word.size > 0 and spelling.are_unspaced(utf8_chars(word)) }
  claim if every word in words {
    folded(title).contains(folded(word)) or folded(body).contains(folded(word))
  } {
    every form in plain_words(words) { plain(title).contains(form) or plain(body).contains(form) }
  } by {
    prove every word in words {
      plain(title).contains(plain(word)) or plain(body).contains(plain(word))
    } by {
      keeps_match(if folded(title).contains(folded(word)) { title } else { body }, word)
    }
  }
}

pub proof fn places_keep_order(text: [u8], first: Int, second: Int) {
  require is_utf8(text), folding.is_range(text, first, second)
  claim plain_place(text, first) <= plain_place(text, second) <= plain(text).size

  spelling.respells_part(text, first, second)
  hyphens.keeps_part(respelled(text), spelled_place(text, first), spelled_place(text, second))
}
