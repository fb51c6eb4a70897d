// Why a passage has every word.
part of query

pub spec fn has_all(text: [u8], words: [Term]) -> Bool {
  every word in words { text.contains(word.bytes()) }
}

spec fn has_inside(text: [u8], word: [u8], start: Int, end: Int) -> Bool {
  any at in start..end - word.size + 1 { appears_at(text, word, at) }
}

spec fn has_all_inside(text: [u8], words: [Term], start: Int, end: Int) -> Bool {
  every word in words { has_inside(text, word.bytes(), start, end) }
}

// Each start is -1, or else a match of its word that's over by `end`.
spec fn are_matches(starts: [Int], text: [u8], words: [Term], end: Int) -> Bool {
  starts.size == words.size and every number, word in words {
    starts[number] == -1
      or appears_at(text, word.bytes(), starts[number])
        and starts[number] + word.bytes().size <= end
  }
}

proof fn phrase_has_words(words: [[u8]]) {
  claim every word in words { words.join(" ").contains(word) }

  if words.size > 1 {
    (earlier, last) = (words[..words.size - 1], words[words.size - 1])
    phrase_has_words(earlier)
    phrase = words.join(" ")
    prove appears_at(phrase, last, phrase.size - last.size)
      and appears_at(phrase, earlier.join(" "), 0)
    prove every word in earlier { phrase.contains(word) } by {
      has_part_of_match(phrase, earlier.join(" "), word, 0)
    }
  } else if words.size == 1 {
    prove appears_at(words.join(" "), words[0], 0)
  }
}

proof fn has_part_of_match(text: [u8], phrase: [u8], word: [u8], at: Int) {
  require appears_at(text, phrase, at), phrase.contains(word)
  claim has_inside(text, word, at, at + phrase.size) and text.contains(word)

  offset = phrase.find_bytes(word) else 0
  prove appears_at(phrase, word, offset)
  prove appears_at(text, word, at + offset)
}

// The longest word is the whole phrase.
proof fn phrase_has_all(text: [u8], phrase: [u8], words: [Term], at: Int) {
  require has_all(phrase, words), words.size > 0, words[0].bytes().size == phrase.size
  require appears_at(text, words[0].bytes(), at)
  claim has_all(text, words) and appears_at(text, phrase, at)

  prove phrase.contains(words[0].bytes())
  prove phrase == words[0].bytes()
  prove every word in words { text.contains(word.bytes()) } by {
    has_part_of_match(text, phrase, word.bytes(), at)
  }
}

proof fn cluster_has_all(padded: [u8], text: [u8], words: [Term], span: Span) {
  require buffer.is_padded(padded, text), span.end <= text.size
  require has_all_inside(padded, words, span.start, span.end)
  claim has_all_inside(text, words, span.start, span.end) and has_all(text, words)

  prove every word in words { has_inside(text, word.bytes(), span.start, span.end) } by {
    fields.padding_has_no_say(padded, text, word.bytes())
  }
}

proof fn terms_keep_words(terms: [Term], sorted: [[u8]], unsorted: [[u8]], words: [[u8]]) {
  require terms.size == sorted.size, every number, term in terms { term.bytes() == sorted[number] }
  require is_permutation(sorted, unsorted), unsorted == words
  claim is_permutation(terms.map(term => term.bytes()), words)

  prove terms.map(term => term.bytes()) == sorted
}
