// Why a text has a phrase just where its squeezed bytes have the words with single spaces.
part of squeezed

spec fn are_steps(bytes: [u8], places: [Int], text: [u8]) -> Bool {
  places.size == bytes.size + 1 and every number in 0..bytes.size {
    is_step(text, places[number], bytes[number], places[number + 1])
  }
}

// The byte stands for at..next of the text.
spec fn is_step(text: [u8], at: Int, byte: u8, next: Int) -> Bool {
  opaque

  claim if result { 0 <= at < next <= text.size }

  0 <= at < text.size
    and if has_space_at(text, at) {
      byte == ' ' and next == run_end(text, at)
    } else {
      byte == text[at] and next == at + 1
    }
}

proof fn takes_step(part: Squeezed, text: [u8], number: Int) {
  require part.is_of(text), 0 <= number < part.bytes.size

  spec (at, next) = (part.places[number], part.places[number + 1])

  claim 0 <= at < next <= text.size and (part.bytes[number] == ' ') == has_space_at(text, at)
  claim if has_space_at(text, at) {
    next == run_end(text, at)
  } else {
    part.bytes[number] == text[at] and next == at + 1
  }
}

pub spec fn are_unspaced_words(words: [[u8]]) -> Bool {
  words.size > 0 and every word in words { is_word(word) and is_unspaced(word) }
}

proof fn keeps_word(part: Squeezed, text: [u8], word: [u8], first: Int, size: Int) {
  require part.is_of(text), 0 <= first <= part.bytes.size, 0 <= size <= word.size

  spec start = part.places[first]

  require appears_at(text, word, start), start + word.size <= part.places[part.bytes.size]
  require every at in start..start + word.size { not has_space_at(text, at) }
  decreases size

  claim appears_at(part.bytes, word[..size], first) and part.places[first + size] == start + size

  if size > 0 { keeps_word(part, text, word, first, size - 1) }
}

proof fn makes_no_word(part: Squeezed, text: [u8], word: [u8], first: Int, size: Int) {
  require part.is_of(text), appears_at(part.bytes, word, first), is_unspaced(word)
  require 0 < size <= word.size
  decreases size
  claim appears_at(text, word[..size], part.places[first])
  claim part.places[first + size] == part.places[first] + size

  if size > 1 { makes_no_word(part, text, word, first, size - 1) }
}

proof fn keeps_phrase(part: Squeezed, text: [u8], words: [[u8]], first: Int, count: Int) {
  require part.is_of(text), are_unspaced_words(words), is_utf8(text)
  require 0 <= first < part.bytes.size, 0 < count <= words.size

  spec (start, joined) = (part.places[first], words[..count].join(" "))

  require has_phrase_at(text, words, start)
  require phrase_end(text, words, start) <= part.places[part.bytes.size]
  decreases count

  claim appears_at(part.bytes, joined, first)
    and part.places[first + joined.size] == word_end(text, words, start, count - 1)

  word = words[count - 1]
  at = phrase.word_start(text, words, start, count - 1)
  prove word_end(text, words, start, count - 1) <= phrase_end(text, words, start)

  whitespace.match_is_unspaced(text, word, at)
  if count == 1 {
    keeps_word(part, text, word, first, word.size)
  } else {
    keeps_phrase(part, text, words, first, count - 1)
    gap = first + words[..count - 1].join(" ").size
    takes_step(part, text, gap)
    keeps_word(part, text, word, gap + 1, word.size)
  }
}

proof fn makes_no_phrase(part: Squeezed, text: [u8], words: [[u8]], first: Int, count: Int) {
  require part.is_of(text), are_unspaced_words(words)
  require 0 <= first < part.bytes.size, 0 < count <= words.size

  spec (start, joined) = (part.places[first], words[..count].join(" "))

  require appears_at(part.bytes, joined, first)
  decreases count

  claim every number in 0..count { has_word(text, words, start, number) }
  claim part.places[first + joined.size] == word_end(text, words, start, count - 1)

  word = words[count - 1]
  if count == 1 {
    makes_no_word(part, text, word, first, word.size)
  } else {
    makes_no_phrase(part, text, words, first, count - 1)
    gap = first + words[..count - 1].join(" ").size
    makes_no_word(part, text, word, gap + 1, word.size)
  }
}

// A phrase starts where the bytes have its words, and stand for little enough of the text.
pub proof fn finds_phrase(part: Squeezed, text: [u8], words: [[u8]], first: Int) {
  require part.is_of(text), are_unspaced_words(words), is_utf8(text), 0 <= first < part.bytes.size

  spec (start, joined) = (part.places[first], words.join(" "))

  require min(start + joined.size + 60, text.size) <= part.places[part.bytes.size]

  claim has_phrase_at(text, words, start)
    == (appears_at(part.bytes, joined, first)
      and part.places[first + joined.size] - start <= joined.size + 60)
  claim if appears_at(part.bytes, joined, first) {
    part.places[first + joined.size] == phrase_end(text, words, start)
  }

  if has_phrase_at(text, words, start) { keeps_phrase(part, text, words, first, words.size) }

  if appears_at(part.bytes, joined, first) { makes_no_phrase(part, text, words, first, words.size) }
}

pub proof fn skips_no_phrase(part: Squeezed, text: [u8], words: [[u8]], number: Int) {
  require part.is_of(text), are_unspaced_words(words), is_utf8(text), 0 <= number < part.bytes.size
  claim every at in part.places[number] + 1..part.places[number + 1] {
    not has_phrase_at(text, words, at)
  } by {
    if has_phrase_at(text, words, at) {
      utf8_match(text, words[0], at)
      whitespace.run_stops(text, part.places[number], at)
    }
  }
}
