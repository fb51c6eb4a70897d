// Why the best passage is found, and has every word.
part of query

pub spec fn is_passage(span: Span, text: [u8], words: [[u8]]) -> Bool {
  words.size > 0
    and is_range(text, span.start, span.end)
    and has_all_inside(text, words, span.start, span.end)
}

spec fn are_marks_of(wanted: Marks, words: [[u8]]) -> Bool {
  every mark: Mark {
    if wanted.has(mark) {
      any word in words { has_mark(codes_of(word), mark) }
    }
  }
}

// No cluster from `from` on has a word before this one. If there's none, none starts before
// `limit`.
spec fn is_first_cluster(
  found: Span?,
  text: [u8],
  words: [[u8]],
  reach: Int,
  from: Int,
  limit: Int,
) -> Bool {
  span = found else return every at in from..limit { not is_cluster(text, words, at, reach) }
  is_passage(span, text, words)
    and 0 < span.end - span.start <= reach
    and every at in from..text.size {
      if is_cluster(text, words, at, reach) {
        every word in words { lacks(text, word, at, span.start) }
      }
    }
}

// Each start is -1, or else the first match of its word that could be in a cluster. Those are over
// by `end`, and no cluster ends before that.
spec fn is_leaping(
  starts: [Int],
  end: Int,
  text: [u8],
  words: [Term],
  reach: Int,
  from: Int,
  to: Int,
) -> Bool {
  starts.size == words.size
    and end <= to
    and text.is_boundary(end)
    and (every number, word in words {
      start = starts[number]
      start == -1
        or appears_at(text, word.bytes(), start)
          and start + word.bytes().size <= end
          and lacks(text, word.bytes(), max(end - reach, from), start)
    })
    and every at in from..end - reach { not is_cluster(text, texts_of(words), at, reach) }
}

proof fn leaps(
  starts: [Int],
  end: Int,
  text: [u8],
  words: [Term],
  reach: Int,
  from: Int,
  to: Int,
  number: Int,
  found: Int?,
) {
  require is_utf8(text), is_leaping(starts, end, text, words, reach, from, to)
  require 0 <= number < words.size, to <= text.size

  spec word = words[number].bytes()

  require is_first_match(found, text, word, max(end - reach, from), to)

  claim if found is some(start) {
    is_leaping(
      starts.with_item_at(number, start),
      max(end, start + word.size),
      text,
      words,
      reach,
      from,
      to,
    )
  } else {
    is_first_cluster(
      none,
      text,
      texts_of(words),
      reach,
      from,
      if to == text.size { to } else { to - reach },
    )
  }

  if found is some(start) { utf8_match(text, word, start) }
}

proof fn lands(
  starts: [Int],
  start: Int,
  end: Int,
  text: [u8],
  words: [Term],
  reach: Int,
  from: Int,
  to: Int,
) {
  require is_utf8(text), is_leaping(starts, end, text, words, reach, from, to), from >= 0
  require starts.has(start), every other in starts { other >= max(start, max(end - reach, from)) }
  require 0 <= start <= Int.max_value(), end <= Int.max_value()
  claim is_first_cluster(Span { start, end }, text, texts_of(words), reach, from, 0)

  first = starts.find(start) else 0
  utf8_match(text, words[first].bytes(), start)
}

pub proof fn has_typed_words(query: Query) {
  claim every word in query.texts() { query.typed.has(word) }
  claim every word in query.typed { query.texts().has(word) }
  claim query.words.size == 0 or query.typed.has(query.words[0].bytes())
  claim (query.words.size == 0) == (query.typed.size == 0)
  claim every word in query.typed { is_word(word) }
}

proof fn same_words_cluster_alike(
  found: Span?,
  text: [u8],
  words: [[u8]],
  others: [[u8]],
  reach: Int,
  from: Int,
) {
  require is_first_cluster(found, text, words, reach, from, text.size), others.size > 0
  require (every word in words { others.has(word) }), every word in others { words.has(word) }
  claim is_first_cluster(found, text, others, reach, from, text.size)
}

proof fn clusters_are_offered(query: Query, field: Field, reach: Int) {
  require reach <= sieve.overlap
  claim every at in 0..field.folded_bytes().size {
    if is_cluster(field.folded_bytes(), query.texts(), at, reach) {
      field.sieve.offers(query.cluster_clues, at)
    }
  } by {
    has_typed_words(query)
    fields.unresized_folds_alike(field.bytes())
    folding.aligned_boundary(field.sieve.text, at)
    prove every word in query.words {
      every mark: Mark {
        if has_mark(codes_of(word.bytes()), mark) {
          marks.shows(field.sieve.text, at, at + sieve.overlap, mark)
        }
      }
    } by {
      word_inside_shows(field.sieve.text, word.bytes(), at, at + reach, at + sieve.overlap)
    }

    // The release of a program that adds this package needs these steps.
    prove every word in query.typed {
      every mark: Mark {
        if has_mark(codes_of(word), mark) {
          marks.shows(field.sieve.text, at, at + sieve.overlap, mark)
        }
      }
    } by {
      prove any term in query.words { term.bytes() == word.bytes }
    }

    prove query.cluster_clues.needed.are_shown(field.sieve.text, at)
    prove folding.starts_char(field.sieve.text, at) and field.sieve.is_in_step()
    sieve.offers_what_shows(field.sieve, query.cluster_clues, at)
  }
}

proof fn word_inside_shows(text: [u8], word: [u8], from: Int, end: Int, to: Int) {
  require folding.is_aligned(text), is_word(word), text.is_boundary(from), end <= to
  require has_inside(folded(text), word, from, end)
  claim every mark: Mark {
    if has_mark(codes_of(word), mark) { marks.shows(text, from, to, mark) }
  }

  prove every at in from..end - word.size + 1 {
    if appears_at(folded(text), word, at) {
      every mark: Mark {
        if has_mark(codes_of(word), mark) { marks.shows(text, from, to, mark) }
      }
    }
  } by {
    marks.shows_whole_chars(word, 0, word.size, word.size)
    marks.match_shows(text, word, at, word.size)
    marks.shows_more(text, from, at, at + word.size, to)
  }
}

proof fn phrases_are_clusters(text: [u8], words: [[u8]]) {
  require is_utf8(text), every word in words { is_word(word) }
  claim every at: Int {
    if has_phrase_at(text, words, at) {
      is_range(text, at, phrase_end(text, words, at))
        and has_all_inside(text, words, at, phrase_end(text, words, at))
        and is_cluster(text, words, at, words.join(" ").size + 60)
        and appears_at(text, words[0], at)
    }
  } by {
    phrases.words_are_inside(text, words, at)
    utf8_match(text, words[0], at)
  }
}

pub proof fn close_words_are_there(text: [u8], words: [[u8]]) {
  claim closeness_in(text, words) is :scattered or every word in words { text.contains(word) }
}

proof fn terms_keep_words(terms: [Term], sorted: [[u8]], unsorted: [[u8]], words: [[u8]]) {
  require terms.size == sorted.size, every number, term in terms { term.bytes() == sorted[number] }
  require is_permutation(sorted, unsorted), unsorted == words
  claim is_permutation(terms.map(term => term.bytes()), words)

  prove terms.map(term => term.bytes()) == sorted
}
