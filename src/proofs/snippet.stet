// Why the matches in the folded text, once they're merged and moved, are a snippet's highlights.
part of snippet

spec fn is_match(span: Span, text: [u8], words: [Term], from: Int, to: Int) -> Bool {
  from <= span.start < span.end <= to and any word in words {
    appears_at(text, word.bytes(), span.start) and span.end == span.start + word.bytes().size
  }
}

// Some span overlaps each match inside from..to that starts before `done`.
spec fn overlap_matches(
  spans: [Span],
  text: [u8],
  word: [u8],
  from: Int,
  done: Int,
  to: Int,
) -> Bool {
  every at in from..min(done, to - word.size + 1) {
    if appears_at(text, word, at) { overlaps(spans, at, at + word.size) }
  }
}

spec fn are_occurrences(spans: [Span], text: [u8], words: [Term], from: Int, to: Int) -> Bool {
  (every span in spans { is_match(span, text, words, from, to) })
    and every word in words { overlap_matches(spans, text, word.bytes(), from, to, to) }
}

pub spec fn lacks_words(text: [u8], words: [Term], from: Int, to: Int) -> Bool {
  every word in words {
    every at in from..to - word.bytes().size + 1 { not appears_at(text, word.bytes(), at) }
  }
}

spec fn holds(span: Span, part: Span) -> Bool { span.start <= part.start and part.end <= span.end }

spec fn is_inside_one(part: Span, spans: [Span]) -> Bool {
  any span in spans { holds(span, part) }
}

// One of the parts that lie inside the span has the byte `at`.
spec fn has_part_at(span: Span, parts: [Span], at: Int) -> Bool {
  any part in parts { holds(span, part) and part.start <= at < part.end }
}

spec fn is_made_of(span: Span, parts: [Span]) -> Bool {
  every at in span.start..span.end { has_part_at(span, parts, at) }
}

spec fn is_merged(spans: [Span], parts: [Span]) -> Bool {
  are_apart(spans)
    and (every span in spans { is_made_of(span, parts) })
    and every part in parts { is_inside_one(part, spans) }
}

proof fn merges_after_last(spans: [Span], before: [Span], parts: [Span], next: Span) {
  require is_merged(before, parts),
    before.size > 0,
    before[before.size - 1].end < next.start < next.end
  require spans == before + [next]
  claim is_merged(spans, parts + [next])
}

proof fn merges_in_any_order(spans: [Span], sorted: [Span], parts: [Span]) {
  require is_merged(spans, sorted), is_permutation(sorted, parts)
  claim is_merged(spans, parts)
}

proof fn match_is_range(span: Span, text: [u8], words: [Term], from: Int, to: Int) {
  require is_utf8(text), is_match(span, text, words, from, to)
  claim is_range(text, span.start, span.end) and texts_of(words).has(text[span.start..span.end])

  prove every word in words {
    if appears_at(text, word.bytes(), span.start) and span.end == span.start + word.bytes().size {
      is_range(text, span.start, span.end) and texts_of(words).has(text[span.start..span.end])
    }
  } by {
    utf8_match(text, word.bytes(), span.start)
  }
}

proof fn merged_are_ranges(
  spans: [Span],
  matches: [Span],
  text: [u8],
  words: [Term],
  from: Int,
  to: Int,
) {
  require is_utf8(text), is_merged(spans, matches), are_occurrences(matches, text, words, from, to)
  claim every span in spans {
    is_range(text, span.start, span.end) and from <= span.start and span.end <= to
  } by {
    prove every part in matches { is_range(text, part.start, part.end) } by {
      match_is_range(part, text, words, from, to)
    }

    prove has_part_at(span, matches, span.start) and has_part_at(span, matches, span.end - 1)
  }
}

// The highlights are where the spans of the folded text were in the whole text, counted from
// `start`.
spec fn are_origins(highlights: [Span], spans: [Span], whole: [u8], start: Int) -> Bool {
  highlights.size == spans.size and every number, span in spans {
    highlights[number].start == origin(whole, span.start) - start
      and highlights[number].end == origin(whole, span.end) - start
  }
}

proof fn origins_keep_order(whole: [u8], first: Int, second: Int) {
  require is_utf8(whole), folded(whole).is_boundary(first), folded(whole).is_boundary(second)
  claim (first < second) == (origin(whole, first) < origin(whole, second))
  claim (first == second) == (origin(whole, first) == origin(whole, second))

  folding.places_keep_order(whole, origin(whole, first), origin(whole, second))
}

// A match that has the folding of the byte `at` spells a word that has that byte.
proof fn match_spells_word(
  highlight: Span,
  span: Span,
  part: Span,
  whole: [u8],
  words: [Term],
  start: Int,
  end: Int,
  at: Int,
) {
  require is_utf8(whole), is_range(whole, start, end), start <= at < end
  require is_range(folded(whole), span.start, span.end), holds(span, part)
  require highlight.start == origin(whole, span.start) - start
  require highlight.end == origin(whole, span.end) - start
  require is_match(part, folded(whole), words, folded_place(whole, start), folded_place(whole, end))
  require part.start <= folded_place(whole, folding.char_start(whole, at)) < part.end

  spec first = origin(whole, part.start) - start
  spec last = origin(whole, part.end) - start

  claim highlight.start <= first <= at - start < last <= highlight.end
  claim spells_word(whole[start..end], first, last, texts_of(words))

  match_is_range(part, folded(whole), words, folded_place(whole, start), folded_place(whole, end))
  origins_keep_order(whole, part.start, span.start)
  origins_keep_order(whole, span.end, part.end)
  character = folding.char_start(whole, at)
  folding.places_keep_order(whole, character, start + first)
  folding.places_keep_order(whole, character, start + last)
  folding.places_keep_order(whole, start + first, start)
  folding.places_keep_order(whole, end, start + last)
  folding.decodes(whole, character)
  folding.folds_part(whole, start + first, start + last)
}

proof fn highlight_is_made_of_words(
  highlight: Span,
  span: Span,
  matches: [Span],
  whole: [u8],
  words: [Term],
  start: Int,
  end: Int,
) {
  spec from = folded_place(whole, start)
  spec to = folded_place(whole, end)

  require is_utf8(whole), is_range(whole, start, end), is_made_of(span, matches)
  require is_range(folded(whole), span.start, span.end) and from <= span.start and span.end <= to
  require are_occurrences(matches, folded(whole), words, from, to)
  require highlight.start == origin(whole, span.start) - start
  require highlight.end == origin(whole, span.end) - start

  claim is_made_of_words(highlight, whole[start..end], texts_of(words))

  folding.places_keep_order(whole, start + highlight.start, start)
  folding.places_keep_order(whole, end, start + highlight.end)
  prove every at in highlight.start..highlight.end {
    any first in highlight.start..at + 1 {
      any last in at + 1..highlight.end + 1 {
        spells_word(whole[start..end], first, last, texts_of(words))
      }
    }
  } by {
    character = folding.char_start(whole, start + at)
    folding.places_keep_order(whole, character, start + highlight.start)
    folding.places_keep_order(whole, character, start + highlight.end)
    place = folded_place(whole, character)
    prove has_part_at(span, matches, place)
    if matches.first_where(part => holds(span, part) and part.start <= place < part.end)
        is some(part) {
      match_spells_word(highlight, span, part, whole, words, start, end, start + at)
    }
  }
}

proof fn word_is_highlighted(
  highlights: [Span],
  spans: [Span],
  matches: [Span],
  whole: [u8],
  words: [Term],
  start: Int,
  end: Int,
  first: Int,
  last: Int,
) {
  require is_utf8(whole), is_range(whole, start, end), first < last
  require spells_word(whole[start..end], first, last, texts_of(words))
  require are_occurrences(
    matches,
    folded(whole),
    words,
    folded_place(whole, start),
    folded_place(whole, end),
  )
  require is_merged(spans, matches), are_origins(highlights, spans, whole, start)
  require every span in spans { is_range(folded(whole), span.start, span.end) }
  claim overlaps(highlights, first, last)

  folding.folds_part(whole, start + first, start + last)
  folding.places_keep_order(whole, start + first, start)
  folding.places_keep_order(whole, end, start + last)
  folding.places_keep_order(whole, start + first, start + last)
  (from, to) = (folded_place(whole, start + first), folded_place(whole, start + last))
  prove appears_at(folded(whole), folded(whole)[from..to], from)
  if spans.find_where(span => span.start < to and from < span.end) is some(number) {
    folding.places_keep_order(whole, origin(whole, spans[number].start), start + last)
    folding.places_keep_order(whole, start + first, origin(whole, spans[number].end))
  }
}

proof fn highlights_are_true(
  highlights: [Span],
  spans: [Span],
  matches: [Span],
  whole: [u8],
  words: [Term],
  start: Int,
  end: Int,
) {
  spec from = folded_place(whole, start)
  spec to = folded_place(whole, end)

  require is_utf8(whole), is_range(whole, start, end)
  require are_occurrences(matches, folded(whole), words, from, to)
  require is_merged(spans, matches), are_origins(highlights, spans, whole, start)
  require every span in spans {
    is_range(folded(whole), span.start, span.end) and from <= span.start and span.end <= to
  }

  claim are_apart(highlights) by {
    prove every later, span in spans { highlights[later].start < highlights[later].end } by {
      origins_keep_order(whole, span.start, span.end)
    }

    prove every later in 0..spans.size {
      every earlier in 0..later { highlights[earlier].end < highlights[later].start }
    } by {
      origins_keep_order(whole, spans[earlier].end, spans[later].start)
    }
  }

  claim every number, highlight in highlights {
    is_made_of_words(highlight, whole[start..end], texts_of(words))
  } by {
    highlight_is_made_of_words(highlight, spans[number], matches, whole, words, start, end)
  }

  claim every last in 0..end - start + 1 {
    every first in 0..last {
      if spells_word(whole[start..end], first, last, texts_of(words)) {
        overlaps(highlights, first, last)
      }
    }
  } by {
    word_is_highlighted(highlights, spans, matches, whole, words, start, end, first, last)
  }
}

pub proof fn true_to_same_words(snippet: Snippet, whole: [u8], words: [[u8]], others: [[u8]]) {
  require snippet.is_true_to(whole, words)
  require (every word in words { others.has(word) }), every word in others { words.has(word) }
  claim snippet.is_true_to(whole, others)
}
