// Why the matches in a plain form, once they're traced and merged, are a snippet's highlights.
part of snippet

spec fn is_moved(part: Span, own: Span, text: [u8], start: Int) -> Bool {
  part.start == own.start - start and part.end == after_accents(text, own.end - start)
}

// The `owns` gave the matches in what start..end of the source gives to its plain form.
spec fn are_sources(
  owns: [Span],
  matches: [Span],
  source: [u8],
  words: [Term],
  start: Int,
  end: Int,
) -> Bool {
  is_utf8(source)
    and is_range(source, start, end)
    and are_occurrences(
      matches,
      plain(source),
      words,
      plain_place(source, start),
      plain_place(source, end),
    )
    and owns.size == matches.size
    and every number, found in matches { is_source(owns[number], found, source) }
}

proof fn source_is_inside(own: Span, found: Span, source: [u8], start: Int, end: Int) {
  require is_source(own, found, source), is_range(source, start, end), found.start < found.end
  claim own.start < own.end
  claim (start <= own.start) == (plain_place(source, start) <= found.start)
  claim (own.end <= end) == (found.end <= plain_place(source, end))
}

proof fn sources_are_inside(
  owns: [Span],
  matches: [Span],
  source: [u8],
  words: [Term],
  start: Int,
  end: Int,
) {
  require are_sources(owns, matches, source, words, start, end)
  claim every number, own in owns {
    own.start < own.end and is_range(source[start..end], own.start - start, own.end - start)
  } by {
    source_is_inside(own, matches[number], source, start, end)
  }
}

proof fn word_overlaps_source(
  own: Span,
  found: Span,
  owns: [Span],
  matches: [Span],
  source: [u8],
  words: [Term],
  start: Int,
  end: Int,
) {
  require are_sources(owns, matches, source, words, start, end)
  require is_word_at(plain(source), found, texts_of(words)), is_source(own, found, source)
  require start <= own.start, own.end <= end
  claim overlaps(owns, own.start, own.end)

  prove appears_at(plain(source), plain(source)[found.start..found.end], found.start)
}

proof fn sources_are_shown(
  snippet: Snippet,
  parts: [Span],
  owns: [Span],
  matches: [Span],
  source: [u8],
  words: [Term],
) {
  spec (start, end) = (snippet.start, snippet.start + snippet.text.size)

  require are_sources(owns, matches, source, words, start, end)
  require snippet.text.bytes == source[start..end], snippet.has_more == (end < source.size)
  require parts.size == owns.size, is_merged(snippet.highlights, parts)
  require every number, part in parts { is_moved(part, owns[number], snippet.text, start) }

  claim snippet.is_true_to_plain(source, texts_of(words))

  sources_are_inside(owns, matches, source, words, start, end)
  prove every number, part in parts { is_range(snippet.text, part.start, part.end) } by {
    spelling.accents_end_whole(snippet.text, owns[number].end - start)
  }

  prove every span in snippet.highlights { is_range(snippet.text, span.start, span.end) } by {
    prove has_part_at(span, parts, span.start) and has_part_at(span, parts, span.end - 1)
  }

  prove every number, part in parts { snippet.shows_word(part, source, texts_of(words)) } by {
    match_is_range(
      matches[number],
      plain(source),
      words,
      plain_place(source, start),
      plain_place(source, end),
    )
  }

  prove every part: Span {
    every found: Span {
      every own: Span {
        if is_word_at(plain(source), found, texts_of(words))
            and is_source(own, found, source)
            and snippet.shows(part, own) {
          overlaps(snippet.highlights, part.start, part.end)
        }
      }
    }
  } by {
    word_overlaps_source(own, found, owns, matches, source, words, start, end)
  }
}

pub proof fn true_to_same_plain_words(
  snippet: Snippet,
  source: [u8],
  words: [[u8]],
  others: [[u8]],
) {
  require snippet.is_true_to_plain(source, words)
  require (every word in words { others.has(word) }), every word in others { words.has(word) }
  claim snippet.is_true_to_plain(source, others)
}
