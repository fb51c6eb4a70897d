// Why neither the sieve nor the probes rule out a phrase, however it's spaced.
part of phrase

spec fn texts_of(words: [Needle]) -> [[u8]] { words.map(word => word.text.bytes) }

// Where a word starts in the phrase with single spaces.
spec fn offset_of(words: [[u8]], number: Int) -> Int {
  claim result >= 0

  if 0 < number <= words.size {
    offset_of(words, number - 1) + words[number - 1].size + 1
  } else {
    0
  }
}

proof fn offsets_add_up(words: [[u8]], count: Int) {
  require 0 < count <= words.size
  claim offset_of(words, count) == words[..count].join(" ").size + 1
  claim offset_of(words, count) == words[..count].sum(word => word.size + 1)

  if count > 1 { offsets_add_up(words, count - 1) }
}

proof fn gaps_only_widen(text: [u8], words: [[u8]], start: Int, earlier: Int, later: Int) {
  require has_phrase_at(text, words, start), 0 <= earlier <= later < words.size
  decreases later
  claim word_start(text, words, start, later) - word_start(text, words, start, earlier)
    >= offset_of(words, later) - offset_of(words, earlier)
  claim word_end(text, words, start, earlier) <= word_end(text, words, start, later)

  if earlier < later { gaps_only_widen(text, words, start, earlier, later - 1) }
}

// Each word of a phrase is inside it, and within 60 bytes of where single spaces would put it.
pub proof fn words_are_inside(text: [u8], words: [[u8]], start: Int) {
  require has_phrase_at(text, words, start)
  claim offset_of(words, words.size) == words.join(" ").size + 1 by {
    offsets_add_up(words, words.size)
  }

  claim every number in 0..words.size {
    0 <= word_start(text, words, start, number) - start - offset_of(words, number) <= 60
      and word_end(text, words, start, number) <= phrase_end(text, words, start)
  } by {
    gaps_only_widen(text, words, start, number, words.size - 1)
  }

  claim 0 <= start and start + words.join(" ").size <= phrase_end(text, words, start) <= text.size
}

proof fn word_fits(text: [u8], words: [[u8]], start: Int, number: Int) {
  require 0 <= number < words.size
  claim if has_phrase_at(text, words, start) {
    has_word(text, words, start, number)
      and word_end(text, words, start, number) <= start + words.join(" ").size + 60
  } by {
    words_are_inside(text, words, start)
  }
}

// `searched` is the padded text in which the folded `text` is searched.
spec fn stands_for(searched: [u8], text: [u8]) -> Bool {
  is_aligned(searched) and is_utf8(text) and buffer.is_padded(folded(searched), text)
}

proof fn has_same_gap(searched: [u8], text: [u8], at: Int) {
  require stands_for(searched, text), 0 <= at <= text.size
  claim run_end(text, at) == min(run_end(searched, at), text.size)

  whitespace.folding_keeps_spaces(searched)
  whitespace.runs_end_alike(searched, text, at)
}

proof fn first_gap_is_space(searched: [u8], text: [u8], words: [[u8]], start: Int) {
  require stands_for(searched, text), words.size >= 2
  claim if has_phrase_at(text, words, start) { has_space_at(searched, start + words[0].size) } by {
    whitespace.folding_keeps_spaces(searched)
  }
}

// From the word `number` on, the bytes at `at` pass the probes, up to any gap that may be wide.
spec fn is_likely(words: [Needle], bytes: [u8], at: Int, number: Int) -> Bool {
  decreases words.size - number

  if not 0 <= number < words.size { return true }
  gap = at + words[number].text.size
  words[number].is_candidate(bytes, at)
    and (number + 1 == words.size
      or whitespace.is_likely(bytes, gap)
        and (whitespace.is_likely(bytes, gap + 1) or is_likely(words, bytes, gap + 1, number + 1)))
}

proof fn phrase_is_likely(
  words: [Needle],
  searched: [u8],
  text: [u8],
  start: Int,
  count: Int,
  number: Int,
) {
  require stands_for(searched, text), searched.size <= Size.max_items()
  require has_phrase_at(text, texts_of(words), start), 0 <= number < count <= words.size
  decreases count - number
  claim is_likely(
    words[..count],
    searched,
    word_start(text, texts_of(words), start, number),
    number,
  )

  at = word_start(text, texts_of(words), start, number)
  gap = at + words[number].text.size
  prove words[number].is_candidate(searched, at) by {
    needle.matches_are_candidates(words[number], searched)
  }

  if number + 1 < count {
    has_same_gap(searched, text, gap)
    whitespace.run_is_likely(searched, gap)
    phrase_is_likely(words, searched, text, start, count, number + 1)
  }
}

proof fn phrases_are_likely(words: [Needle], searched: [u8], text: [u8], count: Int) {
  require stands_for(searched, text), searched.size <= Size.max_items(), 0 < count <= words.size
  claim every start: Int {
    if has_phrase_at(text, texts_of(words), start) { is_likely(words[..count], searched, start, 0) }
  } by {
    phrase_is_likely(words, searched, text, start, count, 0)
  }
}

// Any text shows these clues where it has the phrase.
spec fn are_clues_of(clues: Clues, words: [[u8]]) -> Bool {
  every text: List<u8> {
    every start in 0..text.size {
      if is_aligned(text) and has_phrase_at(folded(text), words, start) {
        clues.are_shown(text, start)
      }
    }
  }
}

spec fn are_marks_of(wanted: Marks, codes: [u16]) -> Bool {
  every mark: Mark {
    if wanted.has(mark) { has_mark(codes, mark) }
  }
}

spec fn are_marks_of_gap(choice: (Marks, Marks), before: [u16], after: [u16]) -> Bool {
  are_marks_of(choice.0, before + [u16(' ')] + after) and every mark: Mark {
    if choice.1.has(mark) {
      has_mark(before + [u16(' '), ' '], mark) or has_mark([u16(' '), ' '] + after, mark)
    }
  }
}

proof fn codes_of_gaps(before: [u8], after: [u8]) {
  require is_utf8(before), is_utf8(after)
  claim codes_of(before + " " + after) == codes_of(before) + [u16(' ')] + codes_of(after)
  claim codes_of(before + "  ") == codes_of(before) + [u16(' '), ' ']
  claim codes_of("  " + after) == [u16(' '), ' '] + codes_of(after)

  prove codes_of("  ") == [u16(' '), ' ']
}

proof fn codes_of_run(text: [u8], at: Int) {
  require is_utf8(text), text.is_boundary(at)
  decreases text.size - at

  spec end = run_end(text, at)

  claim is_range(text, at, end)
  claim every code in codes_of(text[at..end]) { code == ' ' }
  claim if has_space_at(text, at) { codes_of(text[at..end]).size > 0 }

  if has_space_at(text, at) {
    next = at + utf8_width(text[at])
    codes_of_run(text, next)
    cases.spaces_have_no_case(Char(u32(utf8_point(text, at))))
  }
}

proof fn gap_has_marks(choice: (Marks, Marks), before: [u16], run: [u16], after: [u16]) {
  require are_marks_of_gap(choice, before, after), run.size > 0, every code in run { code == ' ' }
  claim are_marks_of(if run.size == 1 { choice.0 } else { choice.1 }, before + run + after)

  codes = before + run + after
  if run.size > 1 {
    marks.part_has_fewer(codes, 0, before.size + 2)
    marks.part_has_fewer(codes, before.size + run.size - 2, codes.size)
  }
}

proof fn stretch_is_shown(wanted: Marks, text: [u8], start: Int, from: Int, to: Int) {
  require is_aligned(text), is_range(folded(text), start, from), is_range(folded(text), from, to)
  require to <= start + sieve.overlap, are_marks_of(wanted, codes_of(folded(text)[from..to]))
  claim wanted.are_shown(text, start)

  folding.aligned_boundary(text, start)
  folding.aligned_boundary(text, from)
  folding.aligned_boundary(text, to)
  folding.aligned_part(text, from, to)
  fragments.codes_ignore_case(text[from..to])
  marks.shows_more(text, start, from, to, start + sieve.overlap)
}

// `piece` is the start of a word, and is inside the sieve's overlap however the phrase is spaced.
spec fn is_piece(piece: [u8], words: [[u8]], number: Int) -> Bool {
  0 <= number < words.size
    and is_utf8(piece)
    and piece.size > 0
    and piece.is_prefix_of(words[number])
    and offset_of(words, number) + piece.size + 60 <= sieve.overlap
}

proof fn has_piece(text: [u8], words: [[u8]], start: Int, number: Int, piece: [u8]) {
  require is_utf8(text), has_phrase_at(text, words, start), is_piece(piece, words, number)
  require is_word(words[0])

  spec at = word_start(text, words, start, number)

  claim is_range(text, start, at) and is_range(text, at, at + piece.size)
  claim text[at..at + piece.size] == piece and at + piece.size <= start + sieve.overlap

  words_are_inside(text, words, start)
  prove appears_at(text, piece, at)
  utf8_match(text, words[0], start)
}

proof fn gap_is_shown(
  choice: (Marks, Marks),
  text: [u8],
  words: [[u8]],
  start: Int,
  number: Int,
  piece: [u8],
) {
  require is_aligned(text),
    has_phrase_at(folded(text), words, start),
    is_piece(piece, words, number)
  require number > 0, is_word(words[0]), is_word(words[number - 1])
  require are_marks_of_gap(choice, codes_of(words[number - 1]), codes_of(piece))
  claim choice.0.are_shown(text, start) or choice.1.are_shown(text, start)

  (lower, before) = (folded(text), words[number - 1])
  from = word_start(lower, words, start, number - 1)
  (gap, next) = (from + before.size, word_start(lower, words, start, number))
  to = next + piece.size
  has_piece(lower, words, start, number - 1, before)
  has_piece(lower, words, start, number, piece)
  codes_of_run(lower, gap)
  run = codes_of(lower[gap..next])
  prove codes_of(lower[from..to]) == codes_of(before) + run + codes_of(piece) by {
    fragments.codes_join(lower, from, gap, next)
    fragments.codes_join(lower, from, next, to)
  }

  gap_has_marks(choice, codes_of(before), run, codes_of(piece))
  stretch_is_shown(if run.size == 1 { choice.0 } else { choice.1 }, text, start, from, to)
}

proof fn start_is_clue(needed: Marks, words: [[u8]], piece: [u8]) {
  require is_piece(piece, words, 0), is_word(words[0]), are_marks_of(needed, codes_of(piece))
  claim are_clues_of(Clues { needed }, words)

  prove every text: List<u8> {
    every start in 0..text.size {
      if is_aligned(text) and has_phrase_at(folded(text), words, start) {
        needed.are_shown(text, start)
      }
    }
  } by {
    has_piece(folded(text), words, start, 0, piece)
    stretch_is_shown(needed, text, start, start, start + piece.size)
  }
}

proof fn gap_is_clue(
  clues: Clues,
  earlier: Clues,
  choice: (Marks, Marks),
  words: [[u8]],
  number: Int,
  piece: [u8],
) {
  require are_clues_of(earlier, words), identical(clues.needed, earlier.needed)
  require identical(clues.choices, earlier.choices + [choice])
  require is_piece(piece, words, number), number > 0, is_word(words[0]), is_word(words[number - 1])
  require are_marks_of_gap(choice, codes_of(words[number - 1]), codes_of(piece))
  claim are_clues_of(clues, words)

  prove every text: List<u8> {
    every start in 0..text.size {
      if is_aligned(text) and has_phrase_at(folded(text), words, start) {
        clues.are_shown(text, start)
      }
    }
  } by {
    gap_is_shown(choice, text, words, start, number, piece)
  }
}

proof fn phrases_are_offered(phrase: Phrase, field: Field) {
  require field.folded_bytes().size <= Size.max_items()
  claim every at in 0..field.folded_bytes().size {
    if has_phrase_at(field.folded_bytes(), phrase.texts(), at) {
      field.sieve.offers(phrase.clues, at) and at + phrase.size <= field.folded_bytes().size
    }
  } by {
    fields.unresized_folds_alike(field.bytes())
    folding.aligned_boundary(field.sieve.text, at)
    words_are_inside(field.folded_bytes(), phrase.texts(), at)
    prove has_word(field.folded_bytes(), phrase.texts(), at, 0)
    utf8_match(field.folded_bytes(), phrase.words[0].text, at)
    sieve.offers_what_shows(field.sieve, phrase.clues, at)
  }
}
