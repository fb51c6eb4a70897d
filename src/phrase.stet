// Finds a query's words in the typed order, with only whitespace between them. Places are those of
// a field's searched text.
part proofs/phrase

import masks
import unicode { folded }
import cpu/simd512
import ./buffer
import ./cases
import ./field as fields { Field, Span }
import ./proofs/folding { is_aligned, is_range, is_word }
import ./fragments { codes_of }
import ./proofs/marks { Mark, has_mark }
import ./matches
import ./needle { Needle }
import ./sieve { Clues, Marks }
import ./squeezed { Squeezed }
import ./whitespace { has_space_at, run_end }

// A phrase, or a stretch with its words nearby, may take this many bytes more than the words do
// with single spaces.
pub const slack = 60

// Probing a word takes one step for 64 places, so this many take at most one for each place.
const max_probed_words = 64

// Places are tried one at a time until that has read this many bytes more than twice those passed.
const rereading_allowance = 1024

// From `start` on, a folded text has these words with only whitespace between each and the next.
// The 60 bytes are those that README.md promises, so a change to `slack` alone breaks the proof.
pub spec fn has_phrase_at(text: [u8], words: [[u8]], start: Int) -> Bool {
  words.size > 0
    and (every number in 0..words.size { has_word(text, words, start, number) })
    and phrase_end(text, words, start) - start <= words.join(" ").size + 60
}

pub spec fn has_word(text: [u8], words: [[u8]], start: Int, number: Int) -> Bool {
  0 <= number < words.size
    and appears_at(text, words[number], word_start(text, words, start, number))
    and (number == 0 or has_space_at(text, word_end(text, words, start, number - 1)))
}

// Each word after the first starts where the whitespace after the one before it ends.
pub spec fn word_start(text: [u8], words: [[u8]], start: Int, number: Int) -> Int {
  if not 0 < number <= words.size { return start }
  run_end(text, word_start(text, words, start, number - 1) + words[number - 1].size)
}

pub spec fn word_end(text: [u8], words: [[u8]], start: Int, number: Int) -> Int {
  if not 0 <= number < words.size { return start }
  word_start(text, words, start, number) + words[number].size
}

pub spec fn phrase_end(text: [u8], words: [[u8]], start: Int) -> Int {
  word_end(text, words, start, words.size - 1)
}

// `found` is the first phrase from `from` on. If there's none, none starts before `to`.
pub spec fn is_first_phrase(found: Span?, text: [u8], words: [[u8]], from: Int, to: Int) -> Bool {
  (every at in from..(found?.start else to) { not has_phrase_at(text, words, at) })
    and if found is some(span) {
      has_phrase_at(text, words, span.start) and span.end == phrase_end(text, words, span.start)
    }
}

// `words` includes repeats, and `size` is what they take with single spaces.
pub type Phrase { words: List<Needle>, size: Size, clues: Clues }
  claim @words.size >= 2 and @size == texts_of(@words).join(" ").size
  claim are_clues_of(@clues, texts_of(@words))

pub spec fn Phrase.texts(self) -> [[u8]] { texts_of(@words) }

pub fn Phrase.new(typed: [Text]) -> Phrase {
  proved require typed.size >= 2 and every word in typed { is_word(word) }
  claim result.texts() == typed

  words = typed.map(word => Needle.new(word))
  prove texts_of(words) == typed
  Phrase { words, size: typed.sum(word => word.size + 1) - 1, clues: clues_of(typed) }
}

// Only the start of a long phrase gives clues, since they have to lie within the sieve's overlap
// however it's spaced.
fn clues_of(typed: [Text]) -> Clues {
  proved require every word in typed { is_word(word) }
  claim are_clues_of(result, typed)

  var clues = Clues { needed: Marks.new() }, room = sieve.overlap - slack
  for done, word in typed {
    invariant are_clues_of(clues, typed) and room == sieve.overlap - slack - offset_of(typed, done)

    piece = word.first_bytes(room)
    if piece.is_empty() { break }
    if done == 0 {
      var needed = Marks.new()
      needed.add(piece)
      proof start_is_clue(needed, typed, piece)
      clues = Clues { needed }
    } else {
      choice = marks_of_gap(typed[done - 1], piece)
      spec earlier = clues
      clues.choices.push(choice)
      proof gap_is_clue(clues, earlier, choice, typed, done, piece)
    }

    room -= word.size + 1
  }

  clues
}

// Returns the marks of two words with one whitespace character between them, and with several.
fn marks_of_gap(before: Str, after: Str) -> (Marks, Marks) {
  claim are_marks_of_gap(result, codes_of(before), codes_of(after))

  proof codes_of_gaps(before, after)
  var narrow = Marks.new(), wide = Marks.new()
  narrow.add("{before} {after}")
  wide.add("{before}  ")
  wide.add("  {after}")
  (narrow, wide)
}

// The most bytes that a match may take.
pub inline fn Phrase.reach(self) -> Int { @size + slack }

// Returns the first match at or after `from`.
pub fn Phrase.find(self, field: Field, from: Size) -> Span? {
  spec text = field.folded_bytes()

  claim is_first_phrase(result, text, @texts(), from, text.size)

  size = field.searched_size()
  proof phrases_are_offered(self, field)
  for (start, end) in field.sieve.ranges(@clues, from, size, match_size: @size) {
    invariant every at in from.._rest.from { not has_phrase_at(text, @texts(), at) or at >= size }

    return @first_match(field, start, min(end - 1, size - @size)) else continue
  }

  none
}

// Returns the first match that starts from `from` to `last`.
simd fn Phrase.first_match(self, field: Field, from: Size, last: Int) -> Span? {
  spec text = field.folded_bytes()

  proved require last < text.size
  claim is_first_phrase(result, text, @texts(), from, last + 1)

  simd512.enable()
  searched = field.searched().bytes
  probed = @words[..min(@words.size, max_probed_words)]
  proof phrases_are_likely(@words, searched, text, 2)
  proof phrases_are_likely(@words, searched, text, probed.size)
  var at = from, bytes_read = 0
  while at <= last {
    // The first two words rule out most of the text, and their probes stay in registers.
    while at <= last and likely_places(@words[..2], searched, at) == 0 {
      invariant every earlier in from..at { not has_phrase_at(text, @texts(), earlier) }

      at += 64
    }

    if at > last { break }
    var places = likely_places(probed, searched, at)
    while places != 0 {
      invariant every lane in 0..64 {
        if has_phrase_at(text, @texts(), at + lane) { has_bit(places, lane) }
      }

      start = at + masks.first_set_bit(places)
      if start > last { return none }
      if @end_of_match(field, start, edit bytes_read) is some(end) { return Span { start, end } }
      if bytes_read > 2 * (start - from) + rereading_allowance {
        return @first_among_repeats(field, start, last)
      }

      places = masks.clear_first_set_bit(places)
    }

    at += 64
  }

  none
}

// Does what `first_match` does, in a time that doesn't grow with how often the text nearly has the
// phrase. On most text it's much slower.
fn Phrase.first_among_repeats(self, field: Field, from: Size, last: Int) -> Span? {
  spec text = field.folded_bytes()

  require @words.all(word => not whitespace.is_in(word.text))
  proved require from <= last < text.size
  claim is_first_phrase(result, text, @texts(), from, last + 1)

  searched = field.searched()
  to = min(last + @reach() + 3, field.searched_size())  // A cut may lose 3 bytes of a character.
  part = Squeezed.new(field, searched.first_bytes(from).size, searched.first_bytes(to).size)
  joined = @words.map(word => word.text).join(" ")
  prove joined.bytes == @texts().join(" ")
  proof folding.folds_each_char(field.bytes())
  for first, has_words in matches.at_each_place(part.bytes, joined) {
    invariant every at in from..part.places[first] { not has_phrase_at(text, @texts(), at) }

    start = part.places[first]
    if start > last { return none }
    proof squeezed.finds_phrase(part, text, @texts(), first)
    proof squeezed.skips_no_phrase(part, text, @texts(), first)
    if has_words and part.places[first + @size] - start <= @reach() {
      return Span { start, end: part.places[first + @size] }
    }
  }

  none
}

// Returns a bit for each of the 64 places from `start` where a match could start. They're followed
// side by side for as long as their gaps are of one byte, and one with a wider gap is let through.
inline fn likely_places(words: [Needle], bytes: [u8], start: Size) -> u64 {
  claim every lane in 0..64 {
    if is_likely(words, bytes, start + lane, 0) { has_bit(result, lane) }
  }

  var narrow = words[0].likely_places(bytes, start), wide: u64 = 0
  var gap = start + words[0].text.size
  for done, word in words[1..] {
    invariant every lane in 0..64 {
      if is_likely(words, bytes, start + lane, 0) {
        has_bit(wide, lane)
          or has_bit(narrow, lane)
            and is_likely(words, bytes, gap - words[done].text.size + lane, done)
      }
    }

    narrow &= whitespace.likely_places(bytes, gap)
    wide |= narrow & whitespace.likely_places(bytes, gap + 1)
    narrow &= word.likely_places(bytes, gap + 1)
    if narrow == 0 { break }
    gap += 1 + word.text.size
  }

  narrow | wide
}

// Returns where the match that starts at `start` ends, if there is one, and adds to `bytes_read`.
fn Phrase.end_of_match(self, field: Field, start: Size, edit bytes_read: Int) -> Size? {
  spec text = field.folded_bytes()

  claim (result is not none) == has_phrase_at(text, @texts(), start)
  claim if result is some(end) { end == phrase_end(text, @texts(), start) }

  searched = field.searched()
  limit = min(start + @reach(), field.searched_size())
  proof folding.folds_each_char(field.bytes())

  // A rule such as ─── passes the probes at every character, and comparing it takes long.
  gap = start + @words[0].text.size
  proof first_gap_is_space(searched, text, @texts(), start)
  if not whitespace.is_at(searched, gap) { return none }

  var end = start
  for done, word in @words {
    invariant end == word_end(text, @texts(), start, done - 1) and (done == 0 or end <= limit)
    invariant every number in 0..done { has_word(text, @texts(), start, number) }

    last = limit - word.text.size

    // No test below can turn a real phrase away.
    proof word_fits(text, @texts(), start, done)
    proof if done > 0 { has_same_gap(searched, text, end) }
    after_gap: Size? = if done == 0 { start } else { whitespace.skip(searched, end, last) }
    bytes_read += (after_gap else last) + word.text.size - end
    at = try after_gap
    if at > last or done > 0 and at == end { return none }
    prove done == 0 or at == run_end(text, end)  // This keeps the next search short.
    prove at == word_start(text, @texts(), start, done)
    proof fields.padding_has_no_say(folded(searched), text, word.text)
    if not word.is_at(searched, at) { return none }
    prove has_word(text, @texts(), start, done)
    end = at + word.text.size
  }

  end
}
