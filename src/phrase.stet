// Finds a query's words in the typed order, with only whitespace between them. Places are those of
// a field's searched text.
import masks
import cpu/simd512
import ./field as fields { Field, Span }
import ./folding { is_word }
import ./needle { Needle }
import ./sieve { Clues, Marks }
import ./whitespace { is_blank }

// A phrase, or a stretch with its words nearby, may take this many bytes more than the words do
// with single spaces.
pub const slack = 60

// The bytes start..end of a folded text are these words, with whitespace between each and the next.
pub spec fn is_phrase(text: [u8], words: [[u8]], start: Int, end: Int) -> Bool {
  last = words.last() else return false
  last_start = end - last.size
  if not appears_at(text, last, last_start) { return false }
  if words.size == 1 { return start == last_start }
  any gap in start..last_start {
    is_phrase(text, words[..words.size - 1], start, gap) and is_blank(text, gap, last_start)
  }
}

// `words` includes repeats, and `size` is what they take with single spaces.
pub type Phrase { words: List<Needle>, pub readonly size: Size, clues: Clues }

pub spec fn Phrase.texts(self) -> [[u8]] { @words.map(word => word.text.bytes) }

pub fn Phrase.new(typed: [Text]) -> Phrase {
  proved require typed.size >= 2 and every word in typed { is_word(word) }

  Phrase {
    words: typed.map(word => Needle.new(word)),
    size: typed.sum(word => word.size + 1) - 1,
    clues: clues_of(typed),
  }
}

// Only the start of a long phrase gives clues, since they have to lie within the sieve's overlap
// however it's spaced.
fn clues_of(typed: [Text]) -> Clues {
  var clues = Clues { needed: Marks.new() }, room = sieve.overlap - slack
  for done, word in typed {
    piece = word.first_bytes(room)
    if piece.is_empty() { break }
    if done == 0 {
      clues.needed.add(piece)
    } else {
      clues.choices.push(marks_of_gap(typed[done - 1], piece))
    }

    room -= word.size + 1
  }

  clues
}

// Returns the marks of two words with one whitespace character between them, and with several.
fn marks_of_gap(before: Str, after: Str) -> (Marks, Marks) {
  var narrow = Marks.new(), wide = Marks.new()
  narrow.add("{before} {after}")
  wide.add("{before}  ")
  wide.add("  {after}")
  (narrow, wide)
}

// The most bytes that a match may take.
pub inline fn Phrase.reach(self) -> Int { @size + slack }

// Returns the first match at or after `from`.
pub fn Phrase.find(self, field: Field, from: Size) -> Span? {
  searched = field.searched()
  size = field.searched_size()
  for (start, end) in field.sieve.ranges(@clues, from, size) {
    return @first_match(searched, size, start, min(end - 1, size - @size)) else continue
  }

  none
}

// Returns the first match that starts from `from` to `last`, in a padded text of `size` bytes.
simd fn Phrase.first_match(self, text: Str, size: Size, from: Size, last: Int) -> Span? {
  simd512.enable()
  var at = from
  while at <= last {
    // The first two words rule out most of the text, and their probes stay in registers.
    while at <= last and likely_places(@words[..2], text.bytes, at) == 0 { at += 64 }
    if at > last { break }
    var places = likely_places(@words, text.bytes, at)
    while places != 0 {
      start = at + masks.first_set_bit(places)
      if start > last { return none }
      if @end_of_match(text, start, min(start + @reach(), size)) is some(end) {
        return Span { start, end }
      }

      places = masks.clear_first_set_bit(places)
    }

    at += 64
  }

  none
}

// Returns a bit for each of the 64 places from `start` where a match could start. They're followed
// side by side for as long as their gaps are of one byte, and one with a wider gap is let through.
inline fn likely_places(words: [Needle], bytes: [u8], start: Size) -> u64 {
  var narrow = words[0].likely_places(bytes, start), wide: u64 = 0
  var gap = start + words[0].text.size
  for word in words[1..] {
    narrow &= whitespace.likely_places(bytes, gap)
    wide |= narrow & whitespace.likely_places(bytes, gap + 1)
    narrow &= word.likely_places(bytes, gap + 1)
    if narrow == 0 { break }
    gap += 1 + word.text.size
  }

  narrow | wide
}

// Returns where a match that starts at `start` ends, if there's one that's over by `limit`.
fn Phrase.end_of_match(self, text: Str, start: Size, limit: Int) -> Size? {
  var at = start
  for done, word in @words {
    if done > 0 {
      next = try whitespace.skip(text, at, limit - word.text.size)
      if next == at { return none }
      at = next
    }

    if not word.is_at(text, at) { return none }
    at += word.text.size
  }

  at
}
