// Finds a query's words in the typed order, with only whitespace between them. Places are those of
// a field's searched text.
import ./field as fields { Field, Span }
import ./folding { is_word }
import ./needle { Needle }
import ./sieve { Clues, Marks }
import ./whitespace { is_blank }

// A phrase, or a stretch with its words nearby, may take this many bytes more than the words do
// with single spaces.
pub const slack = 60

// The bytes start..end of a folded text are these words, with whitespace between each and the next.
pub spec fn is_phrase(text: [u8], words: [[u8]], start: Int, end: Int) -> Bool {
  last = words.last() else return false
  last_start = end - last.size
  if not appears_at(text, last, last_start) { return false }
  if words.size == 1 { return start == last_start }
  any gap in start..last_start {
    is_phrase(text, words[..words.size - 1], start, gap) and is_blank(text, gap, last_start)
  }
}

// `words` includes repeats, and `size` is what they take with single spaces.
pub type Phrase { words: List<Needle>, pub readonly size: Size, clues: Clues }

pub spec fn Phrase.texts(self) -> [[u8]] { @words.map(word => word.text.bytes) }

pub fn Phrase.new(typed: [Text]) -> Phrase {
  proved require typed.size > 0 and every word in typed { is_word(word) }

  Phrase {
    words: typed.map(word => Needle.new(word)),
    size: typed.sum(word => word.size + 1) - 1,
    clues: clues_of(typed),
  }
}

// Only the start of a long phrase gives clues, since they have to lie within the sieve's overlap
// however it's spaced.
fn clues_of(typed: [Text]) -> Clues {
  var clues = Clues { needed: Marks.new() }, room = sieve.overlap - slack
  for done, word in typed {
    piece = word.first_bytes(room)
    if piece.is_empty() { break }
    clues.needed.add(piece)
    if done > 0 { clues.choices.push(marks_of_gap(typed[done - 1], piece)) }
    room -= word.size + 1
  }

  clues
}

// Returns the marks of two words with one whitespace character between them, and with several.
fn marks_of_gap(before: Str, after: Str) -> (Marks, Marks) {
  var narrow = Marks.new(), wide = Marks.new()
  narrow.add("{before} {after}")
  wide.add("{before}  ")
  wide.add("  {after}")
  (narrow, wide)
}

// The most bytes that a match may take.
pub inline fn Phrase.reach(self) -> Int { @size + slack }

// Returns the first match at or after `from`.
pub fn Phrase.find(self, field: Field, from: Size) -> Span? {
  searched = field.searched()
  size = field.searched_size()
  for (start, end) in field.sieve.ranges(@clues, from, size) {
    last = min(end - 1, size - @size)
    var next = start
    while next <= last and @words[0].find(searched, next, last + @words[0].text.size) is some(at) {
      if @end_of_match(searched, at, min(at + @reach(), size)) is some(match_end) {
        return Span { start: at, end: match_end }
      }

      next = at + 1
    }
  }

  none
}

// Returns where a match that starts at `start` ends, if there's one that's over by `limit`.
fn Phrase.end_of_match(self, text: Str, start: Size, limit: Int) -> Size? {
  var at = start
  for done, word in @words {
    if done > 0 {
      next = try whitespace.skip(text, at, limit - word.text.size)
      if next == at { return none }
      at = next
    }

    _ = try word.find(text, at, at + word.text.size)
    at += word.text.size
  }

  at
}
