// A window's title or body.
import unicode
import ./buffer { Buffer, Head }
import ./cases
import ./counts { Counts }
import ./needle { Needle, padding }
import ./sieve { Clues, Sieve }

// Folding changes the size of a few characters, such as the ohm sign, and a Needle can't match
// those. A text that has one is searched in a copy where they're folded already. A landmark says
// where one such character ends in each text.
type Landmark { original: Int, searched: Int }

// `folded` is that copy, with its padding. It's empty while there are no landmarks. The sieve is of
// the text that's searched.
pub type Field {
  pub readonly original: Buffer,
  folded: Text,
  landmarks: List<Landmark>,
  pub readonly sieve: Sieve,
}

// The bytes start..end of a text.
pub data Span { start: Int, end: Int }

// A folded word or phrase, made ready to be looked for in any field.
pub type Term { pub readonly needle: Needle, clues: Clues }

pub fn Term.new(text: Str) -> Term {
  require not text.is_empty()

  var clues = Clues.new()
  clues.add(text.first_bytes(sieve.overlap))
  Term { needle: Needle.new(text), clues }
}

pub inline fn Term.text(self) -> Str { @needle.text }

// Adds the text's fragments to `counts`. Fields that share a Head need different keys.
pub fn Field.new(text: Str, key: Int, edit counts: Counts) -> Field {
  claim result.bytes() == text.bytes and result.original.key == key

  original = Buffer.new(text, key)
  if cases.find_resized(text, 0) is none {
    return Field { original, folded: "", landmarks: [], sieve: Sieve.new(text, edit counts) }
  }

  (folded, landmarks) = fold_resized(original.padded())
  Field {
    original,
    landmarks,
    sieve: Sieve.new(folded[..folded.size - padding], edit counts),
    folded,
  }
}

fn fold_resized(text: Str) -> (Text, List<Landmark>) {
  var folded = "", landmarks = List<Landmark>(), done = 0
  while cases.find_resized(text, done) is some(at) {
    (character, size) = text.bytes.decode_char(at) else panic("a character starts there")
    folded.add(text[done..at])
    folded.push_char(unicode.fold_char(character))
    done = at + size
    landmarks.push(Landmark { original: done, searched: folded.size })
  }

  folded.add(text[done..])
  (folded, landmarks)
}

pub spec fn Field.bytes(self) -> [u8] { @original.bytes() }

pub inline fn Field.text(self) -> Str { @original.text() }

// The text that's searched, and its padding.
pub inline fn Field.searched(self) -> Str {
  if @landmarks.is_empty() { @original.padded() } else { @folded }
}

pub inline fn Field.searched_size(self) -> Int { @searched().size - padding }

// Returns the first match at or after `from` in the searched text.
pub fn Field.find(self, term: Term, from: Size = 0) -> Span? {
  size = @searched_size()
  found = try @sieve.first(term.clues, from, size, (start, end) => {
    term.needle.find(@searched(), start, min(end + term.text().size - 1, size))
  })

  Span { start: found, end: found + term.text().size }
}

// Converts a character boundary in the text to the same one in the searched text.
pub inline fn Field.to_searched(self, at: Int) -> Int {
  passed = @landmarks.partition_point(landmark => landmark.original <= at)
  nearest = @landmarks[..passed].last() else return at
  nearest.searched + (at - nearest.original)
}

// Converts a character boundary in the searched text to the same one in the text.
pub inline fn Field.to_original(self, at: Int) -> Int {
  passed = @landmarks.partition_point(landmark => landmark.searched <= at)
  nearest = @landmarks[..passed].last() else return at
  nearest.original + (at - nearest.searched)
}

pub spec fn Field.has_range(self, start: Int, end: Int) -> Bool {
  start <= end and @bytes().is_boundary(start) and @bytes().is_boundary(end)
}

// Replaces the bytes start..end of the text.
pub fn Field.replace_range(edit self, start: Int, end: Int, replacement: Str, edit head: Head) {
  proved require head.is_true_to(@original) and @has_range(start, end)
  claim @bytes() == (old self).bytes()[..start] + replacement.bytes + (old self).bytes()[end..]
  claim @original.key == old @original.key and head.is_true_to(@original)
  claim head.key == @original.key or identical(head, old head)

  (searched_start, searched_end) = (@to_searched(start), @to_searched(end))
  if not @landmarks.is_empty() or cases.find_resized(replacement, 0) is not none {
    @replace_in_copy(start, end, replacement)
  }

  @original.replace_range(start, end, replacement, edit head)
  new_end = @to_searched(start + replacement.size)
  searched = if @landmarks.is_empty() {
    @original.text()
  } else {
    @folded[..@folded.size - padding]
  }

  @sieve.update(searched, searched_start, searched_end, new_end)
}

fn Field.replace_in_copy(edit self, start: Int, end: Int, replacement: Str) {
  claim identical(@original, old @original)

  if @landmarks.is_empty() { @folded = @original.padded() }

  folded_start = @to_searched(start)
  folded_end = @to_searched(end)
  var (folded_replacement, added) = fold_resized(replacement)
  @folded.replace_range(folded_start, folded_end, folded_replacement)

  first_replaced = @landmarks.partition_point(landmark => landmark.original <= start)
  first_after = @landmarks.partition_point(landmark => landmark.original <= end)
  growth = replacement.size - (end - start)
  folded_growth = folded_replacement.size - (folded_end - folded_start)
  move_by(edit @landmarks[first_after..], growth, folded_growth)
  move_by(edit added, start, folded_start)
  @landmarks.replace_range(first_replaced, first_after, added)
  if @landmarks.is_empty() { @folded = "" }
}

fn move_by(edit landmarks: [Landmark], original: Int, searched: Int) {
  for edit landmark in landmarks {
    landmark.original += original
    landmark.searched += searched
  }
}
