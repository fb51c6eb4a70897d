// What the user typed, case-folded and split at whitespace, and where a field matches it. Places
// are those of the field's searched text.
part proofs/query

import unicode { folded }
import ./buffer
import ./field as fields { Field, Span, Term }
import ./folding { is_aligned, is_word }
import ./needle { is_first_match }
import ./sieve { Clues }

// Words are near each other if they fit in this many bytes more than the phrase takes.
const nearby_slack = 60

// How close together a text has all of a query's words, best first.
pub type Closeness = phrase | nearby | scattered

pub data Passage { span: Span, closeness: Closeness }

// Returns the words in the order that they were typed, but folded.
pub fn words_of(typed: Str) -> List<Text> {
  spec unfolded = unicode.words(typed)

  claim result.size == unfolded.size
  claim every at, word in result { word.bytes == folded(unfolded[at]) and is_word(word) }

  var words = List<Text>()
  for word in unicode.words(typed) {
    invariant every at, done in words { done.bytes == folded(unfolded[at]) and is_word(done) }

    proof folding.folds_to_word(word)
    words.push(unicode.fold_simple(word))
  }

  words
}

// `words` has no repeats, and the longest come first, since they're likeliest to be rare. There's a
// `phrase` unless there are no words.
pub type Query { pub readonly words: List<Term>, phrase: Term?, cluster_clues: Clues }
  claim (@phrase is none) == @words.is_empty()
  claim if @phrase is some(phrase) {
    every word in @words { phrase.bytes().contains(word.bytes()) }
  }

pub spec fn Query.texts(self) -> [[u8]] { fields.texts_of(@words) }

pub spec fn without_repeats(words: [[u8]]) -> [[u8]] {
  claim every word in words { result.has(word) }
  claim every word in result { words.has(word) }

  last = words.last() else return []
  earlier = without_repeats(words[..words.size - 1])
  if earlier.has(last) { earlier } else { earlier + [last] }
}

// `anchor` is what `anchor_in` returns.
pub spec fn Query.is_anchor(self, anchor: Span?, field: Field) -> Bool {
  longest = @words.first() else return anchor is none
  is_first_match(anchor?.start, field.folded_bytes(), longest.bytes(), 0, field.folded_bytes().size)
    and (anchor is not none) == field.has(longest.bytes())
    and if anchor is some(span) { span.end == span.start + longest.bytes().size }
}

// Takes what `words_of` returns, and those words with one space between them.
pub fn Query.new(typed_words: [Text], phrase: Str) -> Query {
  proved require every word in typed_words { is_word(word) }
  proved require phrase.bytes == typed_words.join(" ")
  claim is_permutation(result.texts(), without_repeats(typed_words))

  if typed_words.is_empty() {
    return Query { words: [], phrase: none, cluster_clues: Clues.new() }
  }

  proof folding.phrase_is_word(typed_words)
  var seen = Set<Str>(), longest_first = List<Str>()
  for done, word in typed_words {
    invariant longest_first == without_repeats(typed_words[..done])
    invariant every other: Str { seen.has(other) == longest_first.has(other) }

    if seen.add(word) { longest_first.push(word) }
  }

  prove longest_first == without_repeats(typed_words)
  spec unsorted = longest_first
  longest_first.sort_by(word => -word.size)
  proof phrase_has_words(typed_words)
  words = longest_first.map(word => Term.new(word))
  proof terms_keep_words(words, longest_first, unsorted, without_repeats(typed_words))
  var cluster_clues = Clues.new()
  for word in longest_first { cluster_clues.add(word) }
  Query { words, phrase: Term.new(phrase), cluster_clues }
}

// Returns the first place of the longest word, which any passage has to reach.
pub inline fn Query.anchor_in(self, field: Field) -> Span? {
  claim @is_anchor(result, field)

  field.find(try @words.first())
}

// Returns the first place that has the whole phrase, or else the first with every word nearby.
// `starts` is room to work in, with an item for each word.
pub fn Query.best_passage(self, field: Field, anchor: Span?, edit starts: [Int]) -> Passage? {
  proved require @is_anchor(anchor, field) and starts.size == @words.size
  claim if result is not none { has_all(field.folded_bytes(), @words) }

  phrase = try @phrase
  longest = try anchor
  if longest.end - longest.start == phrase.text().size {
    proof phrase_has_all(field.folded_bytes(), phrase.bytes(), @words, longest.start)
    return Passage { span: longest, closeness: :phrase }
  }

  (text, size) = (field.searched(), field.searched_size())
  reach = phrase.text().size + nearby_slack
  from = max(longest.end - reach, 0)
  cluster = try if reach > sieve.overlap {
    first_cluster(text, from, size, @words, reach, edit starts)
  } else {
    @first_sieved_cluster(field, from, reach, edit starts)
  }

  proof cluster_has_all(unicode.folded(text), field.folded_bytes(), @words, cluster)

  // The phrase is a cluster too, so it can't come before the first one.
  span = field.find(phrase, cluster.start) else return Passage { span: cluster, closeness: :nearby }
  Passage { span, closeness: :phrase }
}

inline fn Query.first_sieved_cluster(
  self,
  field: Field,
  from: Size,
  reach: Int,
  edit starts: [Int],
) -> Span? {
  proved require starts.size == @words.size
  claim if result is some(span) {
    span.end <= field.searched_size()
      and has_all_inside(folded(field.searched()), @words, span.start, span.end)
  }

  (text, size) = (field.searched(), field.searched_size())
  for (start, end) in field.sieve.ranges(@cluster_clues, from, size) {
    return first_cluster(text, start, min(end + reach, size), @words, reach, edit starts)
      else continue
  }

  none
}

// Returns the first span inside from..to of at most `reach` bytes that has every word. The words
// leapfrog each other, so each one scans the text once at most, and a rare one lets the others skip
// most of it.
fn first_cluster(
  text: Str,
  from: Int,
  to: Int,
  words: [Term],
  reach: Int,
  edit starts: [Int],
) -> Span? {
  proved require is_aligned(text) and from >= 0 and starts.size == words.size
  claim if result is some(span) {
    span.end <= max(to, 0) and has_all_inside(folded(text), words, span.start, span.end)
  }

  starts.fill(-1)
  var end = 0, is_settled = false
  while not is_settled {
    invariant end <= max(to, 0) and are_matches(starts, folded(text), words, end)
    invariant if is_settled {
      every number in 0..words.size { starts[number] >= max(end - reach, from) }
    }

    is_settled = true
    for number, word in words {
      invariant end <= max(to, 0) and are_matches(starts, folded(text), words, end)
      invariant if is_settled {
        every earlier in 0..number { starts[earlier] >= max(end - reach, from) }
      }

      earliest = max(end - reach, from)
      if starts[number] >= earliest { continue }
      starts[number] = try word.needle.find(text, earliest, to)
      end = max(end, starts[number] + word.text().size)
      is_settled = false
    }
  }

  Span { start: try starts.min(), end }
}
