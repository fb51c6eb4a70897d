// What the user typed, case-folded and split at whitespace, and where a field matches it. Places
// are those of the field's searched text.
part proofs/query

import unicode { folded }
import ./field as fields { Field, Span, Term, texts_of }
import ./proofs/folding { is_range, is_word }
import ./fragments { codes_of }
import ./proofs/marks { Mark, has_mark }
import ./needle { is_first_match, lacks }
import ./phrase as phrases { Phrase, has_phrase_at, is_first_phrase, phrase_end }
import ./sieve { Clues, Marks }

// How close together a text has all of a query's words, best first.
pub type Closeness = phrase | nearby | scattered

// How close together a folded text has these folded words. The 60 bytes are those that README.md
// promises, so a change to `phrases.slack` alone breaks the proof.
pub spec fn closeness_in(text: [u8], words: [[u8]]) -> Closeness {
  if words.size == 0 { return :scattered }
  if any at in 0..text.size { has_phrase_at(text, words, at) } { return :phrase }
  reach = words.join(" ").size + 60
  is_nearby = any at in 0..text.size { is_cluster(text, words, at, reach) }
  if is_nearby { :nearby } else { :scattered }
}

// Every word lies within `reach` bytes of the character at `at`.
spec fn is_cluster(text: [u8], words: [[u8]], at: Int, reach: Int) -> Bool {
  folding.starts_char(text, at) and has_all_inside(text, words, at, at + reach)
}

pub spec fn has_all_inside(text: [u8], words: [[u8]], start: Int, end: Int) -> Bool {
  every word in words { has_inside(text, word, start, end) }
}

pub spec fn has_inside(text: [u8], word: [u8], start: Int, end: Int) -> Bool {
  any at in start..end - word.size + 1 { appears_at(text, word, at) }
}

pub data Passage { span: Span, closeness: Closeness }

// Returns the words in the order that they were typed, but folded.
pub fn words_of(typed: Str) -> List<Text> {
  spec unfolded = unicode.words(typed)

  claim result.size == unfolded.size
  claim every at, word in result { word.bytes == folded(unfolded[at]) and is_word(word) }

  var words = List<Text>()
  for word in unicode.words(typed) { words.push(unicode.fold_simple(word)) }

  words
}

// `typed` has the words in order. `words` has no repeats, and the longest come first, since they're
// likeliest to be rare. There's a `phrase` if two or more words were typed.
pub type Query {
  pub readonly typed: [Text],
  pub readonly words: List<Term>,
  pub readonly exact: List<Term>,  // What a window's own text needs, for its hit to be exact.
  phrase: Phrase?,
  cluster_clues: Clues,
}
  claim is_permutation(texts_of(@words), without_repeats(@typed))
  claim (@phrase is none) == (@typed.size < 2)
  claim if @phrase is some(phrase) { phrase.texts() == @typed }
  claim are_marks_of(@cluster_clues.needed, @typed) and @cluster_clues.choices.is_empty()

pub spec fn Query.texts(self) -> [[u8]] { texts_of(@words) }

pub spec fn without_repeats(words: [[u8]]) -> [[u8]] {
  claim every word in words { result.has(word) }
  claim every word in result { words.has(word) }

  last = words.last() else return []
  earlier = without_repeats(words[..words.size - 1])
  if earlier.has(last) { earlier } else { earlier + [last] }
}

// `anchor` is what `anchor_in` returns.
pub spec fn Query.is_anchor(self, anchor: Span?, field: Field) -> Bool {
  longest = @words.first() else return anchor is none
  is_first_match(anchor?.start, field.folded_bytes(), longest.bytes(), 0, field.folded_bytes().size)
    and (anchor is not none) == field.has(longest.bytes())
    and if anchor is some(span) { span.end == span.start + longest.bytes().size }
}

pub fn Query.new(typed_words: [Text], exact_words: [Text] = []) -> Query {
  proved require every word in typed_words { is_word(word) }
  proved require every word in exact_words { is_word(word) }
  claim result.typed == typed_words and texts_of(result.exact) == exact_words

  var seen = Set<Str>(), longest_first = List<Str>()
  for done, word in typed_words {
    invariant longest_first == without_repeats(typed_words[..done])
    invariant every other: Str { seen.has(other) == longest_first.has(other) }

    if seen.add(word) { longest_first.push(word) }
  }

  prove longest_first == without_repeats(typed_words)
  spec unsorted = longest_first
  longest_first.sort_by(word => -word.size)
  words = longest_first.map(word => Term.new(word))
  proof terms_keep_words(words, longest_first, unsorted, without_repeats(typed_words))
  var needed = Marks.new()
  for word in longest_first {
    invariant are_marks_of(needed, typed_words)

    prove unsorted.has(word) and typed_words.has(word)
    needed.add(word)
  }

  Query {
    typed: typed_words,
    words,
    exact: exact_words.map(word => Term.new(word)),
    phrase: if typed_words.size < 2 { none } else { Phrase.new(typed_words) },
    cluster_clues: Clues { needed },
  }
}

// Returns the first place of the longest word, which any passage has to reach.
pub inline fn Query.anchor_in(self, field: Field) -> Span? {
  claim @is_anchor(result, field)

  field.find(try @words.first())
}

// Returns the first place that has the whole phrase, or else the first with every word nearby.
pub fn Query.best_passage(self, field: Field, anchor: Span?) -> Passage? {
  spec text = field.folded_bytes()

  proved require @is_anchor(anchor, field)
  claim (result?.closeness else :scattered) == closeness_in(text, @typed)
  claim if result is some(passage) {
    passage.closeness is not :scattered and is_passage(passage.span, text, @typed)
  }

  claim if result is some(Passage { span, closeness: :phrase }) {
    is_first_phrase(span, text, @typed, 0, text.size)
  }

  proof has_typed_words(self)
  proof folding.folds_each_char(field.bytes())
  proof phrases_are_clusters(text, @typed)
  longest = try anchor
  phrase = @phrase else return Passage { span: longest, closeness: :phrase }
  reach = phrase.reach()
  from = max(longest.end - reach, 0)
  prove every at in 0..from { not is_cluster(text, @typed, at, reach) }

  // This runs for each candidate, so it asks for memory only if the query is long.
  var few = [0; 8], many = List<Int>()
  if @words.size > few.size { many.grow_to(@words.size, 0) }
  edit starts = if many.is_empty() { few[..@words.size] } else { many[..] }
  found = if reach > sieve.overlap {
    first_cluster(field, from, field.searched_size(), @words, reach, edit starts)
  } else {
    @first_sieved_cluster(field, from, reach, edit starts)
  }

  proof same_words_cluster_alike(found, text, @texts(), @typed, reach, from)
  cluster = try found
  prove is_cluster(text, @typed, cluster.start, reach)

  // The phrase is a cluster too, so it can't come before the first one.
  prove every at in 0..cluster.start { not has_phrase_at(text, @typed, at) }
  span = phrase.find(field, cluster.start) else return Passage { span: cluster, closeness: :nearby }
  Passage { span, closeness: :phrase }
}

inline fn Query.first_sieved_cluster(
  self,
  field: Field,
  from: Size,
  reach: Int,
  edit starts: [Int],
) -> Span? {
  spec text = field.folded_bytes()

  proved require starts.size == @words.size > 0 and 0 <= reach <= sieve.overlap
  claim is_first_cluster(result, text, @texts(), reach, from, text.size)

  proof clusters_are_offered(self, field, reach)
  size = field.searched_size()
  for (start, end) in field.sieve.ranges(@cluster_clues, from, size) {
    invariant every at in from.._rest.from { not is_cluster(text, @texts(), at, reach) }

    return first_cluster(field, start, min(end + reach, size), @words, reach, edit starts)
      else continue
  }

  none
}

// Returns the first span inside from..to of at most `reach` bytes that has every word. The words
// leapfrog each other, so each one scans the text once at most, and a rare one lets the others skip
// most of it. `starts` is room to work in, with an item for each word.
fn first_cluster(
  field: Field,
  from: Int,
  to: Int,
  words: [Term],
  reach: Int,
  edit starts: [Int],
) -> Span? {
  spec text = field.folded_bytes()

  proved require 0 <= from and 0 <= to <= text.size and reach >= 0 and starts.size == words.size > 0
  claim is_first_cluster(
    result,
    text,
    texts_of(words),
    reach,
    from,
    if to == text.size { to } else { to - reach },
  )
  claim starts.size == old starts.size

  searched = field.searched()
  proof folding.folds_each_char(field.bytes())
  starts.fill(-1)
  var end = 0, is_settled = false
  while not is_settled {
    invariant is_leaping(starts, end, text, words, reach, from, to)

    is_settled = true
    for number, word in words {
      invariant if is_settled {
        every earlier in 0..number { starts[earlier] >= max(end - reach, from) }
      }

      earliest = max(end - reach, from)
      if starts[number] >= earliest { continue }
      found = word.needle.find(searched, earliest, to)
      proof leaps(starts, end, text, words, reach, from, to, number, found)
      starts[number] = try found
      end = max(end, starts[number] + word.text().size)
      is_settled = false
    }
  }

  start = try starts.min()
  proof lands(starts, start, end, text, words, reach, from, to)
  Span { start, end }
}
