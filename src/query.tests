import random
import ./samples { field_of }

expect words_of(" To be\tor\u{a0}not to BE ") == ["to", "be", "or", "not", "to", "be"]

expect Query.new(words_of("to be or not to be")).words.map(word => word.text())
  == ["not", "to", "be", "or"]

expect Query.new(words_of(" ")).words.is_empty()

fn passage_in(text: Str, phrase: Str) -> Passage? {
  words = words_of(phrase)
  query = Query.new(words)
  field = field_of(text)
  query.best_passage(field, query.anchor_in(field))
}

test "the phrase is preferred to an earlier cluster" {
  expect passage_in("heron, grey. a grey heron", "grey heron")
    == Passage { span: Span { start: 15, end: 25 }, closeness: :phrase }
}

test "words are nearby until they take 60 bytes more than the phrase" {
  expect passage_in("heron{".".repeat(61)}grey", "grey heron")
    == Passage { span: Span { start: 0, end: 70 }, closeness: :nearby }
  expect passage_in("heron{".".repeat(62)}grey", "grey heron") is none
}

test "leapfrogging finds the cluster that trying every place does" (seed: u64) {
  var rng = random.new(seed)
  text = List.filled_by(40, _ => ["a", "b", "c"][rng.below(3)]).join("")
  words: List<Text> = ["aab", "cc", "b"]
  reach = rng.between(3, 12)
  first_end = List.filled_by(text.size + 1, end => end).find_where(end => {
    words.all(word => text[..end].last_bytes(reach).contains(word))
  })

  var starts = [0; 3]
  terms = words.map(word => Term.new(word))
  cluster = first_cluster(field_of(text), 0, text.size, terms, reach, edit starts)
  expect cluster?.end == first_end
  if cluster is some(span) {
    expect span.end - span.start <= reach
    expect words.all(word => text[span.start..span.end].contains(word))
  }
}

// `words_of` splits before it folds, and the slow search folds first.
test "folding neither makes nor changes whitespace" {
  for number in unicode.case_pairs() { expect not Char(u32(number)).is_space() }
}

test "no word has whitespace" (before: Text, after: Text) {
  for number in 0..=0x3000 {
    if not Char(u32(number)).is_space() { continue }
    for word in words_of("{before}{Char(u32(number))}{after}") {
      expect not word.chars.any(character => character.is_space())
    }
  }
}
