import random

expect Query.new(" To be\tor\u{a0}not to BE ").words == ["to", "be", "or", "not"]
expect Query.new(" To be\tor\u{a0}not to BE ").phrase == "to be or not to be"
expect Query.new(" ").words == []

test "the phrase is preferred to an earlier cluster" {
  expect Query.new("grey heron").best_passage("heron, grey. a grey heron")
    == Passage { span: Span { start: 15, end: 25 }, closeness: :phrase }
}

test "words are nearby until they take 60 bytes more than the phrase" {
  query = Query.new("grey heron")
  expect query.best_passage("heron{".".repeat(61)}grey")
    == Passage { span: Span { start: 0, end: 70 }, closeness: :nearby }
  expect query.best_passage("heron{".".repeat(62)}grey") is none
}

test "leapfrogging finds the cluster that trying every place does" (seed: u64) {
  var rng = random.new(seed)
  text = List.filled_by(40, _ => ["a", "b", "c"][rng.below(3)]).join("")
  words: List<Text> = ["aab", "cc", "b"]
  reach = rng.between(3, 12)
  first_end = List.filled_by(text.size + 1, end => end).find_where(end => {
    words.all(word => text[..end].last_bytes(reach).contains(word))
  })

  cluster = first_cluster(text, words, reach)
  expect cluster?.end == first_end
  if cluster is some(span) {
    expect span.end - span.start <= reach
    expect words.all(word => text[span.start..span.end].contains(word))
  }
}
