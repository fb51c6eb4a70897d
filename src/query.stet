// What the user typed, case-folded and split at whitespace, and where a text matches it. Each text
// that's passed in has to be folded too.
import unicode

// Words are near each other if they fit in this many bytes more than the phrase takes.
const nearby_slack = 60

// The bytes start..end of a text.
pub data Span { start: Int, end: Int }

// How close together a text has all of a query's words, best first.
pub type Closeness = phrase | nearby | scattered

pub data Passage { span: Span, closeness: Closeness }

// `words` has no repeats. `phrase` has the words as they were typed, with one space between them.
pub type Query { pub readonly words: List<Text>, phrase: Text }

pub fn Query.new(typed: Str) -> Query {
  folded = unicode.fold_simple(typed)
  typed_words = unicode.words(folded)
  var words = Set<Text>()
  for word in typed_words { words.add(word) }
  Query { words: words.keys(), phrase: typed_words.join(" ") }
}

// Returns the first place that has the whole phrase, or else the first with every word nearby.
pub fn Query.best_passage(self, text: Str) -> Passage? {
  cluster = try first_cluster(text, @words, @phrase.size + nearby_slack)

  // The phrase is a cluster too, so it can't come before the first one.
  offset = text[cluster.start..].bytes.find_bytes(@phrase)
    else return Passage { span: cluster, closeness: :nearby }

  start = cluster.start + offset
  Passage { span: Span { start, end: start + @phrase.size }, closeness: :phrase }
}

// Returns the first span of at most `reach` bytes that has every word. The words leapfrog each
// other, so each one scans the text once at most, and a rare one lets the others skip most of it.
fn first_cluster(text: Str, words: [Text], reach: Int) -> Span? {
  var starts = List.filled(words.size, -1), end = 0, is_settled = false
  while not is_settled {
    is_settled = true
    for number, word in words {
      from = max(end - reach, 0)
      if starts[number] >= from { continue }
      starts[number] = from + try text.bytes[from..].find_bytes(word)
      end = max(end, starts[number] + word.size)
      is_settled = false
    }
  }

  Span { start: try starts.min(), end }
}
