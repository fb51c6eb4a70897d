// What the user typed, case-folded and split at whitespace.
import unicode

pub type Query { pub readonly words: List<Text> }

pub fn Query.new(typed: Str) -> Query {
  folded = unicode.fold_simple(typed)
  var words = Set<Text>()
  for word in unicode.words(folded) { words.add(word) }
  Query { words: words.keys() }
}

expect Query.new(" To be\tor\u{a0}not to BE ").words == ["to", "be", "or", "not"]
expect Query.new(" ").words == []
