// What a forgiving finder compares: a text without its case, accents, ligatures or lone hyphens.
import unicode
import ./hyphens
import ./spelling

pub fn of(text: Str) -> Text {
  var spelled = "", plain = ""
  spelling.add_respelled(edit spelled, text)
  hyphens.add_kept(edit plain, spelled, 0, spelled.size)
  plain
}

// Returns the plain forms of the words in the order that they were typed, but for the empty ones.
pub fn words_of(typed: Str) -> List<Text> {
  var words = List<Text>()
  for word in unicode.words(typed) {
    plain = of(word)
    if not plain.is_empty() { words.push(plain) }
  }

  words
}
