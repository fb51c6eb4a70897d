// A text's plain form, made one step at a time as README.md words it. Tests expect the package to
// agree, so share no code with it.
import unicode

// A character of a plain form, and the bytes of the text's character that gave it.
pub data Letter { character: Char, start: Int, end: Int }

const replacements: List<(Text, Text)> = [
  ("\u{200b}\u{200c}\u{200d}\u{2060}\u{feff}", ""),
  ("ß", "ss"),
  ("æ", "ae"),
  ("œ", "oe"),
  ("ø", "o"),
  ("ł", "l"),
  ("đ", "d"),
  ("ı", "i"),
  ("\u{2018}\u{2019}\u{2bc}", "'"),
  ("\u{201c}\u{201d}\u{201e}", "\""),
  ("\u{ad}\u{2010}\u{2011}\u{2012}\u{2013}\u{2014}\u{2015}\u{2212}", "-"),
]

pub fn plain_form(text: Str) -> Text { text_of(letters_of(text)) }

pub fn text_of(letters: [Letter]) -> Text {
  Text.from_chars(letters.map(letter => letter.character))
}

pub fn letters_of(text: Str) -> List<Letter> {
  var letters = List<Letter>(), known = Map<Char, Text>()
  for (start, own) in unicode.char_indices(text) {
    for character in known.get_or_insert_by(own, () => first_four_steps(own)).chars {
      letters.push(Letter { character, start, end: start + own.utf8_size() })
    }
  }

  fifth_step(letters)
}

fn first_four_steps(own: Char) -> Text {
  var text = unicode.nfkd("{own}")
  if text.char_list().any(character => character.is_space()) { text = "{own}" }
  folded = unicode.fold_simple(text).char_list()
  text = Text.from_chars(folded.filter(character => not 0x300 <= Int(character) <= 0x36f))
  for (characters, replacement) in replacements {
    for character in characters.chars { text = text.replace("{character}", replacement) }
  }

  text
}

fn fifth_step(letters: [Letter]) -> List<Letter> {
  var kept = List<Letter>(), dropped_until = 0
  for at, letter in letters {
    if letter.character == '-'
        and letters.get(at - 1)?.character != '-'
        and letters.get(at + 1)?.character != '-' {
      after = letters[at + 1..]
      count = after.find_where(next => not next.character.is_space()) else after.size
      gap = text_of(after[..count])
      if gap.contains("\n") and gap.size <= 60 { dropped_until = at + 1 + count }
    } else if at >= dropped_until {
      kept.push(letter)
    }
  }

  kept
}
