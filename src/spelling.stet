// The first four steps towards a plain form, which take each character alone. A text that has been
// through them is *respelled*.
import unicode

// Latin, Greek and Cyrillic take at most two bytes, and are respelled by this table.
const short_spellings: List<Text> = List.filled_by(0x800, number => {
  spelling_of(Char.of(u32(number)) else panic("the surrogates come later"))
})

fn is_accent(character: Char) -> Bool { character is '\u{300}'..='\u{36f}' }

fn spelling_of(character: Char) -> Text {
  var parts = unicode.nfkd("{character}"), spelling = ""
  if parts.chars.any(part => part.is_space()) { parts = "{character}" }
  for part in parts.chars { add_simplified(edit spelling, unicode.fold_char(part)) }
  spelling
}

fn add_simplified(edit spelling: Text, folded: Char) {
  if is_accent(folded) { return }
  match folded {
    '\u{200b}'..='\u{200d}' | '\u{2060}' | '\u{feff}' => {}
    'ß' => spelling.add("ss")
    'æ' => spelling.add("ae")
    'œ' => spelling.add("oe")
    'ø' => spelling.push('o')
    'ł' => spelling.push('l')
    'đ' => spelling.push('d')
    'ı' => spelling.push('i')
    '\u{2018}' | '\u{2019}' | '\u{2bc}' => spelling.push('\'')
    '\u{201c}'..='\u{201e}' => spelling.push('"')
    '\u{ad}' | '\u{2010}'..='\u{2015}' | '\u{2212}' => spelling.push('-')
    else => spelling.push_char(folded)
  }
}

// Returns how many bytes a character is respelled as.
pub inline fn size_of(character: Char) -> Size {
  if character < '\u{80}' { return 1 }
  short_spellings.get(Int(character))?.size else spelling_of(character).size
}

pub fn add_respelled(edit spelled: Text, text: Str) {
  var rest = text
  loop {
    ascii = rest[..ascii_size(rest)]
    spelled.add(ascii)
    spelled.lower_from(spelled.size - ascii.size)
    rest = rest[ascii.size..]
    character = rest.next_char() else return
    if short_spellings.get(Int(character)) is some(spelling) {
      spelled.add(spelling)
    } else {
      spelled.add(spelling_of(character))
    }
  }
}

inline fn ascii_size(bytes: [u8]) -> Size { bytes.find_where(byte => byte >= 0x80) else bytes.size }

// Returns where the accents from `at` on end, which is `at` itself if there are none.
pub fn accents_end(text: Str, at: Int) -> Int {
  var end = at
  while text.bytes.decode_char(end) is some((character, size)) and is_accent(character) {
    end += size
  }

  end
}
