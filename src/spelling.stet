// The first four steps towards a plain form, which take each character alone. A text that has been
// through them is *respelled*.
part proofs/spelling

import unicode { folded, is_scalar_value }
import unicode/forms
import ./cases
import ./proofs/folding { fold_point, is_range }
import ./whitespace { has_space_at, is_space }

pub spec fn respelled(text: [u8]) -> [u8] {
  opaque

  claim is_utf8(result)

  spellings_are_folded(utf8_chars(text))
  utf8_chars(text).flat_map(point => respelled_point(point))
}

spec fn respelled_point(point: Int) -> [u8] {
  decomposed(point).flat_map(part => simplified(fold_point(part)))
}

// Step 1.
spec fn decomposed(point: Int) -> [Int] {
  parts = forms.normalize_spec(:nfkd, [point])
  if parts.any(part => is_space(part)) { [point] } else { parts }
}

// Steps 3 and 4.
spec fn simplified(point: Int) -> [u8] {
  claim is_utf8(result)

  match point {
    0x300..=0x36f | 0x200b..=0x200d | 0x2060 | 0xfeff => []
    0xdf => ['s', 's']
    0xe6 => ['a', 'e']
    0x153 => ['o', 'e']
    0xf8 => ['o']
    0x142 => ['l']
    0x111 => ['d']
    0x131 => ['i']
    0x2018 | 0x2019 | 0x2bc => ['\'']
    0x201c..=0x201e => ['"']
    0xad | 0x2010..=0x2015 | 0x2212 => ['-']
    else => if is_scalar_value(point) { utf8_of(point) } else { [] }
  }
}

// Where the boundary `at` of a text is once that's respelled.
pub spec fn spelled_place(text: [u8], at: Int) -> Int {
  if 0 <= at <= text.size { respelled(text[..at]).size } else { 0 }
}

// Where the accents from `at` on end, which is `at` itself if there are none.
pub spec fn after_accents(text: [u8], at: Int) -> Int {
  opaque

  decreases text.size - at
  claim if has_accent_at(text, at) { at < result <= text.size } else { result == at }

  if has_accent_at(text, at) { after_accents(text, at + utf8_width(text[at])) } else { at }
}

spec fn has_accent_at(text: [u8], at: Int) -> Bool {
  0 <= at < text.size and utf8_whole(text, at) and 0x300 <= utf8_point(text, at) <= 0x36f
}

// Latin, Greek and Cyrillic take at most two bytes, and are respelled by a table.
const short_limit = 0x800

// Only the build uses this list. The table is one text, so that a proof can try every character.
const short_spellings: List<Text> = List.filled_by(short_limit, number => {
  spelling_of(Char.of(u32(number)) else panic("the surrogates come later"))
})

const table_text: Text = short_spellings.join("")

const table_bounds: List<u16> = List.filled_by(short_limit + 1, count => {
  u16(short_spellings[..count].sum(spelling => spelling.size))
})

inline fn short_spelling(point: Int) -> Str {
  table_text[table_bounds[point]..table_bounds[point + 1]]
}

fn is_accent(character: Char) -> Bool { character is '\u{300}'..='\u{36f}' }

fn spelling_of(character: Char) -> Text {
  claim result.bytes == respelled_point(Int(character))

  parts = decompose(character)
  var spelling = ""
  for part in parts.chars {
    invariant spelling.bytes + utf8_chars(_rest).flat_map(point => simplified(fold_point(point)))
      == respelled_point(Int(character))

    proof folding.folds_char(part)
    add_simplified(edit spelling, unicode.fold_char(part))
  }

  spelling
}

fn decompose(character: Char) -> Text {
  claim utf8_chars(result) == decomposed(Int(character))

  own = "{character}"
  parts = unicode.nfkd(own)
  proof utf8_one(Int(character))
  proof forms.form_matches_spec(:nfkd, own)
  if has_space(parts) { own } else { parts }
}

fn has_space(text: Str) -> Bool {
  claim result == utf8_chars(text).any(point => is_space(point))

  for character in text.chars {
    invariant utf8_chars(_rest).any(point => is_space(point))
      == utf8_chars(text).any(point => is_space(point))

    if character.is_space() { return true }
  }

  false
}

fn add_simplified(edit spelling: Text, folded: Char) {
  claim spelling.bytes == (old spelling).bytes + simplified(Int(folded))

  if is_accent(folded) { return }
  match folded {
    '\u{200b}'..='\u{200d}' | '\u{2060}' | '\u{feff}' => {}
    'ß' => spelling.add("ss")
    'æ' => spelling.add("ae")
    'œ' => spelling.add("oe")
    'ø' => spelling.push('o')
    'ł' => spelling.push('l')
    'đ' => spelling.push('d')
    'ı' => spelling.push('i')
    '\u{2018}' | '\u{2019}' | '\u{2bc}' => spelling.push('\'')
    '\u{201c}'..='\u{201e}' => spelling.push('"')
    '\u{ad}' | '\u{2010}'..='\u{2015}' | '\u{2212}' => spelling.push('-')
    else => spelling.push_char(folded)
  }
}

// Returns how many bytes a character is respelled as.
pub inline fn size_of(character: Char) -> Size {
  claim result == respelled(utf8_of(Int(character))).size

  proof respells_char(character)
  if character < '\u{80}' { return 1 }
  if Int(character) < short_limit { return short_spelling(Int(character)).size }
  spelling_of(character).size
}

pub fn add_respelled(edit spelled: Text, text: Str) {
  claim spelled.bytes == (old spelled).bytes + respelled(text)

  var rest = text
  loop {
    invariant spelled.bytes + respelled(rest) == (old spelled).bytes + respelled(text)

    ascii = rest[..ascii_size(rest)]
    proof respells_cut(rest, ascii.size)
    proof respells_ascii(ascii)
    spelled.add(ascii)
    spelled.lower_from(spelled.size - ascii.size)
    rest = rest[ascii.size..]
    spec unread = rest.bytes
    character = rest.next_char() else return
    proof folding.decodes(unread, 0)
    proof respells_cut(unread, utf8_width(unread[0]))
    proof respells_char(character)
    if Int(character) < short_limit {
      spelled.add(short_spelling(Int(character)))
    } else {
      spelled.add(spelling_of(character))
    }
  }
}

inline fn ascii_size(bytes: [u8]) -> Size { bytes.find_where(byte => byte >= 0x80) else bytes.size }

pub fn accents_end(text: Str, at: Int) -> Int {
  claim result == after_accents(text, at)

  var end = at
  while text.bytes.decode_char(end) is some((character, size)) and is_accent(character) {
    invariant after_accents(text, end) == after_accents(text, at)

    end += size
  }

  end
}
