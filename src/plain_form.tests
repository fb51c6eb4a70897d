import random
import ./samples { awkward_text }
import ../test/models/five_steps

expect of("Signiﬁcant CO₂ Ⅳ ＡＢ") == "significant co2 iv ab"
expect of("Gödel’s İstanbul cafe\u{301} zero\u{200b}width") == "godel's istanbul cafe zerowidth"
expect of("ẞ Æ Œ Ø Ł Đ ı Ǿ ŉ „a“") == "ss ae oe o l d i o 'n \"a\""

// These decompose into something with whitespace, so they stay as they are.
expect of("\u{a0}\u{2003}¨ﷺ") == "\u{a0}\u{2003}¨ﷺ"

// Hindi and Japanese need their marks, and folding makes U+0345 a letter before accents go.
expect of("किताब が ᾳ") == "किताब か\u{3099} αι"

expect of("re-sign a - b --force a\u{2014}\u{2212}b") == "resign a  b --force a--b"
expect of("a-\u{200b}-b c-\u{200b}\n\u{feff} d") == "a--b cd"
expect of("a-\n-\n-b c-\n--d") == "ab c--d"
expect words_of(" Résumé - \u{301} hypo-\nthesis ") == ["resume", "hypo", "thesis"]

test "a line break is measured in bytes" {
  gap = "\u{3000}".repeat(19) + "\u{a0}\n"
  expect of("a-{gap}b") == "ab" and of("a-{gap}") == "a"
  expect of("a-{gap} b") == "a{gap} b"
}

test "any text has the plain form that the five steps give" (text: Text) {
  expect of(text) == five_steps.plain_form(text)
}

test "hyphens and whitespace have the plain form that the five steps give" (seed: u64) {
  var rng = random.new(seed)
  text = awkward_text(edit rng, 30)
  expect of(text) == five_steps.plain_form(text)
}
