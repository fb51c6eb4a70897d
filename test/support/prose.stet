// Makes up text for the tests and the benchmarks. The prose is in three scripts, with the capitals,
// punctuation and line breaks of real text.
import random
import unicode

pub type Language = english | greek | chinese

const common_words = """
  the of and to a in is that it was for on as with be by at I this not are from or had have an he
  but which his they were you we their one all has been there she her can more if will would when
  so no what its also than into other some these out up them only about may time such two first do
  over my most new could any like then between after our me should through people where many those
  very how because well made even must work being much way each used see same both us before years
  """

// A rarer English word is made of syllables and an ending. Common parts are repeated.
const onsets =
  "b c c d d f g h l l m m n p p r r s s t t v w j k qu z br ch cl cr gr pl pr sh sp st th tr"

const rhymes = "a a e e e i i o o u y al an ar as ea ec el en en er er es ex id il im in in is it ol om on or ou ow ul un ur us"

const endings =
  "e e s s t d n y ed ed er es ing ing ly al ion tion ment ent ate ic ive ous ity ght ck"

const accented_words = "café naïve résumé Zürich Émile señor déjà Ångström façade"
const greek_onsets = "τ τ κ κ π π ν μ λ ρ σ δ γ θ χ φ β ξ ζ ψ στ πρ"
const greek_rhymes = "α α ο ο ε ι η ου ω υ ά έ ό ί ή ει αι ος ης ών"

const vocabulary_size = 30_000

// The windows in one language share a vocabulary, so the index can rule few of them out.
pub type Writer { vocabularies: List<List<Text>>, ranks: List<u16> }

pub fn Writer.new(edit rng: random.Rng) -> Writer {
  // As in real prose, the nth word of a vocabulary is about 1/n as common as the first.
  ranks = List.filled_by(1 << 18, _ => {
    rank = F64(vocabulary_size / 2).pow(rng.float()) * 2.0
    u16(rank.to_int_clamped(2, vocabulary_size) - 2)
  })

  Writer { vocabularies: Language.all.map(language => vocabulary(edit rng, language)), ranks }
}

fn pick(edit rng: random.Rng, parts: Str) -> Str {
  parts.words().get(rng.below(parts.words().count())) else panic("it's below the count")
}

fn vocabulary(edit rng: random.Rng, language: Language) -> List<Text> {
  var words = List<Text>()
  if language is :english {
    for word in common_words.words() { words.push(word) }
  }

  while words.size < vocabulary_size {
    var word = ""
    for _ in 0..rng.between(1, if words.size < 1000 or language is :chinese { 2 } else { 3 }) {
      word.add(syllable(edit rng, language))
    }

    if language is :english { word.add(pick(edit rng, endings)) }
    words.push(word)
  }

  words
}

fn syllable(edit rng: random.Rng, language: Language) -> Text {
  match language {
    :english => "{pick(edit rng, onsets)}{pick(edit rng, rhymes)}"
    :greek => "{pick(edit rng, greek_onsets)}{pick(edit rng, greek_rhymes)}"
    :chinese => "{Char.of(u32(0x4e00 + 5 * rng.below(3500))) else panic("it's an ideograph")}"
  }
}

// Returns at most `size` bytes, and less only so as not to split a character.
pub fn Writer.write(self, edit rng: random.Rng, language: Language, size: Int) -> Text {
  var text = ""
  text.reserve(size + 1000)
  while text.size < size {
    @add_sentence(edit rng, language, edit text)
    if rng.chance(0.25) { text.push('\n') } else if language is not :chinese { text.push(' ') }
  }

  text.truncate(text.first_bytes(size).size)
  text
}

fn Writer.add_sentence(self, edit rng: random.Rng, language: Language, edit text: Text) {
  words = @vocabularies[Int(language)]
  var first = words[@ranks[rng.below(@ranks.size)]][..]
  text.push_char(unicode.upper_char(first.next_char() else panic("no word is empty")))
  text.add(first)
  for _ in 0..rng.between(4, 24) {
    word = words[@ranks[rng.below(@ranks.size)]]
    match (language, rng.below(1000)) {
      (:chinese, 0..=120) => text.add("，{word}")
      (:chinese, _) => text.add(word)
      (:english, 0..=2) => text.add(" “{word}”")
      (:english, 3..=5) => text.add(" {word}’s")
      (:english, 6..=7) => text.add(" {pick(edit rng, accented_words)}")
      (_, 8..=15) => text.add(" ({rng.below(2030)})")
      (_, 16..=80) => text.add(", {word}")
      else => text.add(" {word}")
    }
  }

  text.add(if language is :chinese { "。" } else { "." })
}

// Returns the start of one of the text's characters.
pub fn any_place(edit rng: random.Rng, text: Str) -> Int {
  text.first_bytes(rng.below(text.size)).size
}

// Returns up to `size` bytes from anywhere in the text.
pub fn any_passage(edit rng: random.Rng, text: Str, size: Int) -> Str {
  text[any_place(edit rng, text)..].first_bytes(size)
}

// Returns `count` characters, each drawn from `alphabet`.
pub fn gibberish(edit rng: random.Rng, alphabet: Str, count: Int) -> Text {
  characters = alphabet.char_list()
  Text.from_chars(List.filled_by(count, _ => characters[rng.below(characters.size)]))
}

const ligatures: List<(Text, Text)> = [("ff", "ﬀ"), ("fi", "ﬁ"), ("fl", "ﬂ"), ("st", "ﬆ")]
const hyphenations: List<Text> = ["-\n", "-\n", "\u{ad}\n", "\u{2010}\r\n  "]
const line_chars = 70

// Sets a text as a PDF would give it, with ligatures and with words broken at the ends of lines.
pub fn typeset(edit rng: random.Rng, text: Str) -> Text {
  var page = "", column = 0, previous = ' '
  for character in text.chars {
    if column >= line_chars and unicode.is_letter(previous) and unicode.is_letter(character) {
      page.add(hyphenations[rng.below(hyphenations.size)])
      column = 0
    }

    previous = if column >= line_chars - 3 and character == ' ' { '\n' } else { character }
    page.push_char(previous)
    column = if previous == '\n' { 0 } else { column + 1 }
  }

  for (letters, ligature) in ligatures { page = page.replace(letters, ligature) }
  page
}
