import ./content { Kind }
import ./samples { content_of }

fn shown(text: Str, word: Str, kind: Kind = :ordinary) -> Text {
  content = content_of(kind, text)
  span = content.field.find(Term.new(word)) else panic("the text has the word")
  content.around(span, [Term.new(word)]).marked()
}

test "a long text is cut between words" {
  expect shown("{"reeds ".repeat(20)}Heron{" reeds".repeat(20)}", "heron")
    == "…{"reeds ".repeat(6)}[Heron]{" reeds".repeat(6)}…"
}

test "a text without spaces is cut between characters" {
  expect shown("{"水".repeat(20)}鷺{"水".repeat(20)}", "鷺")
    == "…{"水".repeat(13)}[鷺]{"水".repeat(13)}…"
}

test "highlights stay in place when folding changes the size" {
  expect shown("4 \u{212a}, 9 \u{212a}, 50 k\u{2126} in all", "kω")
    == "4 \u{212a}, 9 \u{212a}, 50 [k\u{2126}] in all"
}

test "highlights that overlap or touch are joined" {
  words = ["s", "heron", "er"].map(word => Term.new(word))
  expect content_of(:ordinary, "Herons, her").whole(words).marked("<", ">") == "<Herons>, h<er>"
}

expect content_of(:ordinary, "aaa").whole([Term.new("aa")]).marked() == "[aa]a"

test "a marked snippet is one line, with no control characters" {
  expect shown("\ta\r\n  heron\u{1b}c\n", "heron") == "a [heron] c"
}

fn marked_source(text: Str, words: [Text]) -> Text {
  content_of(:forgiving, text).whole(words.map(word => Term.new(word))).marked()
}

// A highlight has whole characters, and those that share one are joined.
expect marked_source("oﬃce", ["of"]) == "[oﬃ]ce"
expect marked_source("oﬃce", ["of", "ic"]) == "[oﬃc]e"

// What gave nothing is highlighted inside a match, but only accents are at its end.
expect marked_source("-re-sign-", ["resign"]) == "-[re-sign]-"
expect marked_source("re-sign", ["re", "sign"]) == "[re]-[sign]"
expect marked_source("\u{301}e\u{301}\u{323}te", ["e", "t"]) == "\u{301}[e\u{301}\u{323}te]"
expect marked_source("e-\u{301}", ["e"]) == "[e]-\u{301}"
expect marked_source("α\u{345}ς", ["α"]) == "[α\u{345}]ς"

test "a passage is shown whole, and its context is measured in the text's own bytes" {
  word = "he{"\u{301}".repeat(300)}ron{"\u{301}".repeat(300)}"
  expect shown("{"ﬁ".repeat(200)}{word}{"é".repeat(200)}", "heron", :forgiving)
    == "…{"ﬁ".repeat(13)}[{word}]{"é".repeat(20)}…"
}
