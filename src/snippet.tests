import ./samples { field_of }

fn shown(text: Str, word: Str) -> Text {
  field = field_of(text)
  span = field.find(Term.new(word)) else panic("the text has the word")
  around(field, span, [Term.new(word)]).marked()
}

test "a long text is cut between words" {
  expect shown("{"reeds ".repeat(20)}Heron{" reeds".repeat(20)}", "heron")
    == "…{"reeds ".repeat(6)}[Heron]{" reeds".repeat(6)}…"
}

test "a text without spaces is cut between characters" {
  expect shown("{"水".repeat(20)}鷺{"水".repeat(20)}", "鷺")
    == "…{"水".repeat(13)}[鷺]{"水".repeat(13)}…"
}

test "highlights stay in place when folding changes the size" {
  expect shown("4 \u{212a}, 9 \u{212a}, 50 k\u{2126} in all", "kω")
    == "4 \u{212a}, 9 \u{212a}, 50 [k\u{2126}] in all"
}

test "highlights that overlap or touch are joined" {
  words = ["s", "heron", "er"].map(word => Term.new(word))
  expect whole(field_of("Herons, her"), words).marked("<", ">") == "<Herons>, h<er>"
}

expect whole(field_of("aaa"), [Term.new("aa")]).marked() == "[aa]a"

test "a marked snippet is one line, with no control characters" {
  expect shown("\ta\r\n  heron\u{1b}c\n", "heron") == "a [heron] c"
}
