import sim
import ./samples { field_of }

// Folding shrinks the Kelvin sign from 3 bytes to 1, and grows Ⱥ from 2 to 3.
table Letter | text: Str {
  ascii      | "A"
  accented   | "É"
  shrinking  | "\u{212a}"
  growing    | "Ⱥ"
  emoji      | "🦉"
}

fn spell(letters: [Letter]) -> Text { letters.map(letter => letter.text).join("") }

expect field_of("AÉ\u{212a}Ⱥ🦉").searched().trim() == "AÉkⱥ🦉"

test "every boundary converts both ways" (letters: List<Letter>) {
  field = field_of(spell(letters))
  for count in 0..=letters.size {
    prefix = spell(letters[..count])
    folded_size = unicode.fold_simple(prefix).size
    expect field.to_searched(prefix.size) == folded_size
    expect field.to_original(folded_size) == prefix.size
  }
}

test "an edited field has the texts and the matches of a new one" (
  before: List<Letter>,
  removed: List<Letter>,
  added: List<Letter>,
  after: List<Letter>,
) {
  var field = field_of(spell(before + removed + after)), head = Head.new()
  field.replace_range(spell(before).size, spell(before + removed).size, spell(added), edit head)
  fresh = field_of(spell(before + added + after))
  expect field.text() == fresh.text() and field.searched() == fresh.searched()
  expect field.folded == fresh.folded and field.landmarks == fresh.landmarks

  // The sieve keeps traces of old text, so only what it finds has to be the same.
  edited = unicode.fold_simple(spell(before.last_items(4) + added + after.first_items(4)))
  if not edited.is_empty() {
    expect field.find(Term.new(edited)) == fresh.find(Term.new(edited))
  }
}

// Whether this many bytes can be added to the text without asking for memory.
fn has_room(edit buffer: Buffer, more: Size) -> Bool {
  var head = Head.new()
  (end, added) = (buffer.text().size, " ".repeat(more))
  sim.bytes_allocated(() => buffer.replace_range(end, end, added, edit head)) == 0
}

test "a terminal that's cleared gives back the room of its old lines" {
  var field = field_of("old line\n".repeat(10_000)), head = Head.new()
  field.replace_range(0, 90_000, "$ ", edit head)
  expect not has_room(edit field.original, 45_000)
}
