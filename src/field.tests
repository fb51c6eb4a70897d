import random
import sim
import ./samples { field_of }

// Folding shrinks the Kelvin sign from 3 bytes to 1, and grows Ⱥ from 2 to 3.
table Letter | text: Str {
  ascii      | "A"
  accented   | "É"
  shrinking  | "\u{212a}"
  growing    | "Ⱥ"
  emoji      | "🦉"
}

fn spell(letters: [Letter]) -> Text { letters.map(letter => letter.text).join("") }

expect field_of("AÉ\u{212a}Ⱥ🦉").searched().trim() == "AÉkⱥ🦉"

test "every boundary converts both ways" (letters: List<Letter>) {
  field = field_of(spell(letters))
  for count in 0..=letters.size {
    prefix = spell(letters[..count])
    folded_size = unicode.fold_simple(prefix).size
    expect field.to_searched(prefix.size) == folded_size
    expect field.to_original(folded_size) == prefix.size
  }
}

fn landmarks_in(field: Field) -> List<Offset>? {
  field.folded.map(folded => landmarks.listed(folded.landmarks))
}

test "an edited field has the texts and the matches of a new one" (
  before: List<Letter>,
  removed: List<Letter>,
  added: List<Letter>,
  after: List<Letter>,
) {
  var field = field_of(spell(before + removed + after)), head = Head.new()
  field.replace_range(spell(before).size, spell(before + removed).size, spell(added), edit head)
  fresh = field_of(spell(before + added + after))
  expect field.text() == fresh.text() and field.searched() == fresh.searched()
  expect landmarks_in(field) == landmarks_in(fresh)

  // The sieve keeps traces of old text, so only what it finds has to be the same.
  edited = unicode.fold_simple(spell(before.last_items(4) + added + after.first_items(4)))
  if not edited.is_empty() {
    expect field.find(Term.new(edited)) == fresh.find(Term.new(edited))
  }
}

test "a copy that's needed a second time is kept, until the field is built again" {
  var field = field_of("old line\n".repeat(1000)), head = Head.new()
  for round in 0..3 {
    field.replace_range(9, 9, "\u{2126}", edit head)
    expect field.find(Term.new("ωold")) == Span { start: 9, end: 14 }
    field.replace_range(9, 12, "", edit head)
    expect (field.folded is none) == (round == 0) and field.searched() == field.original.padded()
  }

  field.replace_range(0, 6000, "", edit head)
  expect field.folded is none
}

// Whether this many bytes can be added to the text without asking for memory.
fn has_room(edit buffer: Buffer, more: Size) -> Bool {
  var head = Head.new()
  (end, added) = (buffer.text().size, " ".repeat(more))
  sim.bytes_allocated(() => buffer.replace_range(end, end, added, edit head)) == 0
}

test "a terminal that's cleared gives back the room of its old lines" {
  var field = field_of("old line\n".repeat(10_000)), head = Head.new()
  field.replace_range(0, 90_000, "$ ", edit head)
  expect not has_room(edit field.original, 45_000)
}

// A copy has all that a field uses, including its sieve, but none of its spare room.
fn bytes_used(field: Field) -> Int {
  var copies = List<Field>()
  sim.bytes_allocated(() => copies.push(field))
}

// Removes most or a little of the text, from either end or the middle, or else adds to it.
fn resize_at_random(edit rng: random.Rng, edit field: Field, edit head: Head, line: Str) {
  text = copy field.text()
  start = text.first_bytes([0, rng.between(0, text.size >> rng.below(5))][rng.below(2)]).size
  kept = text[start..].last_bytes([0, rng.between(0, text.size >> rng.below(5))][rng.below(2)]).size
  if rng.chance(0.2) {
    field.replace_range(start, start, line.repeat(rng.below(1000)), edit head)
  } else {
    field.replace_range(start, text.size - kept, "", edit head)
  }
}

test "after any edits, a field's memory is in proportion to its present text" (seed: u64) {
  var rng = random.new(seed), head = Head.new()
  line = ["old line\n", "50 k\u{2126}\n"][rng.below(2)]
  var field = field_of(line.repeat(rng.below(4000)))
  for _ in 0..rng.between(1, 6) { resize_at_random(edit rng, edit field, edit head, line) }

  size = field.text().size
  too_much = 4 * size + 4096
  expect bytes_used(field) < 8 * size + if size < 500 { 4096 } else { 140_000 }
  if edit field.folded is some(folded) {
    expect not has_room(edit folded.buffer, too_much)
    expect not landmarks.has_room(edit folded.landmarks, too_much / line.size)
  }

  expect not has_room(edit field.original, too_much)
}

// No cut is large enough to wear its chunk out, and the text as a whole keeps growing.
test "a log that's thinned out as it grows keeps a sieve in proportion to it" {
  var field = field_of(""), head = Head.new()
  for _ in 0..20 {
    size = field.text().size
    field.replace_range(size, size, "old line\n".repeat(8000), edit head)
    for start in [size + 38_000, size] { field.replace_range(start, start + 32_000, "", edit head) }
  }

  expect bytes_used(field) < 3 * bytes_used(field_of(field.text()))
}
