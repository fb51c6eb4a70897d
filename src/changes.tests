import random

fn applied(changes: [Change], before: Str) -> Text {
  var text = copy before
  for change in changes {
    text.replace_range(change.start, change.start + change.removed, change.added)
  }

  text
}

fn numbers(from: Int, to: Int) -> Text { List.filled_by(to - from, n => "{from + n} ").join("") }

test "changes that are far apart are found one by one" {
  expect between("a{numbers(0, 99)}old{numbers(0, 99)}", "é{numbers(0, 99)}{numbers(0, 99)}!") == [
    Change { start: 0, removed: 1, added: "é" },
    Change { start: 289, removed: 3, added: "" },
    Change { start: 576, removed: 0, added: "!" },
  ]
}

test "a terminal that has scrolled has two changes" {
  expect between(numbers(0, 2000), numbers(500, 2002)).map(change => (change.removed, change.added))
    == [(numbers(0, 500).size, ""), (0, "2000 2001 ")]
}

expect between("same", "same") == []

// With so few letters, anchors are often found in the wrong place. é and è share their first byte.
test "the changes turn one text into the other" (seed: u64) {
  var rng = random.new(seed)
  pieces: List<Text> = ["é", "è", "a".repeat(40), "éa".repeat(20)]
  var parts = List.filled_by(rng.below(300), _ => pieces[rng.below(4)])
  before = parts.join("")
  share = rng.float()
  for edit part in parts {
    if rng.chance(share * share) { part = pieces[rng.below(4)].repeat(rng.below(3)) }
  }

  after = parts.join("")
  expect applied(between(before, after), before) == after
}

expect narrowed("a grey heron", 2, 12, "green heron")
  == Change { start: 5, removed: 1, added: "en" }

expect narrowed("aéé", 1, 5, "ééé") == Change { start: 5, removed: 0, added: "é" }
expect narrowed("é", 0, 2, "è") == Change { start: 0, removed: 2, added: "è" }
