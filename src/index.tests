import random

fn index_of(texts: [Str]) -> Index {
  var index = Index.new(0)
  for slot, text in texts {
    index.add_slot()
    index.add(slot, text)
  }

  index
}

test "the candidates have every fragment of every word" {
  index = index_of(["heron", "hero iron", "otter", "日本語"])
  expect index.candidates(["heron"]) == [0, 1]
  expect index.candidates(["her", "iro"]) == [1]
  expect index.candidates(["her", "ott"]) == []
  expect index.candidates(["日本語"]) == [3]
}

expect index_of(["HERON ΛΌΓΟΣ \u{212a}ILN"]) == index_of(["heron λόγος kiln"])

test "a short word rules nothing out" {
  expect index_of(["heron", ""]).candidates(["z", "zz", "日本"]) == [0, 1]
}

test "a bit stays set until the fragment's last occurrence goes" {
  var index = index_of(["cat cat"])
  index.remove(0, "cat")
  expect index.candidates(["cat"]) == [0]
  index.remove(0, "cat")
  expect index.candidates(["cat"]) == []
}

test "clearing a slot leaves nothing of it, and all of the others" {
  var index = index_of(["heron", "hero"])
  index.clear(0)
  expect index.candidates(["her"]) == [1]
  expect index == index_of(["", "hero"])
}

test "masks are exact on both sides of a group's edge" (seed: u64) {
  var rng = random.new(seed), index = index_of([""; 66]), model = List<(Int, Str)>()
  for _ in 0..20 {
    slot = [0, 1, 63, 64, 65][rng.below(5)]
    text = ["aaaa", "aab", "baaa"][rng.below(3)]
    if rng.chance(0.1) {
      index.clear(slot)
      model.retain(added => added.0 != slot)
    } else if model.find((slot, text)) is some(at) {
      index.remove(slot, text)
      model.remove(at)
    } else {
      index.add(slot, text)
      model.push((slot, text))
    }

    for word in ["aaa", "aab", "baa"] {
      var slots = model.filter(added => added.1.contains(word)).map(added => added.0).sorted()
      slots.dedup()
      expect index.candidates([word]) == slots
    }
  }
}
