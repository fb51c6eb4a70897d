// Why what's kept of some bytes depends only on those near them.
part of hyphens

pub proof fn keeps_in_turn(text: [u8], from: Int, middle: Int, to: Int) {
  require 0 <= from <= middle <= to <= text.size
  claim kept(text, from, to) == kept(text, from, middle) + kept(text, middle, to)

  if middle < to { keeps_in_turn(text, from, middle, to - 1) }
}

proof fn keeps_run(text: [u8], from: Int, to: Int, are_dropped: Bool) {
  require 0 <= from <= to <= text.size
  require every at in from..to { is_dropped(text, at) == are_dropped }
  claim kept(text, from, to) == if are_dropped { [] } else { text[from..to] }

  if from < to { keeps_run(text, from, to - 1, are_dropped) }
}

proof fn run_has_no_hyphen(text: [u8], from: Int) {
  decreases text.size - from
  claim every at in from..run_end(text, from) { not has_hyphen_at(text, at) }

  if has_space_at(text, from) { run_has_no_hyphen(text, from + utf8_width(text[from])) }
}

// So only the last hyphen before a byte can drop it.
proof fn drops_stop_at_hyphens(text: [u8]) {
  claim every hyphen in 0..text.size {
    every at in hyphen + 1..drop_end(text, hyphen) { not has_hyphen_at(text, at) }
  } by {
    run_has_no_hyphen(text, hyphen + 1)
  }
}

// Up to `limit`, a run of whitespace is the same in a text and in the part of it at `start`.
proof fn runs_alike(text: [u8], part: [u8], start: Int, from: Int, limit: Int) {
  require appears_at(text, part, start), 0 <= from <= part.size
  require limit + 3 <= part.size or start + part.size == text.size
  decreases part.size - from
  claim min(run_end(part, from), limit) == min(run_end(text, start + from) - start, limit)

  if from < limit and has_space_at(part, from) {
    runs_alike(text, part, start, from + utf8_width(part[from]), limit)
  }
}

proof fn drops_alike(text: [u8], part: [u8], start: Int, hyphen: Int) {
  require appears_at(text, part, start), 0 <= hyphen < part.size
  require hyphen > 0 or start == 0
  require hyphen + reach < part.size or start + part.size == text.size
  claim drop_end(text, start + hyphen) == start + drop_end(part, hyphen)

  runs_alike(text, part, start, hyphen + 1, hyphen + 62)
}

// `part` is at `start` in the text, and has enough of it around its own bytes from..to.
pub spec fn has_context(text: [u8], part: [u8], start: Int, from: Int, to: Int) -> Bool {
  appears_at(text, part, start)
    and 0 <= from <= to <= part.size
    and (from >= reach or start == 0)
    and (to + reach <= part.size or start + part.size == text.size)
}

proof fn is_dropped_alike(text: [u8], part: [u8], start: Int, at: Int) {
  require has_context(text, part, start, at, at + 1)
  claim is_dropped(text, start + at) == is_dropped(part, at)

  prove every hyphen in 0..at + 1 {
    if at < drop_end(part, hyphen) { is_dropped(text, start + at) }
  } by {
    drops_alike(text, part, start, hyphen)
  }
}

proof fn keeps_same(text: [u8], part: [u8], start: Int, from: Int, to: Int) {
  require appears_at(text, part, start), 0 <= from <= to <= part.size
  require every at in from..to { is_dropped(text, start + at) == is_dropped(part, at) }
  claim kept(text, start + from, start + to) == kept(part, from, to)

  if from < to { keeps_same(text, part, start, from, to - 1) }
}

pub proof fn keeps_alike(text: [u8], part: [u8], start: Int, from: Int, to: Int) {
  require has_context(text, part, start, from, to)
  claim kept(text, start + from, start + to) == kept(part, from, to)

  prove every at in from..to { is_dropped(text, start + at) == is_dropped(part, at) } by {
    is_dropped_alike(text, part, start, at)
  }
}

// Where there's no whitespace, nothing is dropped but lone hyphens.
proof fn drops_only_hyphens(text: [u8], start: Int, end: Int) {
  require text.is_boundary(start), every at in start..end { not has_space_at(text, at) }
  claim every at in start..end { is_dropped(text, at) == is_lone(text, at) } by {
    prove every hyphen in 0..at { drop_end(text, hyphen) <= at } by {
      if hyphen < start { whitespace.run_stops(text, hyphen + 1, start) }
    }
  }
}

// A hyphen at an end of the word may be kept in the text, but the rest is treated alike.
pub proof fn keeps_word(text: [u8], word: [u8], start: Int) {
  require is_utf8(text), is_utf8(word), appears_at(text, word, start)
  require every at in 0..word.size { not has_space_at(word, at) }
  claim kept(text, 0, text.size).contains(kept(word, 0, word.size))

  from = Int(is_lone(word, 0))
  to = max(word.size - Int(is_lone(word, word.size - 1)), from)
  drops_only_hyphens(word, 0, word.size)
  keeps_in_turn(word, 0, from, to)
  if from < to {
    whitespace.match_is_unspaced(text, word, start)
    drops_only_hyphens(text, start, start + word.size)
  }

  keeps_same(text, word, start, from, to)
  keeps_part(text, start + from, start + to)
}

pub proof fn keeps_part(text: [u8], from: Int, to: Int) {
  require 0 <= from <= to <= text.size
  claim kept(text, 0, text.size)
    == kept(text, 0, from) + kept(text, from, to) + kept(text, to, text.size)
  claim kept(text, 0, to) == kept(text, 0, from) + kept(text, from, to)
  claim appears_at(kept(text, 0, text.size), kept(text, from, to), kept(text, 0, from).size)

  keeps_in_turn(text, 0, to, text.size)
}

proof fn run_ends_whole(text: [u8], from: Int) {
  require is_utf8(text), text.is_boundary(from)
  decreases text.size - from
  claim text.is_boundary(run_end(text, from))

  if has_space_at(text, from) { run_ends_whole(text, from + utf8_width(text[from])) }
}

proof fn drops_whole_char(text: [u8], at: Int) {
  require is_utf8(text), folding.starts_char(text, at)
  claim every inside in at..at + utf8_width(text[at]) {
    is_dropped(text, inside) == is_dropped(text, at)
  }

  prove every hyphen in 0..text.size {
    if is_lone(text, hyphen) { text.is_boundary(drop_end(text, hyphen)) }
  } by {
    run_ends_whole(text, hyphen + 1)
  }
}

pub proof fn keeps_folding(text: [u8], from: Int) {
  require folding.is_folded(text), text.is_boundary(from)
  decreases text.size - from
  claim folding.is_folded(kept(text, from, text.size))

  if from < text.size {
    next = from + utf8_width(text[from])
    keeps_folding(text, next)
    keeps_in_turn(text, from, next, text.size)
    drops_whole_char(text, from)
    keeps_run(text, from, next, is_dropped(text, from))
    folding.word_char(text, from)
    folding.folds_point(utf8_point(text, from))
    folding.folds_join(text[from..next], kept(text, next, text.size))
  }
}

// The texts differ only in start..old_end of the old one, which is start..new_end of the new.
pub spec fn is_change(text: [u8], before: [u8], start: Int, old_end: Int, new_end: Int) -> Bool {
  0 <= start <= old_end <= before.size
    and start <= new_end <= text.size
    and text[..start] == before[..start]
    and text[new_end..] == before[old_end..]
}

pub proof fn keeps_before_change(text: [u8], before: [u8], start: Int, to: Int) {
  require 0 <= start <= min(text.size, before.size), text[..start] == before[..start]
  require to == 0 or 0 <= to <= start - reach
  claim kept(text, 0, to) == kept(before, 0, to)

  if to > 0 {
    keeps_alike(text, text[..start], 0, 0, to)
    keeps_alike(before, text[..start], 0, 0, to)
  }
}

pub proof fn keeps_after_change(
  text: [u8],
  before: [u8],
  old_end: Int,
  new_end: Int,
  from: Int,
  to: Int,
) {
  spec growth = new_end - old_end

  require 0 <= old_end <= before.size,
    0 <= new_end <= text.size,
    text[new_end..] == before[old_end..]
  require from <= to <= before.size, from == before.size or from >= old_end + reach

  claim kept(text, 0, to + growth) == kept(text, 0, from + growth) + kept(before, from, to)
  claim kept(before, 0, to) == kept(before, 0, from) + kept(before, from, to)

  keeps_in_turn(text, 0, from + growth, to + growth)
  if from < to {
    keeps_alike(text, before[old_end..], new_end, from - old_end, to - old_end)
    keeps_alike(before, before[old_end..], old_end, from - old_end, to - old_end)
  }
}
