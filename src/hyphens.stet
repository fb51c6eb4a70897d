// The last step towards a plain form, which drops lone hyphens from a respelled text, along with
// the line breaks that follow them.
part proofs/hyphens

import ./proofs/folding
import ./whitespace { has_space_at, run_end }

// What step 5 leaves of the bytes from..to of a text.
pub spec fn kept(text: [u8], from: Int, to: Int) -> [u8] {
  opaque

  claim result.size <= max(to - from, 0)

  if not 0 <= from < to <= text.size { return [] }
  kept(text, from, to - 1) + if is_dropped(text, to - 1) { [] } else { [text[to - 1]] }
}

spec fn is_dropped(text: [u8], at: Int) -> Bool {
  any hyphen in 0..at + 1 { at < drop_end(text, hyphen) }
}

// If there's a lone hyphen at `at`, this is where what's dropped with it ends. The 60 bytes are
// those that README.md promises, so a change to `max_break_size` alone breaks the proof.
spec fn drop_end(text: [u8], at: Int) -> Int {
  opaque

  claim at <= result <= at + 61 and (result > at) == is_lone(text, at)

  if not is_lone(text, at) { return at }
  end = run_end(text, at + 1)
  is_break = end - (at + 1) <= 60 and any feed in at + 1..end { text[feed] == '\n' }
  if is_break { end } else { at + 1 }
}

spec fn is_lone(text: [u8], at: Int) -> Bool {
  has_hyphen_at(text, at) and not has_hyphen_at(text, at - 1) and not has_hyphen_at(text, at + 1)
}

spec fn has_hyphen_at(text: [u8], at: Int) -> Bool { 0 <= at < text.size and text[at] == '-' }

// The most whitespace that's dropped with a hyphen, in bytes.
const max_break_size = 60

// Whether a byte is dropped depends on no more than this many bytes on each side of it.
pub const reach = max_break_size + 4

// Some bytes up to `end`, which are all dropped or all kept.
type Run { end: Int, is_dropped: Bool }

// Adds what's kept of the bytes from..to. The rest of the text is only their context.
pub fn add_kept(edit plain: Text, text: Str, from: Int, to: Int) {
  proved require 0 <= from <= to <= text.size
  claim plain.bytes == (old plain).bytes + kept(text, from, to)

  var at = from
  while at < to {
    run = run_at(text, at, to)
    proof keeps_run(text, at, run.end, run.is_dropped)
    proof keeps_in_turn(text, from, at, run.end)
    if not run.is_dropped { plain.add(text[at..run.end]) }
    at = run.end
  }
}

// Returns how many bytes are kept between `from` and each place from there through `to`.
pub fn kept_sizes(text: Str, from: Int, to: Int) -> List<Int> {
  proved require 0 <= from <= to <= text.size
  claim result.size == to - from + 1
  claim every offset, size in result { size == kept(text, from, from + offset).size }

  var sizes = List.filled(to - from + 1, 0), at = from, size = 0
  while at < to {
    invariant from <= at <= to and size == kept(text, from, at).size
    invariant every offset in 0..at - from + 1 {
      sizes[offset] == kept(text, from, from + offset).size
    }

    run = run_at(text, at, to)
    spec start = at
    while at < run.end {
      invariant start <= at <= run.end and size == kept(text, from, at).size

      (at, size) = (at + 1, size + Int(not run.is_dropped))
      sizes[at - from] = size
    }
  }

  sizes
}

fn run_at(text: Str, at: Int, to: Int) -> Run {
  proved require 0 <= at < to <= text.size
  claim at < result.end <= to
  claim every inside in at..result.end { is_dropped(text, inside) == result.is_dropped }

  proof drops_stop_at_hyphens(text)
  earliest = max(at - max_break_size, 0)
  if text.bytes[earliest..at + 1].find_last('-') is some(offset) {
    end = dropped_end(text, earliest + offset)
    if end > at { return Run { end: min(end, to), is_dropped: true } }
  }

  Run { end: at + 1 + text.bytes[at + 1..to].find_or_end('-'), is_dropped: false }
}

// Returns the end of what's dropped from a hyphen on, which is `hyphen` itself if that's kept.
fn dropped_end(text: Str, hyphen: Int) -> Int {
  proved require has_hyphen_at(text, hyphen)
  claim result == drop_end(text, hyphen)

  after = hyphen + 1
  if text.get(hyphen - 1) == '-' or text.get(after) == '-' { return hyphen }

  var end = after
  while text.bytes.decode_char(end) is some((character, size)) and character.is_space() {
    invariant after <= end <= after + max_break_size and run_end(text, end) == run_end(text, after)

    end += size
    if end - after > max_break_size { return after }
  }

  if text.bytes[after..end].has('\n') { end } else { after }
}
