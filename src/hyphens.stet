// The last step towards a plain form, which drops lone hyphens from a respelled text, along with
// the line breaks that follow them.

// The most whitespace that's dropped with a hyphen, in bytes.
const max_break_size = 60

// Whether a byte is dropped depends on no more than this many bytes on each side of it.
pub const reach = max_break_size + 4

// Some bytes up to `end`, which are all dropped or all kept.
type Run { end: Int, is_dropped: Bool }

// Adds what's kept of the bytes from..to. The rest of the text is only their context.
pub fn add_kept(edit plain: Text, text: Str, from: Int, to: Int) {
  var at = from
  while at < to {
    run = run_at(text, at, to)
    if not run.is_dropped { plain.add(text[at..run.end]) }
    at = run.end
  }
}

// Returns how many bytes are kept between `from` and each place from there through `to`.
pub fn kept_sizes(text: Str, from: Int, to: Int) -> List<Int> {
  var sizes = List.filled(to - from + 1, 0), at = from, kept = 0
  while at < to {
    run = run_at(text, at, to)
    while at < run.end {
      (at, kept) = (at + 1, kept + Int(not run.is_dropped))
      sizes[at - from] = kept
    }
  }

  sizes
}

fn run_at(text: Str, at: Int, to: Int) -> Run {
  earliest = max(at - max_break_size, 0)
  if text.bytes[earliest..at + 1].find_last('-') is some(offset) {
    end = dropped_end(text, earliest + offset)
    if end > at { return Run { end: min(end, to), is_dropped: true } }
  }

  Run { end: at + 1 + text.bytes[at + 1..to].find_or_end('-'), is_dropped: false }
}

// Returns the end of what's dropped from a hyphen on, which is `hyphen` itself if that's kept.
fn dropped_end(text: Str, hyphen: Int) -> Int {
  after = hyphen + 1
  if text.get(hyphen - 1) == '-' or text.get(after) == '-' { return hyphen }

  var end = after
  while text.bytes.decode_char(end) is some((character, size)) and character.is_space() {
    end += size
    if end - after > max_break_size { return after }
  }

  if text.bytes[after..end].has('\n') { end } else { after }
}
