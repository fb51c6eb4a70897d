// A piece of a window's text, with the query's words highlighted.
import unicode { folded }
import ./field as fields { Field, Span, Term }
import ./folding

// The most that's shown on each side of a match, in bytes.
const context_size = 40

const ellipsis = "…"

// `text` is copied exactly from byte `start` of a title or body, and `has_more` says whether that
// goes on after it. The highlights are ranges of `text`, in order, and no two of them touch.
pub data Snippet { text: Text, start: Int, has_more: Bool, highlights: List<Span> }

pub fn whole(field: Field, words: [Term]) -> Snippet {
  claim if result.highlights.is_empty() {
    every word in words { not field.has(word.bytes()) }
  }

  proof folding.no_drift_at_start(field.bytes())
  prove field.bytes()[..field.bytes().size] == field.bytes()
  prove every word in words {
    if field.has(word.bytes()) {
      has_match(folded(field.searched()), word.bytes(), 0, field.folded_bytes().size)
    }
  } by {
    fields.padding_has_no_say(folded(field.searched()), field.folded_bytes(), word.bytes())
  }

  cut(field, 0, field.text().size, words)
}

// Shows `focus`, which is a range of the searched text, and the words on each side of it. Where
// there are no spaces to cut at, as in Chinese, it cuts between any two characters.
pub fn around(field: Field, focus: Span, words: [Term]) -> Snippet {
  start = field.to_original(focus.start)
  end = field.to_original(focus.end)
  cut(field, start - lead_size(field.text()[..start]), end + trail_size(field.text()[end..]), words)
}

fn lead_size(before: Str) -> Int {
  if before.size <= context_size { return before.size }
  context = before.last_bytes(context_size)
  space = context.bytes.find_where(byte => byte.is_space()) else return context.size
  context.size - (space + 1)
}

fn trail_size(after: Str) -> Int {
  if after.size <= context_size { return after.size }
  context = after.first_bytes(context_size)
  context.bytes.find_last_where(byte => byte.is_space()) else context.size
}

fn cut(field: Field, start: Int, end: Int, words: [Term]) -> Snippet {
  claim if result.highlights.is_empty() {
    every word in words {
      not has_match(
        folded(field.searched()),
        word.bytes(),
        field.to_searched(start),
        field.to_searched(end),
      )
    }
  }

  var highlights =
    occurrences(field.searched(), field.to_searched(start), field.to_searched(end), words)
  if highlights.size > 1 { merge(edit highlights) }
  for edit span in highlights {
    span.start = field.to_original(span.start) - start
    span.end = field.to_original(span.end) - start
  }

  Snippet { text: field.text()[start..end], start, has_more: end < field.text().size, highlights }
}

fn occurrences(text: Str, from: Int, to: Int, words: [Term]) -> List<Span> {
  proved require folding.is_aligned(text)
  claim if result.is_empty() {
    every word in words { not has_match(folded(text), word.bytes(), from, to) }
  }

  var found = List<Span>()
  for word in words {
    var end = from
    while word.needle.find(text, end, to) is some(start) {
      end = start + word.text().size
      found.push(Span { start, end })
    }
  }

  found
}

// Sorts spans, and joins those that overlap or touch.
fn merge(edit spans: List<Span>) {
  claim spans.is_empty() == (old spans).is_empty()

  spans.sort_with((a, b) => a.start < b.start)
  var last = 0
  for next in 1..spans.size {
    if spans[next].start <= spans[last].end {
      spans[last].end = max(spans[last].end, spans[next].end)
    } else {
      last += 1
      spans[last] = spans[next]
    }
  }

  spans.truncate(last + 1)
}

// Returns the snippet as one line, with each highlight between `open` and `close`, and an ellipsis
// where it was cut. Whitespace and control characters become single spaces, so a window's text
// can't send commands to a terminal. It isn't escaped for HTML.
pub fn Snippet.marked(self, open: Str = "[", close: Str = "]") -> Text {
  var line = "", done = 0
  line.reserve(@text.size + @highlights.size * (open.size + close.size) + 2 * ellipsis.size)
  if @start > 0 { line.add(ellipsis) }
  first = line.size
  for span in @highlights {
    add_printable(edit line, @text[done..span.start])
    line.add(open)
    add_printable(edit line, @text[span.start..span.end])
    line.add(close)
    done = span.end
  }

  add_printable(edit line, @text[done..])
  trim_from(edit line, first)
  if @has_more { line.add(ellipsis) }
  line
}

fn trim_from(edit line: Text, first: Size) {
  line.truncate(first + line[first..].trim_end().size)
  kept = line.size - line[first..].trim_start().size
  if kept > first { line.replace_range(first, kept, "") }
}

// Copies the runs between the characters that become spaces.
fn add_printable(edit line: Text, text: Str) {
  var done: Size = 0, at: Size = 0, follows_space = false
  while at < text.size {
    byte = text[at]
    if (byte is ' '..='~') & ((byte != ' ') | (not follows_space)) {
      (at, follows_space) = (at + 1, byte == ' ')
      continue
    }

    (character, size) = text.bytes.decode_char(at) else panic("a character starts there")
    is_space = character.is_space() or character.is_unsafe_to_print()
    if is_space {
      line.add(text[done..at])
      if not follows_space { line.push(' ') }
      done = at + size
    }

    (at, follows_space) = (at + size, is_space)
  }

  line.add(text[done..])
}

spec fn has_match(text: [u8], word: [u8], from: Int, to: Int) -> Bool {
  any at in from..to - word.size + 1 { appears_at(text, word, at) }
}
