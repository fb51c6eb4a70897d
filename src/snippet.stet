// A piece of a window's text, with the query's words highlighted.
import ./field { Field, Span, Term }

// The most that's shown on each side of a match, in bytes.
const context_size = 40

// `text` is copied exactly from byte `start` of a title or body, and `has_more` says whether that
// goes on after it. The highlights are ranges of `text`, in order, and no two of them touch.
pub data Snippet { text: Text, start: Int, has_more: Bool, highlights: List<Span> }

pub fn whole(field: Field, words: [Term]) -> Snippet { cut(field, 0, field.text().size, words) }

// Shows `focus`, which is a range of the searched text, and the words on each side of it. Where
// there are no spaces to cut at, as in Chinese, it cuts between any two characters.
pub fn around(field: Field, focus: Span, words: [Term]) -> Snippet {
  start = field.to_original(focus.start)
  end = field.to_original(focus.end)
  cut(field, start - lead_size(field.text()[..start]), end + trail_size(field.text()[end..]), words)
}

fn lead_size(before: Str) -> Int {
  if before.size <= context_size { return before.size }
  context = before.last_bytes(context_size)
  space = context.bytes.find_where(byte => byte.is_space()) else return context.size
  context.size - (space + 1)
}

fn trail_size(after: Str) -> Int {
  if after.size <= context_size { return after.size }
  context = after.first_bytes(context_size)
  context.bytes.find_last_where(byte => byte.is_space()) else context.size
}

fn cut(field: Field, start: Int, end: Int, words: [Term]) -> Snippet {
  found = occurrences(field.searched(), field.to_searched(start), field.to_searched(end), words)
  highlights = merged(found).map(span => Span {
    start: field.to_original(span.start) - start,
    end: field.to_original(span.end) - start,
  })

  Snippet { text: field.text()[start..end], start, has_more: end < field.text().size, highlights }
}

fn occurrences(text: Str, from: Int, to: Int, words: [Term]) -> List<Span> {
  var found = List<Span>()
  for word in words {
    var end = from
    while word.needle.find(text, end, to) is some(start) {
      end = start + word.text().size
      found.push(Span { start, end })
    }
  }

  found
}

// Sorts spans, and joins those that overlap or touch.
fn merged(spans: [Span]) -> List<Span> {
  var joined = List<Span>()
  for span in spans.sorted_by(span => span.start) {
    if edit joined.last() is some(last) and span.start <= last.end {
      last.end = max(last.end, span.end)
    } else {
      joined.push(span)
    }
  }

  joined
}

// Returns the snippet as one line, with each highlight between `open` and `close`, and an ellipsis
// where it was cut. Whitespace and control characters become single spaces, so a window's text
// can't send commands to a terminal. It isn't escaped for HTML.
pub fn Snippet.marked(self, open: Str = "[", close: Str = "]") -> Text {
  var line = "", done = 0
  for span in @highlights {
    line.add(printable(@text[done..span.start]))
    line.add("{open}{printable(@text[span.start..span.end])}{close}")
    done = span.end
  }

  line.add(printable(@text[done..]))
  "{if @start > 0 { "…" } else { "" }}{line.trim()}{if @has_more { "…" } else { "" }}"
}

fn printable(text: Str) -> Text {
  var line = ""
  for character in text.chars {
    if not (character.is_space() or character.is_unsafe_to_print()) {
      line.push_char(character)
    } else if not line.ends_with(" ") {
      line.push(' ')
    }
  }

  line
}
