// A piece of a window's text, with the query's words highlighted.
part proofs/snippet, proofs/source_snippet

import unicode { folded }
import ./field as fields { Field, Span, Term, texts_of }
import ./proofs/folding { folded_place, is_range, origin }
import ./plain_form { plain, plain_place }
import ./source as sources { Source }
import ./source_map { is_source }
import ./spelling { after_accents }

// The most that's shown on each side of a match, in bytes.
const context_size = 40

// A side is cut at a space only if that leaves this many bytes.
const min_context_size = 20

const ellipsis = "…"

// `text` is copied exactly from byte `start` of a title or body, and `has_more` says whether that
// goes on after it. The highlights are ranges of `text`, in order, and no two of them touch.
pub data Snippet { text: Text, start: Int, has_more: Bool, highlights: List<Span> }

// The snippet is copied from `whole`, and highlights these folded words and nothing else.
pub spec fn Snippet.is_true_to(self, whole: [u8], words: [[u8]]) -> Bool {
  appears_at(whole, @text, @start)
    and @has_more == (@start + @text.size < whole.size)
    and are_apart(@highlights)
    and (every span in @highlights { is_made_of_words(span, @text, words) })
    and every end in 0..@text.size + 1 {
      every start in 0..end {
        if spells_word(@text, start, end, words) { overlaps(@highlights, start, end) }
      }
    }
}

// The characters at start..end are one of the words, in some case.
spec fn spells_word(text: [u8], start: Int, end: Int, words: [[u8]]) -> Bool {
  is_range(text, start, end) and words.has(folded(text[start..end]))
}

// Each byte of the span is part of a word that lies inside the span.
spec fn is_made_of_words(span: Span, text: [u8], words: [[u8]]) -> Bool {
  every at in span.start..span.end {
    any start in span.start..at + 1 {
      any end in at + 1..span.end + 1 { spells_word(text, start, end, words) }
    }
  }
}

// The same for a forgiving finder, where the words are looked for in the plain form of `source`.
pub spec fn Snippet.is_true_to_plain(self, source: [u8], words: [[u8]]) -> Bool {
  opaque

  appears_at(source, @text, @start)
    and @has_more == (@start + @text.size < source.size)
    and are_apart(@highlights)
    and (every span in @highlights { is_range(@text, span.start, span.end) })
    and (every span in @highlights {
      every at in span.start..span.end {
        any part: Span {
          holds(span, part) and part.start <= at < part.end and @shows_word(part, source, words)
        }
      }
    })
    and every part: Span {
      if @shows_word(part, source, words) { overlaps(@highlights, part.start, part.end) }
    }
}

spec fn Snippet.shows_word(self, part: Span, source: [u8], words: [[u8]]) -> Bool {
  opaque

  any found: Span {
    any own: Span {
      is_word_at(plain(source), found, words)
        and is_source(own, found, source)
        and @shows(part, own)
    }
  }
}

spec fn is_word_at(text: [u8], span: Span, words: [[u8]]) -> Bool {
  0 <= span.start < span.end <= text.size and words.has(text[span.start..span.end])
}

// This part of the snippet is the characters `own` of its source, and the accents after them.
spec fn Snippet.shows(self, part: Span, own: Span) -> Bool {
  @start <= own.start < own.end <= @start + @text.size
    and part.start == own.start - @start
    and part.end == after_accents(@text, own.end - @start)
}

// The spans are in order, none is empty, and no two touch.
spec fn are_apart(spans: [Span]) -> Bool {
  every later, span in spans {
    span.start < span.end and every earlier in 0..later { spans[earlier].end < span.start }
  }
}

spec fn overlaps(spans: [Span], start: Int, end: Int) -> Bool {
  any span in spans { span.start < end and start < span.end }
}

// Returns the focus for a text with no match, which is just after any blank space at its start.
pub fn opening(field: Field) -> Span {
  (blank, _) = unicode.split_prefix_where(field.text(), shows_as_space)
  start = field.to_searched(blank.size)
  Span { start, end: start }
}

// Widens a range of a text by the words on each side of it. Where there are few spaces to cut at,
// as in Chinese or a URL, it cuts between any two characters.
pub inline fn with_context(whole: Str, span: Span) -> Span {
  claim holds(result, span)

  Span {
    start: span.start - lead_size(whole[..span.start]),
    end: span.end + trail_size(whole[span.end..]),
  }
}

fn lead_size(before: Str) -> Int {
  if before.size <= context_size { return before.size }
  context = before.last_bytes(context_size)
  space = context.bytes.find_where(byte => byte.is_space()) else return context.size
  kept = context.size - (space + 1)
  if kept >= min_context_size { kept } else { context.size }
}

fn trail_size(after: Str) -> Int {
  if after.size <= context_size { return after.size }
  context = after.first_bytes(context_size)
  kept = context.bytes.find_last_where(byte => byte.is_space()) else return context.size
  if kept >= min_context_size { kept } else { context.size }
}

// Returns the bytes start..end of a text, with nothing highlighted yet. This and the functions that
// highlight aren't methods, since a Snippet's methods are open to the package's users.
pub inline fn cut(whole: Str, start: Int, end: Int) -> Snippet {
  claim is_cut_from(result, whole) and result.start == start and end_of(result) == end

  Snippet { text: whole[start..end], start, has_more: end < whole.size, highlights: [] }
}

pub spec fn is_cut_from(snippet: Snippet, whole: [u8]) -> Bool {
  is_range(whole, snippet.start, end_of(snippet))
    and snippet.text.bytes == whole[snippet.start..end_of(snippet)]
    and snippet.has_more == (end_of(snippet) < whole.size)
}

pub spec fn end_of(snippet: Snippet) -> Int { snippet.start + snippet.text.size }

// Highlights the words in a snippet of the field's text.
pub fn highlight(edit snippet: Snippet, field: Field, words: [Term]) {
  spec whole = field.bytes()

  proved require is_cut_from(snippet, whole)
  claim snippet.is_true_to(whole, texts_of(words))
    and snippet.start == old snippet.start
    and snippet.text == old snippet.text
  claim if snippet.highlights.is_empty() {
    lacks_words(
      field.folded_bytes(),
      words,
      folded_place(whole, snippet.start),
      folded_place(whole, end_of(snippet)),
    )
  }

  (start, end) = (snippet.start, snippet.start + snippet.text.size)
  (from, to) = (field.to_searched(start), field.to_searched(end))
  proof folding.folds_part(whole, start, end)
  var highlights = occurrences(field, from, to, words)
  spec matches = highlights
  if highlights.size > 1 { merge(edit highlights) }
  prove is_merged(highlights, matches)
  proof merged_are_ranges(highlights, matches, field.folded_bytes(), words, from, to)

  spec merged = highlights
  for edit span in highlights {
    span.start = field.to_original(span.start) - start
    span.end = field.to_original(span.end) - start
  }

  prove are_origins(highlights, merged, whole, start)
  proof highlights_are_true(highlights, merged, matches, whole, words, start, end)
  snippet.highlights = highlights
}

// Highlights the words in a snippet of a source, by finding them in `field`, which is its plain
// form.
pub fn highlight_plain(edit snippet: Snippet, source: Source, field: Field, words: [Term]) {
  spec whole = source.bytes()

  proved require is_cut_from(snippet, whole) and field.folded_bytes() == plain(whole)
  claim snippet.is_true_to_plain(whole, texts_of(words))
    and snippet.start == old snippet.start
    and snippet.text == old snippet.text
  claim if snippet.highlights.is_empty() {
    lacks_words(
      plain(whole),
      words,
      plain_place(whole, snippet.start),
      plain_place(whole, end_of(snippet)),
    )
  }

  (start, end) = (snippet.start, snippet.start + snippet.text.size)
  trace = source.map.trace(source.text(), start, end)
  proof {
    plain_form.places_keep_order(whole, trace.start(), start)
    plain_form.places_keep_order(whole, end, trace.end())
  }

  // Matches that touch in the plain form may not in the text, so they're merged last.
  var highlights = occurrences(field, trace.to_plain(start), trace.to_plain(end), words)
  spec matches = highlights
  for edit span in highlights { span = trace.source_of(span) }

  spec owns = highlights
  proof sources_are_inside(owns, matches, whole, words, start, end)
  move_into(edit highlights, snippet.text, start)
  spec parts = highlights
  if highlights.size > 1 { merge(edit highlights) }
  prove if highlights.is_empty() { matches.is_empty() }
  snippet.highlights = highlights
  proof sources_are_shown(snippet, parts, owns, matches, whole, words)
}

// Makes each span one of `text`, which is at `start`, and takes in the accents after it.
fn move_into(edit spans: [Span], text: Str, start: Int) {
  proved require every span in spans { is_range(text, span.start - start, span.end - start) }
  claim every number, span in spans { is_moved(span, (old spans)[number], text, start) }

  // U+0345 is an accent that can match, so many spans in a row may end in one run.
  var run = Span { start: 0, end: -1 }
  for edit span in spans {
    invariant run.end < run.start or run.end == after_accents(text, run.start)

    end = span.end - start
    if not run.start <= end <= run.end {
      run = Span { start: end, end: spelling.accents_end(text, end) }
    }

    proof spelling.accents_end_together(text, run.start, end)
    span = Span { start: span.start - start, end: run.end }
  }
}

// Returns the matches inside from..to of the searched text. A word's own matches don't overlap.
inline fn occurrences(field: Field, from: Int, to: Int, words: [Term]) -> List<Span> {
  spec text = field.folded_bytes()

  proved require to <= text.size
  claim are_occurrences(result, text, words, from, to)

  var found = List<Span>()
  searched = field.searched()
  for number, word in words {
    var end = from
    while word.needle.find(searched, end, to) is some(start) {
      invariant from <= end and overlap_matches(found, text, word.bytes(), from, end, to)
      invariant every span in found { is_match(span, text, words, from, to) }
      invariant every earlier in 0..number {
        overlap_matches(found, text, words[earlier].bytes(), from, to, to)
      }

      end = start + word.text().size
      found.push(Span { start, end })
    }
  }

  found
}

// Sorts spans, and joins those that overlap or touch.
fn merge(edit spans: List<Span>) {
  proved require spans.size > 0 and every span in spans { span.start < span.end }
  claim is_merged(spans, old spans)

  spans.sort_with((a, b) => a.start < b.start)
  spec sorted = spans
  var last = 0
  for next in 1..spans.size {
    invariant 0 <= last < next and spans.size == sorted.size and spans[next..] == sorted[next..]
    invariant spans[last].start <= sorted[next - 1].start
      and is_merged(spans[..last + 1], sorted[..next])

    spec before = spans[..last + 1]
    if spans[next].start <= spans[last].end {
      spans[last].end = max(spans[last].end, spans[next].end)
    } else {
      last += 1
      spans[last] = spans[next]
      proof merges_after_last(spans[..last + 1], before, sorted[..next], sorted[next])
    }
  }

  spans.truncate(last + 1)
  proof merges_in_any_order(spans, sorted, old spans)
}

// Returns the snippet as one line, with each highlight between `open` and `close`, and an ellipsis
// where it was cut. Whitespace and control characters become single spaces, so a window's text
// can't send commands to a terminal. It isn't escaped for HTML.
pub fn Snippet.marked(self, open: Str = "[", close: Str = "]") -> Text {
  var line = "", done = 0
  line.reserve(@text.size + @highlights.size * (open.size + close.size) + 2 * ellipsis.size)
  if @start > 0 { line.add(ellipsis) }
  first = line.size
  for span in @highlights {
    add_printable(edit line, @text[done..span.start])
    line.add(open)
    add_printable(edit line, @text[span.start..span.end])
    line.add(close)
    done = span.end
  }

  add_printable(edit line, @text[done..])
  trim_from(edit line, first)
  if @has_more { line.add(ellipsis) }
  line
}

fn trim_from(edit line: Text, first: Size) {
  line.truncate(first + line[first..].trim_end().size)
  kept = line.size - line[first..].trim_start().size
  if kept > first { line.replace_range(first, kept, "") }
}

inline fn shows_as_space(character: Char) -> Bool {
  character.is_space() or character.is_unsafe_to_print()
}

// Copies the runs between the characters that become spaces.
fn add_printable(edit line: Text, text: Str) {
  var done: Size = 0, at: Size = 0, follows_space = false
  while at < text.size {
    byte = text[at]
    if (byte is ' '..='~') & ((byte != ' ') | (not follows_space)) {
      (at, follows_space) = (at + 1, byte == ' ')
      continue
    }

    (character, size) = text.bytes.decode_char(at) else panic("a character starts there")
    is_space = shows_as_space(character)
    if is_space {
      line.add(text[done..at])
      if not follows_space { line.push(' ') }
      done = at + size
    }

    (at, follows_space) = (at + size, is_space)
  }

  line.add(text[done..])
}
