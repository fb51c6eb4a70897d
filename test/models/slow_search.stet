// The package's search with no index and no tuning. It folds each text whole and scans it. Tests
// expect the package to give these exact answers, so share no code with it.
import unicode
import windowfind { Closeness, Hit, Snippet, Span, WindowId }
import ./five_steps { Letter }

pub data Window { id: WindowId, title: Text, body: Text }

data Passage { span: Span, closeness: Closeness }

// The windows have to be in the order of their places.
pub fn search(windows: [Window], typed: Str) -> List<Hit> {
  folded = unicode.fold_simple(typed)
  typed_words = unicode.words(folded)
  words = Set.of(typed_words.map(word => "{word}")).keys()
  hits = windows.filter_map(window => hit(window, words, typed_words))
  hits.sorted_by(hit => rank(hit, unicode.fold_simple(hit.title.text), words))
}

fn rank(hit: Hit, title: Str, words: [Text]) -> (Bool, Int, Bool, Int) {
  in_title = words.filter(word => title.contains(word))
  (in_title != words, Int(hit.closeness), not hit.is_exact, -in_title.join("").char_count())
}

fn hit(window: Window, words: [Text], phrase: [Str]) -> Hit? {
  title = unicode.fold_simple(window.title)
  body = unicode.fold_simple(window.body)
  if not words.all(word => title.contains(word) or body.contains(word)) { return none }

  in_title = best_passage(title, words, phrase)?.closeness else :scattered
  in_body = best_passage(body, words, phrase)?.closeness else :scattered
  focus = focus_of(title, body, words, phrase)
  Hit {
    window: window.id,
    title: cut(window.title, 0, window.title.size, words),
    excerpt: around(window.body, unfolded(focus, body, window.body), words),
    title_words: words.count(word => title.contains(word)),
    closeness: if Int(in_title) < Int(in_body) { in_title } else { in_body },
    is_exact: true,
  }
}

pub fn search_forgivingly(windows: [Window], typed: Str) -> List<Hit> {
  exact = search(windows, typed).map(hit => hit.window)
  forms = unicode.words(typed).map(word => five_steps.plain_form(word)).filter(word => word != "")
  words = Set.of(forms).keys()
  spaced = forms.join(" ")
  hits = windows.filter_map(window => {
    forgiving_hit(window, words, unicode.words(spaced), exact.has(window.id))
  })

  hits.sorted_by(hit => rank(hit, five_steps.plain_form(hit.title.text), words))
}

fn forgiving_hit(window: Window, words: [Text], phrase: [Str], is_exact: Bool) -> Hit? {
  (title, body) = (five_steps.letters_of(window.title), five_steps.letters_of(window.body))
  forms = Window { id: window.id, title: five_steps.text_of(title), body: five_steps.text_of(body) }
  in_forms = try hit(forms, words, phrase)
  focus = own_span(focus_of(forms.title, forms.body, words, phrase), forms.body, body, window.body)
  shown = around(window.body, focus, [])
  Hit {
    ..in_forms,
    title: cut_forgivingly(window.title, title, 0, window.title.size, words),
    excerpt: cut_forgivingly(window.body, body, shown.start, shown.start + shown.text.size, words),
    is_exact,
  }
}

// Returns the characters of `text` that gave a span of `form`, which is what the letters spell, and
// the accents after them.
fn own_span(span: Span, form: Str, letters: [Letter], text: Str) -> Span {
  start = letters.get(form[..span.start].char_count())?.start else text.size
  if span.start == span.end { return Span { start, end: start } }
  end = letters[form[..span.end].char_count() - 1].end
  (accents, _) = unicode.split_prefix_where(text[end..], next => 0x300 <= Int(next) <= 0x36f)
  Span { start, end: end + accents.size }
}

fn cut_forgivingly(whole: Str, all: [Letter], start: Int, end: Int, words: [Text]) -> Snippet {
  letters = all.filter(letter => start <= letter.start < end)
  form = five_steps.text_of(letters)
  found = matches(form, words).map(span => own_span(span, form, letters, whole[..end]))
  highlights = joined(found).map(span => Span { start: span.start - start, end: span.end - start })
  Snippet { text: whole[start..end], start, has_more: end < whole.size, highlights }
}

fn focus_of(title: Str, body: Str, words: [Text], phrase: [Str]) -> Span {
  of_others = best_passage(
    body,
    words.filter(word => not title.contains(word)),
    phrase.filter(word => not title.contains(word)),
  )

  best_passage(body, words, phrase)?.span else of_others?.span else telling_word(title, body, words)
}

fn best_passage(text: Str, words: [Text], phrase: [Str]) -> Passage? {
  reach = phrase.join(" ").size + 60
  if first_phrase(text, phrase, reach) is some(span) { return Passage { span, closeness: :phrase } }
  Passage { span: try first_cluster(text, words, reach), closeness: :nearby }
}

fn first_phrase(text: Str, phrase: [Str], reach: Int) -> Span? {
  var from = 0
  loop {
    start = from + try text.bytes[from..].find_bytes(try phrase.first())
    stretch = text[start..].first_bytes(reach)
    if after_phrase(stretch, phrase) is some(rest) {
      return Span { start, end: start + stretch.size - rest.size }
    }

    from = start + 1
  }
}

// Returns the rest of a text that starts with the phrase.
fn after_phrase(text: Str, phrase: [Str]) -> Str? {
  var rest = try text.strip_prefix(phrase[0])
  for word in phrase[1..] {
    (gap, next) = unicode.split_prefix_where(rest, character => character.is_space())
    if gap.is_empty() { return none }
    rest = try next.strip_prefix(word)
  }

  rest
}

fn first_cluster(text: Str, words: [Text], reach: Int) -> Span? {
  var starts = List.filled(words.size, -1), end = 0, is_settled = false
  while not is_settled {
    is_settled = true
    for number, word in words {
      from = max(end - reach, 0)
      if starts[number] >= from { continue }
      starts[number] = from + try text.bytes[from..].find_bytes(word)
      end = max(end, starts[number] + word.size)
      is_settled = false
    }
  }

  Span { start: try starts.min(), end }
}

fn telling_word(title: Str, body: Str, words: [Text]) -> Span {
  for word in words.sorted_by(word => (title.contains(word), -word.size)) {
    start = body.bytes.find_bytes(word) else continue
    return Span { start, end: start + word.size }
  }

  var start = 0
  for character in body.chars {
    if printable("{character}") != " " { break }
    start += character.utf8_size()
  }

  Span { start, end: start }
}

// Folding keeps the number of characters, though not always their size.
fn unfolded(span: Span, folded: Str, text: Str) -> Span {
  start = text.first_chars(folded[..span.start].char_count()).size
  Span {
    start,
    end: start + text[start..].first_chars(folded[span.start..span.end].char_count()).size,
  }
}

fn around(text: Str, focus: Span, words: [Text]) -> Snippet {
  var before = text[..focus.start], after = text[focus.end..]
  if before.size > 40 {
    before = before.last_bytes(40)
    if before.bytes.find_where(byte => byte.is_space()) is some(at) and at < before.size - 20 {
      before = before[at + 1..]
    }
  }

  if after.size > 40 {
    after = after.first_bytes(40)
    if after.bytes.find_last_where(byte => byte.is_space()) is some(at) and at >= 20 {
      after = after[..at]
    }
  }

  cut(text, focus.start - before.size, focus.end + after.size, words)
}

fn cut(whole: Str, start: Int, end: Int, words: [Text]) -> Snippet {
  text = whole[start..end]
  folded = unicode.fold_simple(text)
  highlights = joined(matches(folded, words)).map(span => unfolded(span, folded, text))
  Snippet { text, start, has_more: end < whole.size, highlights }
}

fn matches(text: Str, words: [Text]) -> List<Span> {
  words.flat_map(word => {
    text.bytes.find_all_bytes(word).map(at => Span { start: at, end: at + word.size })
  })
}

fn joined(found: [Span]) -> List<Span> {
  var spans = List<Span>()
  for span in found.sorted_by(span => span.start) {
    if edit spans.last() is some(last) and span.start <= last.end {
      last.end = max(last.end, span.end)
    } else {
      spans.push(span)
    }
  }

  spans
}

pub fn marked(snippet: Snippet, open: Str, close: Str) -> Text {
  var line = "", done = 0
  for span in snippet.highlights {
    line.add(printable(snippet.text[done..span.start]))
    line.add("{open}{printable(snippet.text[span.start..span.end])}{close}")
    done = span.end
  }

  line.add(printable(snippet.text[done..]))
  "{if snippet.start > 0 { "…" } else { "" }}{line.trim()}{if snippet.has_more { "…" } else { "" }}"
}

fn printable(text: Str) -> Text {
  var line = ""
  for character in text.chars {
    if not (character.is_space() or character.is_unsafe_to_print()) {
      line.push_char(character)
    } else if not line.ends_with(" ") {
      line.push(' ')
    }
  }

  line
}
