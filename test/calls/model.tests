// Compares a Finder with a simple list of windows, which has no index and shares none of its code.
import random
import windowfind { Closeness, Finder, Snippet, WindowId }

// There are few letters, so that windows share fragments. They take from 1 to 4 bytes, and the
// Kelvin sign and Ⱥ change size when they're folded.
const letters: List<Char> = "aaAkK\u{212a}Ⱥⱥ🦉\u{0}  \n".char_list()

fn lower(text: Str) -> Text {
  text.lower_ascii().replace("\u{212a}", "k").replace("Ⱥ", "ⱥ")
}

data Window { id: WindowId, title: Text, body: Text }
data Ranked { id: WindowId, title_words: Int, closeness: Closeness }

fn search_list(windows: [Window], typed: Str) -> List<Ranked> {
  query = lower(typed)
  words = query.words().list()
  var title_matches = List<(Ranked, Int)>(), others = List<(Ranked, Int)>()
  for window in windows {
    texts = [lower(window.title), lower(window.body)]
    if words.all(word => texts.any(text => text.contains(word))) {
      in_title = Set.of(words).keys().filter(word => texts[0].contains(word))
      ranked = Ranked {
        id: window.id,
        title_words: in_title.size,
        closeness: closeness(texts, words),
      }

      edit group = if words.all(word => texts[0].contains(word)) { title_matches } else { others }
      group.push((ranked, in_title.sum(word => word.char_count())))
    }
  }

  best_first(title_matches) + best_first(others)
}

// Each window comes with the number of the query's characters that its title has.
fn best_first(group: [(Ranked, Int)]) -> List<Ranked> {
  group.sorted_by(((ranked, chars)) => (Int(ranked.closeness), -chars)).map(((ranked, _)) => ranked)
}

fn closeness(texts: [Text], words: [Str]) -> Closeness {
  if words.is_empty() { return :scattered }
  phrase = words.join(" ")
  var best = Closeness.scattered
  for text in texts {
    for start in 0..text.size {
      stretch = text.bytes[start..].first_items(phrase.size + 60)
      if not words.all(word => stretch.contains(word)) { continue }
      if single_spaced(stretch).contains(phrase) { return :phrase }
      best = :nearby
    }
  }

  best
}

fn single_spaced(text: [u8]) -> List<u8> { text.words().list().join(" ") }

fn random_text(edit rng: random.Rng, max_letters: Int) -> Text {
  var text = ""
  for _ in 0..rng.between(0, max_letters) {
    text.push_char(letters[rng.below(letters.size)])
    if rng.chance(0.05) { text.add(".".repeat(55)) }  // This sets words far apart.
  }

  text
}

fn random_range(edit rng: random.Rng, text: Str) -> (Int, Int) {
  start = text.first_bytes(rng.between(0, text.size)).size
  (start, start + text[start..].first_chars(rng.below(7)).size)
}

// Most words come from a text that some window has or once had, so that they find what's stale.
fn random_query(edit rng: random.Rng, seen: [Text]) -> Text {
  text = seen[rng.below(seen.size)]
  var typed = random_text(edit rng, 1)
  for _ in 0..rng.below(4) {
    (start, end) = random_range(edit rng, text)
    typed.add(" {text[start..end]}")
  }

  typed
}

// Opens a window, or else closes or changes one of those from `first` on.
fn take_random_step(
  edit rng: random.Rng,
  edit finder: Finder,
  edit windows: List<Window>,
  first: Int = 0,
) {
  title = random_text(edit rng, 6)
  body = random_text(edit rng, 20)
  if windows.size <= first or rng.chance(0.25) {
    windows.push(Window { id: finder.open(title, body), title, body })
    return
  }

  chosen = first + rng.below(windows.size - first)
  if rng.chance(0.2) {
    finder.close(windows.remove(chosen).id)
    return
  }

  edit window = windows[chosen]
  if rng.chance(0.2) {
    finder.set_title(window.id, title)
    window.title = title
    return
  }

  (start, end) = random_range(edit rng, window.body)
  replacement = random_text(edit rng, 4)
  window.body = "{window.body[..start]}{replacement}{window.body[end..]}"
  if rng.chance(0.5) {
    finder.edit_body(window.id, start, end, replacement)
  } else {
    finder.set_body(window.id, window.body)
  }
}

fn expect_true_snippet(snippet: Snippet, whole: Str, words: [Str]) {
  end = snippet.start + snippet.text.size
  expect whole[snippet.start..end] == snippet.text and snippet.has_more == (end < whole.size)

  // Every highlighted byte is part of a word, and no word is left between the highlights.
  var done = 0
  for span in snippet.highlights {
    expect span.start < span.end and (done == 0 or done < span.start)
    expect not words.any(word => lower(snippet.text[done..span.start]).contains(word))
    expect is_covered(lower(snippet.text[span.start..span.end]), words)
    done = span.end
  }

  expect not words.any(word => lower(snippet.text[done..]).contains(word))
}

fn is_covered(text: [u8], words: [Str]) -> Bool {
  var covered = 0
  for at in 0..text.size {
    for word in words {
      if at <= covered and text[at..].starts_with(word) { covered = max(covered, at + word.size) }
    }
  }

  covered == text.size
}

fn expect_same_results(finder: Finder, windows: [Window], typed: Str) {
  hits = finder.search(typed)
  ranking = hits.map(hit => {
    Ranked { id: hit.window, title_words: hit.title_words, closeness: hit.closeness }
  })

  expect ranking == search_list(windows, typed)

  query = lower(typed)
  words = query.words().list()
  for hit in hits {
    window = windows.first_where(window => window.id == hit.window) else panic("it was ranked")
    expect hit.title.text == window.title
    expect_true_snippet(hit.title, window.title, words)
    expect_true_snippet(hit.excerpt, window.body, words)
    body_has_word = words.any(word => lower(window.body).contains(word))
    expect hit.excerpt.highlights.is_empty() != body_has_word
  }
}

test "a Finder agrees with a simple list of windows" (seed: u64) {
  var rng = random.new(seed), finder = Finder.new(seed)
  var windows = List<Window>(), seen = List<Text>()
  for _ in 0..20 {
    take_random_step(edit rng, edit finder, edit windows)
    for window in windows {
      expect finder.title(window.id) == window.title and finder.body(window.id) == window.body
      seen.push_unique(window.title + window.body)
    }

    expect_same_results(finder, windows, random_query(edit rng, seen.last_items(4)))
  }
}

// A mask has 64 bits. The windows that change lie on both sides of the end of the first or the
// second group of masks, and a new one takes the slot of any that has been closed.
test "a crowded Finder agrees with a simple list of windows" (seed: u64) {
  set_time_limit(120s)
  var rng = random.new(seed), finder = Finder.new(seed)
  var windows = List<Window>(), seen = List<Text>()
  first = [62, 126][rng.below(2)]
  for _ in 0..first + rng.between(1, 6) {
    (title, body) = (random_text(edit rng, 2), random_text(edit rng, 8))
    windows.push(Window { id: finder.open(title, body), title, body })
  }

  for _ in 0..12 {
    before = copy windows[first..]
    take_random_step(edit rng, edit finder, edit windows, first)
    for window in before + windows[first..] {
      now = windows.first_where(other => other.id == window.id)
      expect finder.title(window.id) == now?.title and finder.body(window.id) == now?.body
      seen.push_unique(window.title + window.body)
    }

    expect_same_results(finder, windows, random_query(edit rng, seen.last_items(4)))
  }
}
