// Laws about several calls. This file is only here for its proofs.
import unicode { folded }
import ./src/phrase { has_phrase_at }
import ./src/plain_form { plain, plain_words }
import ./src/spelling { are_unspaced }
import ./windowfind { Closeness, Finder, Hit, WindowId, place_of }

// What a finder compares of a text. Only case is ignored, unless it's forgiving.
spec fn form_of(finder: Finder, text: [u8]) -> [u8] {
  if finder.is_forgiving() { plain(text) } else { folded(text) }
}

spec fn forms_of(finder: Finder, words: [[u8]]) -> [[u8]] {
  if finder.is_forgiving() { plain_words(words) } else { words.map(word => folded(word)) }
}

// A window is found just when the text that it lends out has every word.
pub fn is_found(finder: Finder, id: WindowId, typed: Str) -> Bool {
  claim result
    == (finder.title(id) is some(title)
      and finder.body(id) is some(body)
      and every word in forms_of(finder, unicode.words(typed)) {
        form_of(finder, title).contains(word) or form_of(finder, body).contains(word)
      })

  finder.search(typed).any(hit => hit.window == id)
}

// Any finder has an exact hit for a window just when an ordinary one would find its text. The
// `unicode` package doesn't claim that its words have no whitespace, so a test checks that.
pub fn is_exact_as_if_ordinary(finder: Finder, id: WindowId, typed: Str) -> Bool {
  spec words = unicode.words(typed)
  spec is_split = every word in words { are_unspaced(utf8_chars(word)) }

  claim if is_split { result }

  title = finder.title(id) else return true
  body = finder.body(id) else return true
  var ordinary = Finder.new()
  twin = ordinary.open(title, body)
  proof if is_split { plain_form.keeps_matches(title, body, words) }
  (is_in_ordinary, hits) = (is_found(ordinary, twin, typed), finder.search(typed))
  prove every hit in hits {
    if hit.window == id { hit.is_exact == is_in_ordinary }
  }

  prove if is_split and is_in_ordinary { hits.any(hit => hit.window == id) }
  is_in_ordinary == hits.any(hit => hit.window == id and hit.is_exact)
}

// A window whose title has every word comes before any whose title doesn't.
pub fn titles_come_first(finder: Finder, typed: Str) -> List<Hit> {
  spec words = forms_of(finder, unicode.words(typed))

  claim every later in 0..result.size {
    every earlier in 0..later {
      if is_title_match(finder, result[later], words) {
        is_title_match(finder, result[earlier], words)
      }
    }
  }

  finder.search(typed)
}

// Of the windows whose titles lack a word, one that has the phrase, wrapped or not, comes before
// any that doesn't.
pub fn phrases_come_next(finder: Finder, typed: Str) -> List<Hit> {
  spec words = forms_of(finder, unicode.words(typed))

  claim every later in 0..result.size {
    every earlier in 0..later {
      if has_phrase(finder, result[later].window, words) {
        has_phrase(finder, result[earlier].window, words)
          or is_title_match(finder, result[earlier], words)
      }
    }
  }

  finder.search(typed)
}

spec fn has_phrase(finder: Finder, id: WindowId, words: [[u8]]) -> Bool {
  finder.title(id) is some(title)
    and finder.body(id) is some(body)
    and (spells_out(form_of(finder, title), words) or spells_out(form_of(finder, body), words))
}

spec fn spells_out(text: [u8], words: [[u8]]) -> Bool {
  any start in 0..text.size { has_phrase_at(text, words, start) }
}

spec fn is_title_match(finder: Finder, hit: Hit, words: [[u8]]) -> Bool {
  every word in words { form_of(finder, hit.title.text).contains(word) }
}

// However a window came by its text, it's found and ranked as one that was opened with it would be.
pub fn ranks_as_if_new(finder: Finder, is_forgiving: Bool, id: WindowId, typed: Str) -> Bool {
  claim if is_forgiving == finder.is_forgiving() { result }

  title = finder.title(id) else return true
  body = finder.body(id) else return true
  var fresh = Finder.new(is_forgiving: is_forgiving)
  twin = fresh.open(title, body)
  (hits, fresh_hits) = (finder.search(typed), fresh.search(typed))
  proof if is_forgiving == finder.is_forgiving() {
    prove fresh.is_forgiving() == finder.is_forgiving()
    prove hits.any(hit => hit.window == id) == fresh_hits.any(hit => hit.window == twin)
    prove every hit in hits {
      every other in fresh_hits {
        if hit.window == id and other.window == twin {
          hit.title_words == other.title_words
            and hit.closeness == other.closeness
            and hit.is_exact == other.is_exact
        }
      }
    }
  }

  rank_of(hits, id) == rank_of(fresh_hits, twin)
}

fn rank_of(hits: [Hit], id: WindowId) -> (Size, Closeness, Bool)? {
  hit = try hits.first_where(hit => hit.window == id)
  (hit.title_words, hit.closeness, hit.is_exact)
}

pub proof fn places_differ(finder: Finder, one: WindowId, other: WindowId) {
  require finder.is_open(one), finder.is_open(other), one != other
  claim place_of(one) != place_of(other)
}

// Whether or not it's refused, reopening leaves each open window's text as it was.
pub fn reopening_keeps_texts(
  finder: Finder,
  closed: WindowId,
  title: Str,
  body: Str,
  other: WindowId,
) -> Bool {
  claim if finder.is_open(other) { result }

  var after = copy finder
  _ = after.reopen(closed, title, body) catch _ {}
  after.title(other) == finder.title(other) and after.body(other) == finder.body(other)
}

// Whatever is typed, the windows that were listed before a reopening still are, in the same order.
pub fn reopening_keeps_order(
  edit finder: Finder,
  closed: WindowId,
  title: Str,
  body: Str,
  typed: Str,
) -> (List<Hit>, List<Hit>) {
  claim if succeeds { keeps_order(result.0, result.1) }

  before = finder.search(typed)
  _ = finder.reopen(closed, title, body)
  after = finder.search(typed)
  prove every hit in before {
    every other in after {
      if hit.window == other.window {
        hit.title.text == other.title.text
          and hit.closeness == other.closeness
          and hit.is_exact == other.is_exact
      }
    }
  }

  (before, after)
}

spec fn keeps_order(before: [Hit], after: [Hit]) -> Bool {
  (every hit in before {
    any other in after { other.window == hit.window }
  })
    and every later in 0..before.size {
      every earlier in 0..later {
        not is_ahead(after, before[later].window, before[earlier].window)
      }
    }
}

spec fn is_ahead(hits: [Hit], first: WindowId, second: WindowId) -> Bool {
  any later in 0..hits.size {
    any earlier in 0..later {
      hits[earlier].window == first and hits[later].window == second
    }
  }
}

pub type Change =
  | open(Text, Text)
  | reopen(WindowId, Text, Text)
  | close(WindowId)
  | set_title(WindowId, Text)
  | set_body(WindowId, Text)
  | edit_body(WindowId, Int, Int, Text)

// A closed window's id never comes back, whatever happens next, even if the window is reopened.
pub fn search_after_close(
  edit finder: Finder,
  closed: WindowId,
  changes: [Change],
  typed: Str,
) -> List<Hit> {
  claim if succeeds {
    not finder.is_open(closed) and every hit in result { hit.window != closed }
  }

  finder.close(closed)
  for change in changes {
    invariant finder.has_issued(closed) and not finder.is_open(closed)

    apply(edit finder, change) catch _ { continue }
  }

  finder.search(typed)
}

fn apply(edit finder: Finder, change: Change) {
  match change {
    :open(title, body) => _ = finder.open(title, body)
    :reopen(id, title, body) => _ = finder.reopen(id, title, body)
    :close(id) => finder.close(id)
    :set_title(id, title) => finder.set_title(id, title)
    :set_body(id, body) => finder.set_body(id, body)
    :edit_body(id, start, end, text) => finder.edit_body(id, start, end, text)
  }
}
