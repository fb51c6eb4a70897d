// Laws about several calls. This file is only here for its proofs.
import unicode { folded }
import ./src/phrase { has_phrase_at }
import ./windowfind { Closeness, Finder, Hit, WindowId }

// A window is found just when the text that it lends out has every word, in any case.
pub fn is_found(finder: Finder, id: WindowId, typed: Str) -> Bool {
  claim result
    == (finder.title(id) is some(title)
      and finder.body(id) is some(body)
      and every word in unicode.words(typed) {
        folded(title).contains(folded(word)) or folded(body).contains(folded(word))
      })

  finder.search(typed).any(hit => hit.window == id)
}

// A window whose title has every word comes before any whose title doesn't.
pub fn titles_come_first(finder: Finder, typed: Str) -> List<Hit> {
  spec words = unicode.words(typed).map(word => folded(word))

  claim every later in 0..result.size {
    every earlier in 0..later {
      if has_all(result[later].title.text, words) { has_all(result[earlier].title.text, words) }
    }
  }

  finder.search(typed)
}

// Of the windows whose titles lack a word, one that has the phrase, wrapped or not, comes before
// any that doesn't.
pub fn phrases_come_next(finder: Finder, typed: Str) -> List<Hit> {
  spec words = unicode.words(typed).map(word => folded(word))

  claim every later in 0..result.size {
    every earlier in 0..later {
      if has_phrase(finder, result[later].window, words) {
        has_phrase(finder, result[earlier].window, words)
          or has_all(result[earlier].title.text, words)
      }
    }
  }

  finder.search(typed)
}

spec fn has_phrase(finder: Finder, id: WindowId, words: [[u8]]) -> Bool {
  finder.title(id) is some(title)
    and finder.body(id) is some(body)
    and (spells_out(folded(title), words) or spells_out(folded(body), words))
}

spec fn spells_out(text: [u8], words: [[u8]]) -> Bool {
  any start in 0..text.size { has_phrase_at(text, words, start) }
}

spec fn has_all(text: [u8], words: [[u8]]) -> Bool {
  every word in words { folded(text).contains(word) }
}

// However a window came by its text, it's found and ranked as one that was opened with it would be.
pub fn ranks_as_if_new(finder: Finder, id: WindowId, typed: Str) -> Bool {
  claim result

  title = finder.title(id) else return true
  body = finder.body(id) else return true
  var fresh = Finder.new()
  twin = fresh.open(title, body)
  rank_of(finder.search(typed), id) == rank_of(fresh.search(typed), twin)
}

fn rank_of(hits: [Hit], id: WindowId) -> (Size, Closeness)? {
  hit = try hits.first_where(hit => hit.window == id)
  (hit.title_words, hit.closeness)
}

pub type Change =
  | open(Text, Text)
  | close(WindowId)
  | set_title(WindowId, Text)
  | set_body(WindowId, Text)
  | edit_body(WindowId, Int, Int, Text)

// A closed window never comes back, whatever happens next.
pub fn search_after_close(
  edit finder: Finder,
  closed: WindowId,
  changes: [Change],
  typed: Str,
) -> List<Hit> {
  claim if succeeds {
    not finder.is_open(closed) and every hit in result { hit.window != closed }
  }

  finder.close(closed)
  for change in changes {
    invariant finder.has_issued(closed) and not finder.is_open(closed)

    apply(edit finder, change) catch _ { continue }
  }

  finder.search(typed)
}

fn apply(edit finder: Finder, change: Change) {
  match change {
    :open(title, body) => _ = finder.open(title, body)
    :close(id) => finder.close(id)
    :set_title(id, title) => finder.set_title(id, title)
    :set_body(id, body) => finder.set_body(id, body)
    :edit_body(id, start, end, text) => finder.edit_body(id, start, end, text)
  }
}
