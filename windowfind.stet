// Finds which open window contains a half-remembered phrase.
//
//     var finder = Finder.new()
//     notes = finder.open("Field notes", "A grey heron stood in the weir.")
//     for hit in finder.search("heron weir") { … }
//
// This file has the public types and calls, and what they claim. Their insides are in src/finder/.

pub module

part src/finder/windows, src/finder/scoring, src/finder/ranking, src/finder/definitions
part src/proofs/windowfind

import unicode
import ./src/changes { Change }
import ./src/content { Content, Heads, Kind }
import ./src/counts { Counts }
import ./src/field as fields { Field, Term, texts_of }
import ./src/fragments { Bucket, count_in }
import ./src/index { Index }
import ./src/proofs/folding
import ./src/query as queries { Passage, Query }
import ./src/snippet
import ./src/text_key { Part, TextKey }

// Refers to one window of the Finder that returned it. Slots are reused but serial numbers aren't,
// so a closed window's id never refers to another.
//
// A window's place in the order of opening is the serial number that it was first opened with. The
// id carries it, so that a Finder can reopen a window without keeping anything of the closed ones.
pub type WindowId { slot: Size, serial: Int, place: Int }
  claim @place <= @serial

WindowId is Equal

// Whether a window's title or body has the words as a `phrase`, `nearby` or only `scattered`.
pub type Closeness = queries.Closeness

// A piece of a window's text, and the ranges of it to highlight.
pub type Snippet = snippet.Snippet

// The bytes start..end of a text.
pub type Span = fields.Span

// A window that has every word of a query.
pub data Hit {
  window: WindowId,
  title: Snippet,     // The whole title.
  excerpt: Snippet,   // The part of the body that matches best, or its start if none does.
  title_words: Size,  // How many of the words are in the title.
  closeness: Closeness,
  is_exact: Bool = true,  // Whether an ordinary finder would find the window for the same query.
}

// The id isn't that of an open window.
pub data NotOpen {}

NotOpen is Shown {
  fn text(self) -> Text { "the window isn't open" }
}

// A window can't be reopened, since it was never closed, or has been reopened and is open now.
pub data AlreadyOpen {}

AlreadyOpen is Shown {
  fn text(self) -> Text { "the window is already open" }
}

// An edit's range is backwards, leaves the body or splits a character.
pub data BadRange { start: Int, end: Int, body_size: Int }

BadRange is Shown {
  fn text(self) -> Text {
    "{@start}..{@end} isn't a range of whole characters in a body of {@body_size} bytes"
  }
}

// A window has the same slot in `windows` and in the index, which holds the fragments of its
// title and body.
pub type Finder { kind: Kind, windows: List<Window?>, index: Index, heads: Heads, next_serial: Int }
  claim every slot in @windows {
    if slot is some(window) { window.serial < @next_serial and window.fits(@kind, @heads) }
  }
  claim every later, slot in @windows {
    every earlier in @windows[..later] { slot is none or earlier?.serial != slot?.serial }
  }
  // No two open windows have the same place.
  claim every later, slot in @windows {
    every earlier in @windows[..later] { slot is none or earlier?.place != slot?.place }
  }
  claim @heads.are_before(@next_serial)
  // The counts are just those of each window's present text, and a vacant slot has none.
  claim @index.slot_count() == @windows.size and every number, slot in @windows {
    every bucket: Bucket {
      @index.count(number, bucket) == (slot?.fragments_in(bucket) else 0)
    }
  }

// The seed never changes a result. If windows show text from strangers, such as web pages, pass a
// random one, so that nobody can write a short page whose counts collide and are slow to update.
//
// A forgiving finder compares plain forms, so it sees through accents, ligatures, curly quotes and
// hyphenation. README.md says just how, and what that costs.
pub fn Finder.new(seed: u64 = 0, is_forgiving: Bool = false) -> Finder {
  claim every id: WindowId { not result.is_open(id) }
  claim result.is_forgiving() == is_forgiving

  Finder {
    kind: if is_forgiving { :forgiving } else { :ordinary },
    windows: [],
    index: Index.new(seed),
    heads: Heads.new(),
    next_serial: 0,
  }
}

pub fn Finder.is_open(self, id: WindowId) -> Bool { window_of(@windows, id) is not none }

// Returns none if the window isn't open.
pub fn Finder.title(self, id: WindowId) -> Str? { @own_text(id, :title) }

// Returns none if the window isn't open.
pub fn Finder.body(self, id: WindowId) -> Str? { @own_text(id, :body) }

// Adds a window, which searches find from now on. Its place is after all the others.
pub fn Finder.open(edit self, title: Str, body: Str) -> WindowId {
  claim @title(result) == title and @body(result) == body
  claim not (old self).has_issued(result) and @has_issued(result)
  claim @changed_only(result, old self)

  // It goes after the closed windows too, since they may be reopened.
  claim every other: WindowId {
    if (old self).has_issued(other) { other.place < result.place }
  }

  @open_at(@next_serial, title, body)
}

// Adds a window in the place of one that was closed, and returns the id to use from now on. Any id
// that the window has had will do, and all of those stay closed.
pub fn Finder.reopen(edit self, closed: WindowId, title: Str, body: Str) -> WindowId
    fails AlreadyOpen {
  claim fails == any other: WindowId { (old self).is_open(other) and other.place == closed.place }
  claim if fails { identical(self, old self) }
  claim if succeeds { result.place == closed.place and result != closed }
  claim if succeeds { @title(result) == title and @body(result) == body }
  claim if succeeds { not (old self).has_issued(result) and @has_issued(result) }
  claim if succeeds { @changed_only(result, old self) }

  if @id_at(closed.place) is not none { fail AlreadyOpen {} }

  // An id from another finder may have a place that `open` has yet to give out.
  @next_serial = max(@next_serial, closed.serial + 1)
  @open_at(closed.place, title, body)
}

// Forgets a window and its text.
pub fn Finder.close(edit self, id: WindowId) fails NotOpen {
  claim succeeds == (old self).is_open(id)
  claim not @is_open(id) and @changed_only(id, old self)

  window = window_of(@windows, id) else fail NotOpen {}
  window.leave(edit @heads)
  @windows[id.slot] = none
  @index.clear(id.slot)
}

// Replaces the bytes start..end of a window's body, and updates only the fragments that touches. An
// empty range inserts, and an empty replacement deletes.
pub fn Finder.edit_body(edit self, id: WindowId, start: Int, end: Int, replacement: Str)
    fails NotOpen | BadRange {
  claim if (old self).body(id) is some(before) and before.slice(start, end) is not none {
    succeeds and @is_open(id)
  } else {
    fails and identical(self, old self)
  }

  claim if succeeds and (old self).body(id) is some(before) {
    @body(id) is some(after)
      and after.bytes == before.bytes[..start] + replacement.bytes + before.bytes[end..]
  }

  claim @title(id) == (old self).title(id) and @changed_only(id, old self)

  body = @own_text(id, :body) else fail NotOpen {}
  if body.slice(start, end) is none { fail BadRange { start, end, body_size: body.size } }
  @apply(id, :body, Change { start, removed: end - start, added: replacement })
}

// Replaces a window's body, for a caller that knows the new text but not the edit. Only the places
// that differ are indexed again, unless that's most of it.
pub fn Finder.set_body(edit self, id: WindowId, body: Str) fails NotOpen {
  claim succeeds == (old self).is_open(id)
  claim if succeeds { @body(id) == body }
  claim @title(id) == (old self).title(id) and @changed_only(id, old self)

  title = @title(id) else fail NotOpen {}
  found = changes.between(@body(id) else fail NotOpen {}, body)

  // A whole text is indexed over twice as fast, for each byte, as an edit is.
  if 2 * found.sum(change => change.removed + change.added.size) <= title.size + body.size {
    @apply_all(id, :body, found)
  } else {
    @renew_body(id, body)
  }
}

pub fn Finder.set_title(edit self, id: WindowId, title: Str) fails NotOpen {
  claim succeeds == (old self).is_open(id)
  claim if succeeds { @title(id) == title }
  claim @body(id) == (old self).body(id) and @changed_only(id, old self)

  @apply_all(id, :title, changes.between(@title(id) else fail NotOpen {}, title))
}

// Returns the windows that have every word of `typed` in their title or body, ignoring case. A word
// may be part of a longer one. A query with no words returns every window. A forgiving finder
// compares the plain forms of the words and the texts.
//
// Those with every word in the title come first. Ties go to the window with the words closer
// together, then to an exact hit, then to the one with more characters of the words in its title,
// and then to the one with the earlier place in the order of opening.
pub fn Finder.search(self, typed: Str) -> List<Hit> {
  spec words = @kind.forms_of(unicode.words(typed))

  // The results are exactly the open windows that have every word.
  claim every id: WindowId { is_listed(result, id) == @has_words(id, words) }
  claim every hit in result { @is_true_hit(hit, words) }
  claim every hit in result {
    hit.is_exact == @has_exactly(hit.window, unicode.words(typed))
  }

  claim every later in 0..result.size {
    every earlier in 0..later { result[earlier].window != result[later].window }
  }

  claim every later in 0..result.size {
    every earlier in 0..later { result[earlier].outranks(result[later], words, @kind) }
  }

  wanted = @kind.wanted_by(typed)
  query = Query.new(wanted.words, wanted.exact)
  found = @score_candidates(query)
  proof judges_exactness(self, found, query, unicode.words(typed))
  @rank(found, query)
}
