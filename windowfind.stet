// Finds which open window contains a half-remembered phrase.
//
//     var finder = Finder.new()
//     notes = finder.open("Field notes", "A grey heron stood in the weir.")
//     for hit in finder.search("heron weir") { … }

pub module

part src/proofs/windowfind

import unicode
import ./src/changes { Change }
import ./src/content { Content, Heads, Kind }
import ./src/counts { Counts }
import ./src/field as fields { Field, Term, texts_of }
import ./src/fragments { Bucket, count_in }
import ./src/index { Index }
import ./src/text_key { Part, TextKey }
import ./src/proofs/folding
import ./src/query as queries { Passage, Query }
import ./src/snippet

// Refers to one window of the Finder that returned it. Slots are reused but serial numbers aren't,
// so a closed window's id never refers to another.
//
// A window's place in the order of opening is the serial number that it was first opened with. The
// id carries it, so that a Finder can reopen a window without keeping anything of the closed ones.
pub type WindowId { slot: Size, serial: Int, place: Int }
  claim @place <= @serial

WindowId is Equal

// Whether a window's title or body has the words as a `phrase`, `nearby` or only `scattered`.
pub type Closeness = queries.Closeness

// A piece of a window's text, and the ranges of it to highlight.
pub type Snippet = snippet.Snippet

// The bytes start..end of a text.
pub type Span = fields.Span

// A window that has every word of a query.
pub data Hit {
  window: WindowId,
  title: Snippet,     // The whole title.
  excerpt: Snippet,   // The part of the body that matches best, or its start if none does.
  title_words: Size,  // How many of the words are in the title.
  closeness: Closeness,
  is_exact: Bool = true,  // Whether an ordinary finder would find the window for the same query.
}

// A hit, and how many characters of the query its title has.
type Scored { hit: Hit, title_chars: Int }

// The id isn't that of an open window.
pub data NotOpen {}

NotOpen is Shown {
  fn text(self) -> Text { "the window isn't open" }
}

// A window can't be reopened, since it was never closed, or has been reopened and is open now.
pub data AlreadyOpen {}

AlreadyOpen is Shown {
  fn text(self) -> Text { "the window is already open" }
}

// An edit's range is backwards, leaves the body or splits a character.
pub data BadRange { start: Int, end: Int, body_size: Int }

BadRange is Shown {
  fn text(self) -> Text {
    "{@start}..{@end} isn't a range of whole characters in a body of {@body_size} bytes"
  }
}

type Window { serial: Int, place: Int, title: Content, body: Content }
  claim @place <= @serial

// A window has the same slot in `windows` and in the index, which holds the fragments of its
// title and body.
pub type Finder { kind: Kind, windows: List<Window?>, index: Index, heads: Heads, next_serial: Int }
  claim every slot in @windows {
    if slot is some(window) { window.serial < @next_serial and window.fits(@kind, @heads) }
  }
  claim every later, slot in @windows {
    every earlier in @windows[..later] { slot is none or earlier?.serial != slot?.serial }
  }
  // No two open windows have the same place.
  claim every later, slot in @windows {
    every earlier in @windows[..later] { slot is none or earlier?.place != slot?.place }
  }
  claim @heads.are_before(@next_serial)
  // The counts are just those of each window's present text, and a vacant slot has none.
  claim @index.slot_count() == @windows.size and every number, slot in @windows {
    every bucket: Bucket {
      @index.count(number, bucket) == (slot?.fragments_in(bucket) else 0)
    }
  }

// The seed never changes a result. If windows show text from strangers, such as web pages, pass a
// random one, so that nobody can write a short page whose counts collide and are slow to update.
//
// A forgiving finder compares plain forms, so it sees through accents, ligatures, curly quotes and
// hyphenation. README.md says just how, and what that costs.
pub fn Finder.new(seed: u64 = 0, is_forgiving: Bool = false) -> Finder {
  claim every id: WindowId { not result.is_open(id) }
  claim result.is_forgiving() == is_forgiving

  Finder {
    kind: if is_forgiving { :forgiving } else { :ordinary },
    windows: [],
    index: Index.new(seed),
    heads: Heads.new(),
    next_serial: 0,
  }
}

fn window_of(windows: [Window?], id: WindowId) -> edit Window? {
  edit slot = try windows.get(id.slot)
  edit window = try slot
  if window.serial == id.serial and window.place == id.place { window } else { none }
}

pub fn Finder.is_open(self, id: WindowId) -> Bool { window_of(@windows, id) is not none }

// Returns none if the window isn't open.
pub fn Finder.title(self, id: WindowId) -> Str? { @own_text(id, :title) }

// Returns none if the window isn't open.
pub fn Finder.body(self, id: WindowId) -> Str? { @own_text(id, :body) }

inline fn Finder.own_text(self, id: WindowId, part: Part) -> Str? {
  claim (result is not none) == @is_open(id)
  claim if result is some(text) { text.bytes == @own_bytes(id, part) }

  window = try window_of(@windows, id)
  window.content(part).text()
}

inline fn Window.content(self, part: Part) -> edit Content {
  if part is :title { @title } else { @body }
}

// Adds a window, which searches find from now on. Its place is after all the others.
pub fn Finder.open(edit self, title: Str, body: Str) -> WindowId {
  claim @title(result) == title and @body(result) == body
  claim not (old self).has_issued(result) and @has_issued(result)
  claim @changed_only(result, old self)

  // It goes after the closed windows too, since they may be reopened.
  claim every other: WindowId {
    if (old self).has_issued(other) { other.place < result.place }
  }

  @open_at(@next_serial, title, body)
}

// Adds a window in the place of one that was closed, and returns the id to use from now on. Any id
// that the window has had will do, and all of those stay closed.
pub fn Finder.reopen(edit self, closed: WindowId, title: Str, body: Str) -> WindowId
    fails AlreadyOpen {
  claim fails == any other: WindowId { (old self).is_open(other) and other.place == closed.place }
  claim if fails { identical(self, old self) }
  claim if succeeds { result.place == closed.place and result != closed }
  claim if succeeds { @title(result) == title and @body(result) == body }
  claim if succeeds { not (old self).has_issued(result) and @has_issued(result) }
  claim if succeeds { @changed_only(result, old self) }

  if @id_at(closed.place) is not none { fail AlreadyOpen {} }

  // An id from another finder may have a place that `open` has yet to give out.
  @next_serial = max(@next_serial, closed.serial + 1)
  @open_at(closed.place, title, body)
}

// Returns the id of the open window that has this place.
fn Finder.id_at(self, place: Int) -> WindowId? {
  claim if result is some(id) { @is_open(id) and id.place == place }
  claim if result is none {
    every slot in @windows { slot?.place != place }
  }

  for number, slot in @windows {
    if slot is some(window) and window.place == place { return window.id(number) }
  }

  none
}

fn Finder.open_at(edit self, place: Int, title: Str, body: Str) -> WindowId {
  proved require place <= @next_serial and every slot in @windows { slot?.place != place }
  claim result.place == place and @title(result) == title and @body(result) == body
  claim not (old self).has_issued(result) and @has_issued(result)
  claim @changed_only(result, old self)

  slot = @windows.find_where(window => window is none) else { @add_slot() }
  id = WindowId { slot, serial: @next_serial, place }
  var counts = @index.new_counts()
  window = Window.new(@kind, id, title, body, edit counts)
  @index.refill(slot, counts)
  @next_serial += 1
  @windows[slot] = window
  id
}

fn Window.new(kind: Kind, id: WindowId, title: Str, body: Str, edit counts: Counts) -> Window {
  claim result.serial == id.serial and result.place == id.place and result.is_made_for(kind)
  claim result.title.bytes() == title.bytes and result.body.bytes() == body.bytes
  claim every bucket: Bucket {
    counts.of(bucket) == (old counts).of(bucket) + result.fragments_in(bucket)
  }

  // The body goes first, since a long one makes the counts dense, and so quicker to add to.
  Window {
    serial: id.serial,
    place: id.place,
    body: Content.new(kind, body, id.key(:body), edit counts),
    title: Content.new(kind, title, id.key(:title), edit counts),
  }
}

fn WindowId.key(self, part: Part) -> TextKey { TextKey { serial: @serial, part } }

fn Window.id(self, slot: Size) -> WindowId { WindowId { slot, serial: @serial, place: @place } }

// Drops any copy of a window's text, before the window is closed or replaced.
fn Window.leave(self, edit heads: Heads) {
  heads.release(@title)
  heads.release(@body)
}

fn Finder.add_slot(edit self) -> Int {
  @windows.push(none)
  @index.add_slot()
  @windows.size - 1
}

// Forgets a window and its text.
pub fn Finder.close(edit self, id: WindowId) fails NotOpen {
  claim succeeds == (old self).is_open(id)
  claim not @is_open(id) and @changed_only(id, old self)

  window = window_of(@windows, id) else fail NotOpen {}
  window.leave(edit @heads)
  @windows[id.slot] = none
  @index.clear(id.slot)
}

// Replaces the bytes start..end of a window's body, and updates only the fragments that touches. An
// empty range inserts, and an empty replacement deletes.
pub fn Finder.edit_body(edit self, id: WindowId, start: Int, end: Int, replacement: Str)
    fails NotOpen | BadRange {
  claim if (old self).body(id) is some(before) and before.slice(start, end) is not none {
    succeeds and @is_open(id)
  } else {
    fails and identical(self, old self)
  }

  claim if succeeds and (old self).body(id) is some(before) {
    @body(id) is some(after)
      and after.bytes == before.bytes[..start] + replacement.bytes + before.bytes[end..]
  }

  claim @title(id) == (old self).title(id) and @changed_only(id, old self)

  body = @own_text(id, :body) else fail NotOpen {}
  if body.slice(start, end) is none { fail BadRange { start, end, body_size: body.size } }
  @apply(id, :body, Change { start, removed: end - start, added: replacement })
}

// Replaces a window's body, for a caller that knows the new text but not the edit. Only the places
// that differ are indexed again, unless that's most of it.
pub fn Finder.set_body(edit self, id: WindowId, body: Str) fails NotOpen {
  claim succeeds == (old self).is_open(id)
  claim if succeeds { @body(id) == body }
  claim @title(id) == (old self).title(id) and @changed_only(id, old self)

  title = @title(id) else fail NotOpen {}
  found = changes.between(@body(id) else fail NotOpen {}, body)

  // A whole text is indexed over twice as fast, for each byte, as an edit is.
  if 2 * found.sum(change => change.removed + change.added.size) <= title.size + body.size {
    @apply_all(id, :body, found)
  } else {
    @renew_body(id, body)
  }
}

fn Finder.renew_body(edit self, id: WindowId, body: Str) {
  claim @has_changed(id, :body, body, old self)

  edit window = window_of(edit @windows, id) else panic("the window is open")
  window.leave(edit @heads)
  var counts = @index.new_counts()
  window.body = Content.new(@kind, body, id.key(:body), edit counts)
  window.title.recount(edit counts)
  @index.refill(id.slot, counts)
}

pub fn Finder.set_title(edit self, id: WindowId, title: Str) fails NotOpen {
  claim succeeds == (old self).is_open(id)
  claim if succeeds { @title(id) == title }
  claim @body(id) == (old self).body(id) and @changed_only(id, old self)

  @apply_all(id, :title, changes.between(@title(id) else fail NotOpen {}, title))
}

fn Finder.apply_all(edit self, id: WindowId, part: Part, found: [Change]) {
  spec before = (old self).own_bytes(id, part)

  proved require @is_open(id)
  claim @has_changed(id, part, changes.changed(before, found), old self)

  for done, change in found {
    // Each change is to the text that the earlier ones left.
    invariant @has_changed(id, part, changes.changed(before, found[..done]), old self)

    @apply(id, part, change)
  }
}

// Makes a change to an open window's own text, and so to the text that's searched.
inline fn Finder.apply(edit self, id: WindowId, part: Part, change: Change) {
  claim @has_changed(id, part, changes.changed((old self).own_bytes(id, part), [change]), old self)

  edit window = window_of(edit @windows, id) else panic("the window is open")
  window.content(part).apply(change, edit @index, id.slot, edit @heads)
}

// Returns the windows that have every word of `typed` in their title or body, ignoring case. A word
// may be part of a longer one. A query with no words returns every window. A forgiving finder
// compares the plain forms of the words and the texts.
//
// Those with every word in the title come first. Ties go to the window with the words closer
// together, then to an exact hit, then to the one with more characters of the words in its title,
// and then to the one with the earlier place in the order of opening.
pub fn Finder.search(self, typed: Str) -> List<Hit> {
  spec words = @kind.forms_of(unicode.words(typed))

  // The results are exactly the open windows that have every word.
  claim every id: WindowId { is_listed(result, id) == @has_words(id, words) }
  claim every hit in result { @is_true_hit(hit, words) }
  claim every hit in result { hit.is_exact == @has_exactly(hit.window, typed) }
  claim every later in 0..result.size {
    every earlier in 0..later { result[earlier].window != result[later].window }
  }

  claim every later in 0..result.size {
    every earlier in 0..later { result[earlier].outranks(result[later], words, @kind) }
  }

  wanted = @kind.wanted_by(typed)
  query = Query.new(wanted.words, wanted.exact)
  found = @score_candidates(query)
  proof judges_exactness(self, found, query, typed)
  @rank(found, query)
}

// Checks each window that the index can't rule out, and scores those that have every word.
fn Finder.score_candidates(self, query: Query) -> List<Scored> {
  claim every scored in result { @is_true_score(scored, query) }
  claim every slot in 0..@windows.size { @is_accounted_for(slot, query.typed, result) }
  claim have_own_places(result)

  var found = List<Scored>()
  slots = @index.candidates(query.typed)
  for done, slot in slots {
    invariant every scored in found { @is_true_score(scored, query) }
    invariant every earlier in slots[..done] { @is_accounted_for(earlier, query.typed, found) }
    invariant every scored in found { done > 0 and scored.hit.window.slot <= slots[done - 1] }
    invariant have_own_places(found)

    window = @windows[slot] else continue  // Short words don't rule out a vacant slot.
    proof judges_by_typed_words(window, query, query.typed)
    if window.score(slot, query) is some(scored) { found.push(scored) }
  }

  proof queries.has_typed_words(query)
  proof index_has_fragments(self, query.typed)
  found
}

// Returns the hits, best first.
fn Finder.rank(self, take found: List<Scored>, query: Query) -> List<Hit> {
  proved require have_own_places(found)
  proved require every scored in found { scored.is_fair(query.words.size, query.typed, @kind) }
  claim every hit in result {
    any scored in old found { identical(scored.hit, hit) }
  }

  claim every scored in old found { is_listed(result, scored.hit.window) }
  claim every later in 0..result.size {
    every earlier in 0..later {
      result[earlier].window != result[later].window
        and result[earlier].outranks(result[later], query.typed, @kind)
    }
  }

  found.sort_by(scored => scored.rank(query.words.size))
  proof sorts_fairly(found, query.words.size, query.typed, @kind)
  hits_of(found)
}

// Unlike `map`, this doesn't copy the snippets.
fn hits_of(take found: List<Scored>) -> List<Hit> {
  claim result.size == old found.size
    and every at, scored in old found { identical(result[at], scored.hit) }

  var hits = List<Hit>()
  hits.reserve(found.size)
  for scored in take found { hits.push(take scored.hit) }
  hits
}

// The lowest comes first.
fn Scored.rank(self, word_count: Size) -> (Int, Int, Int) {
  // Title matches, closeness and exactness are the digits of one number, which is quicker to sort.
  class =
    100 * Int(@hit.title_words < word_count) + 10 * Int(@hit.closeness) + Int(not @hit.is_exact)
  (class, -@title_chars, @hit.window.place)
}

// Checks a candidate against its text, and returns none if it lacks a word.
fn Window.score(self, slot: Size, query: Query) -> Scored? {
  claim (result is not none) == @has_all(query.texts())
  claim if result is some(Scored { hit, title_chars }) {
    @is_shown_by(hit, query.texts())
      and hit.closeness == @closeness(query.typed)
      and hit.window == @id(slot)
      and hit.title_words == query.texts().count(word => @title.field.has(word))
      and title_chars == chars_in(@title.field.folded_bytes(), query.texts())
      and hit.is_exact == @has_exactly(texts_of(query.exact))
  }

  in_body = try @match_in_body(query)
  title = @title.whole(query.words)
  (title_words, title_chars) = if title.highlights.is_empty() {
    (0, 0)
  } else {
    @count_in_title(query.words)
  }

  hit = Hit {
    window: @id(slot),
    title,
    excerpt: @excerpt(query, in_body, title_words),
    title_words,
    closeness: @best_closeness(query, in_body, title_words),
    is_exact: query.exact.all(word => @title.has_exactly(word) or @body.has_exactly(word)),
  }

  Scored { hit, title_chars }
}

// Decides whether the window has every word. If so, returns the body's best passage, which is just
// one word if they're scattered.
inline fn Window.match_in_body(self, query: Query) -> Passage? {
  claim (result is not none) == @has_all(query.texts())
  claim if result is some(Passage { span, closeness }) {
    is_telling(span, @body.field, query.words)
      and closeness == queries.closeness_in(@body.field.folded_bytes(), query.typed)
  }

  proof queries.has_typed_words(query)
  anchor = query.anchor_in(@body.field)
  if query.best_passage(@body.field, anchor) is some(passage) {
    proof passage_is_telling(passage.span, @body.field, query)
    return passage
  }

  Passage { span: try @telling_word(query, anchor), closeness: :scattered }
}

// Shows the body's passage. If its words are scattered, those that the title lacks may not be.
inline fn Window.excerpt(self, query: Query, in_body: Passage, title_words: Size) -> Snippet {
  proved require is_telling(in_body.span, @body.field, query.words)
  claim @body.is_shown_by(result, query.texts())
  claim result.highlights.size > 0 or every word in query.texts() { not @body.field.has(word) }

  var focus = in_body.span
  if in_body.closeness is :scattered and title_words > 0 {
    focus = @passage_of_other_words(query) else focus
  }

  @body.around(focus, query.words)
}

// Returns the better of the body's closeness and the title's.
inline fn Window.best_closeness(
  self,
  query: Query,
  in_body: Passage,
  title_words: Size,
) -> Closeness {
  proved require in_body.closeness == queries.closeness_in(@body.field.folded_bytes(), query.typed)
  proved require title_words == query.texts().count(word => @title.field.has(word))
  claim result == @closeness(query.typed)

  proof queries.has_typed_words(query)
  proof queries.close_words_are_there(@title.field.folded_bytes(), query.typed)
  if title_words < query.words.size { return in_body.closeness }
  in_title =
    query.best_passage(@title.field, query.anchor_in(@title.field))?.closeness else :scattered
  if Int(in_title) < Int(in_body.closeness) { in_title } else { in_body.closeness }
}

// Returns how many of the words the title has, and how many characters those have in all.
fn Window.count_in_title(self, words: [Term]) -> (Size, Int) {
  claim result.0 == texts_of(words).count(word => @title.field.has(word))
  claim result.1 == chars_in(@title.field.folded_bytes(), texts_of(words))

  var count: Size = 0, chars = 0
  for word in words {
    if @title.field.find(word) is none { continue }
    count += 1
    chars += word.text().char_count()
  }

  (count, chars)
}

// Returns the body's best passage for just those typed words that the title lacks.
fn Window.passage_of_other_words(self, query: Query) -> Span? {
  claim if result is some(span) { is_telling(span, @body.field, query.words) }

  in_title =
    query.words.filter_map(word => if @title.field.find(word) is none { none } else { word.text() })
  others = query.typed.filter(word => not in_title.has(word))
  if others.size < 2 { return none }  // `telling_word` has found a lone word already.

  proof queries.has_typed_words(query)
  narrowed = Query.new(others)
  passage = try narrowed.best_passage(@body.field, narrowed.anchor_in(@body.field))
  prove query.typed.has(others[0]) and query.texts().has(others[0])
  passage.span
}

// Chooses a word to show of a body that has no passage with every word, or returns none if the
// window lacks a word. One that the title doesn't show tells the user most, and then a long one
// does.
fn Window.telling_word(self, query: Query, anchor: Span?) -> Span? {
  proved require query.is_anchor(anchor, @body.field)
  claim (result is not none) == @has_all(query.texts())
  claim if result is some(span) { is_telling(span, @body.field, query.words) }

  proof fields.matches_are_ranges(@body.field, query.words)
  var chosen: Span? = none
  for number, word in query.words {
    invariant @has_all(query.texts()[..number])

    if @title.field.find(word) is not none { continue }
    found = try if number == 0 { anchor } else { @body.field.find(word) }
    if chosen is none { chosen = found }
  }

  if chosen is not none { return chosen }
  for word in query.words { return @body.field.find(word) else continue }
  snippet.opening(@body.field)
}

// The claims above are written in terms of these definitions.

pub spec fn Finder.is_forgiving(self) -> Bool { @kind is :forgiving }

spec fn Hit.outranks(self, other: Hit, words: [[u8]], kind: Kind) -> Bool {
  (title, other_title) = (kind.form_of(@title.text), kind.form_of(other.title.text))
  if has_each(title, words) != has_each(other_title, words) { return has_each(title, words) }
  if @closeness != other.closeness { return Int(@closeness) < Int(other.closeness) }
  if @is_exact != other.is_exact { return @is_exact }

  // A word that's typed twice counts once.
  different = queries.without_repeats(words)
  (own, others) = (chars_in(title, different), chars_in(other_title, different))
  if own != others { own > others } else { @window.place < other.window.place }
}

spec fn has_each(form: [u8], words: [[u8]]) -> Bool {
  every word in words { form.contains(word) }
}

// Adds up the characters of those words that the text has.
spec fn chars_in(form: [u8], words: [[u8]]) -> Int {
  words.sum(word => if form.contains(word) { word.char_count() } else { 0 })
}

spec fn is_listed(hits: [Hit], id: WindowId) -> Bool {
  any hit in hits { hit.window == id }
}

// The window is open, and its title or its body has each of these folded words.
spec fn Finder.has_words(self, id: WindowId, words: [[u8]]) -> Bool {
  window_of(@windows, id) is some(window) and window.has_all(words)
}

// An ordinary finder would find the window's own text by what was typed.
spec fn Finder.has_exactly(self, id: WindowId, typed: Str) -> Bool {
  words = unicode.words(typed).map(word => unicode.folded(word))
  window_of(@windows, id) is some(window) and window.has_exactly(words)
}

spec fn Window.has_exactly(self, words: [[u8]]) -> Bool {
  (title, body) = (unicode.folded(@title.bytes()), unicode.folded(@body.bytes()))
  every word in words { title.contains(word) or body.contains(word) }
}

// The hit's window is open and has every word, and the words in its title are counted rightly.
// Its snippets are true to the window.
spec fn Finder.is_true_hit(self, hit: Hit, words: [[u8]]) -> Bool {
  window_of(@windows, hit.window) is some(window)
    and window.has_all(words)
    and hit.title_words == window.words_in_title(words)
    and hit.closeness == window.closeness(words)
    and window.is_shown_by(hit, words)
}

spec fn Window.has_all(self, words: [[u8]]) -> Bool {
  every word in words { @title.field.has(word) or @body.field.has(word) }
}

spec fn Window.is_shown_by(self, hit: Hit, words: [[u8]]) -> Bool {
  hit.title.text.bytes == @title.bytes()
    and (hit.excerpt.highlights.size > 0 or every word in words { not @body.field.has(word) })
    and @title.is_shown_by(hit.title, words)
    and @body.is_shown_by(hit.excerpt, words)
}

// The better of the title's closeness and the body's.
spec fn Window.closeness(self, words: [[u8]]) -> Closeness {
  in_title = queries.closeness_in(@title.field.folded_bytes(), words)
  in_body = queries.closeness_in(@body.field.folded_bytes(), words)
  if in_title is :phrase or in_body is :phrase { return :phrase }
  if in_title is :nearby or in_body is :nearby { :nearby } else { :scattered }
}

// A word that's typed twice counts once.
spec fn Window.words_in_title(self, words: [[u8]]) -> Int {
  queries.without_repeats(words).count(word => @title.field.has(word))
}

pub spec fn place_of(id: WindowId) -> Int { id.place }

pub spec fn Finder.has_issued(self, id: WindowId) -> Bool { id.serial < @next_serial }

// Every other window is as it was, and no id has become free to be issued again.
spec fn Finder.changed_only(self, id: WindowId, before: Finder) -> Bool {
  @is_forgiving() == before.is_forgiving()
    and @next_serial >= before.next_serial
    and every other: WindowId {
      other == id or identical(window_of(@windows, other), window_of(before.windows, other))
    }
}

// What `title` or `body` lends out, if the window is open.
spec fn Finder.own_bytes(self, id: WindowId, part: Part) -> [u8] {
  window = window_of(@windows, id) else return []
  window.content(part).bytes()
}
