// A window's title or body, in either kind of finder. This is the only file that tells them apart.
//
// An ordinary finder searches a window's own text. A forgiving one searches its plain form, and
// keeps the text beside that as its source, to lend out, to show and to tell which hits are exact.
part proofs/content

import unicode { folded }
import ./buffer { Head }
import ./changes { Change }
import ./counts { Counts }
import ./field as fields { Field, Span, Term, texts_of }
import ./fragments { Bucket, count_in }
import ./index { Index }
import ./text_key { TextKey }
import ./plain_form { plain }
import ./proofs/folding { is_range, is_word }
import ./query as queries
import ./snippet as snippets { Snippet, lacks_words }
import ./source as sources { Source }
import ./spelling
import ./splice

pub type Kind = ordinary | forgiving

// What a finder compares of a text.
pub spec fn Kind.form_of(self, text: [u8]) -> [u8] {
  if self is :forgiving { plain(text) } else { folded(text) }
}

pub spec fn Kind.forms_of(self, words: [[u8]]) -> [[u8]] {
  if self is :forgiving { plain_form.plain_words(words) } else { words.map(word => folded(word)) }
}

// The words to look for, in the order that they were typed, and those that a hit's own text needs
// for it to be exact. An ordinary finder's hits are all exact, so it has none of the second sort.
pub data Wanted { words: List<Text>, exact: List<Text> }

pub fn Kind.wanted_by(self, typed: Str) -> Wanted {
  claim result.words == @forms_of(unicode.words(typed))
  claim every word in result.words { is_word(word) }
  claim every word in result.exact { is_word(word) }
  claim @tells_exact(result.exact, unicode.words(typed))

  if self is :ordinary { return Wanted { words: queries.words_of(typed), exact: [] } }
  Wanted { words: plain_form.words_of(typed), exact: Set.of(queries.words_of(typed)).keys() }
}

// Checking `exact` is as good as checking each typed word, folded.
pub spec fn Kind.tells_exact(self, exact: [[u8]], typed: [[u8]]) -> Bool {
  folded_words = typed.map(word => folded(word))
  (every word in exact { folded_words.has(word) })
    and (self is :ordinary or every word in folded_words { exact.has(word) })
}

// `field` is what's indexed and searched.
pub type Content { pub readonly field: Field, source: Box<Source>? }
  claim if @source is some(source) {
    @field.bytes() == plain(source.bytes()) and source.field.original.key == @field.original.key
  }

pub spec fn Content.kind(self) -> Kind {
  if @source is none { :ordinary } else { :forgiving }
}

// The window's own text.
pub spec fn Content.bytes(self) -> [u8] {
  if @source is some(source) { source.bytes() } else { @field.bytes() }
}

pub spec fn Content.key(self) -> TextKey { @field.original.key }

// Adds the fragments of what's searched to `counts`.
pub fn Content.new(kind: Kind, text: Str, key: TextKey, edit counts: Counts) -> Content {
  claim result.kind() == kind and result.bytes() == text.bytes and result.key() == key
  claim every bucket: Bucket {
    counts.of(bucket) == (old counts).of(bucket) + count_in(result.field.bytes(), bucket)
  }

  if kind is :ordinary {
    return Content { field: Field.counted(text, key, edit counts), source: none }
  }

  (source, form) = Source.new(text, key)
  Content { field: Field.counted(form, key, edit counts), source: Box.of(source) }
}

// Builds the field again, to add its fragments to `counts`.
pub fn Content.recount(edit self, edit counts: Counts) {
  claim @is_like(old self) and @bytes() == (old self).bytes()
  claim every bucket: Bucket {
    counts.of(bucket) == (old counts).of(bucket) + count_in(@field.bytes(), bucket)
  }

  @field = Field.counted(@field.text(), @field.original.key, edit counts)
}

pub spec fn Content.is_like(self, other: Content) -> Bool {
  @kind() == other.kind() and @key() == other.key()
}

// The field that has the window's own text.
inline fn Content.own(self) -> read Field {
  if @source is some(source) { source.field } else { @field }
}

pub inline fn Content.text(self) -> Str {
  claim result.bytes == @bytes()

  @own().text()
}

// Whether an ordinary finder would find the word here.
pub inline fn Content.has_exactly(self, word: Term) -> Bool {
  claim result == folded(@bytes()).contains(word.bytes())

  @own().find(word) is not none
}

// All of a finder's texts share these. An edit in a forgiving finder changes a source and then a
// plain form, so with one Head between them, each would keep throwing away the other's copy.
pub type Heads { of_field: Head, of_source: Head }

pub fn Heads.new() -> Heads { Heads { of_field: Head.new(), of_source: Head.new() } }

pub spec fn Heads.are_true_to(self, content: Content) -> Bool {
  @of_field.is_true_to(content.field.original)
    and if content.source is some(source) { @of_source.is_true_to(source.field.original) }
}

// Neither is of a window that has yet to be opened.
pub spec fn Heads.are_before(self, next_serial: Int) -> Bool {
  (if @of_field.key is some(key) { key.serial < next_serial })
    and if @of_source.key is some(key) { key.serial < next_serial }
}

// Each head is as it was, or else is of the text with this key.
pub spec fn Heads.changed_only(self, key: TextKey, before: Heads) -> Bool {
  (@of_field.key == key or identical(@of_field, before.of_field))
    and (@of_source.key == key or identical(@of_source, before.of_source))
}

// Empties any copy of a text, before that's dropped or replaced.
pub fn Heads.release(edit self, content: Content) {
  @of_field.release(content.field.original)
  @of_source.release(content.field.original)
}

// Makes a change to the window's own text, and so to what's searched and to the slot's fragments.
pub inline fn Content.apply(
  edit self,
  change: Change,
  edit index: Index,
  slot: Size,
  edit heads: Heads,
) {
  proved require heads.are_true_to(self)
  claim @is_like(old self) and @bytes() == changes.changed((old self).bytes(), [change])
  claim heads.are_true_to(self) and heads.changed_only(@key(), old heads)
  claim splice.keeps_counts(@field, index, slot, old @field, old index)

  if edit @source is some(source) {
    revision = source.revise(change, edit heads.of_source)
    splice.revise(edit @field, edit index, edit heads.of_field, slot, revision)
  } else {
    splice.apply(edit @field, edit index, edit heads.of_field, slot, change)
  }
}

// The snippet is copied from the window's own text, and highlights these words and nothing else.
pub spec fn Content.is_shown_by(self, snippet: Snippet, words: [[u8]]) -> Bool {
  if @source is none {
    snippet.is_true_to(@bytes(), words)
  } else {
    snippet.is_true_to_plain(@bytes(), words)
  }
}

// Shows all of the text.
pub inline fn Content.whole(self, words: [Term]) -> Snippet {
  claim @is_shown_by(result, texts_of(words)) and result.text.bytes == @bytes()
  claim if result.highlights.is_empty() {
    every word in words { not @field.has(word.bytes()) }
  }

  proof @keeps_ends()
  @cut(0, @text().size, words)
}

// Shows `focus`, which is a range of the searched text, and the words on each side of it.
pub inline fn Content.around(self, focus: Span, words: [Term]) -> Snippet {
  spec searched = @field.folded_bytes()

  claim @is_shown_by(result, texts_of(words))
  claim if is_range(searched, focus.start, focus.end) and result.highlights.is_empty() {
    lacks_words(searched, words, focus.start, focus.end)
  }

  own = @own_span(focus)
  shown = snippets.with_context(@text(), own)
  proof {
    @places_keep_order(shown.start, own.start)
    @places_keep_order(own.end, shown.end)
  }

  @cut(shown.start, shown.end, words)
}

// Converts a range of the searched text to the one of the window's own text that gave it.
inline fn Content.own_span(self, span: Span) -> Span {
  claim if span.start < span.end and is_range(@field.folded_bytes(), span.start, span.end) {
    is_range(@bytes(), result.start, result.end)
      and @searched_place(result.start) <= span.start
      and span.end <= @searched_place(result.end)
  }

  if @source is some(source) { return source.span_of(span) }
  Span { start: @field.to_original(span.start), end: @field.to_original(span.end) }
}

inline fn Content.cut(self, start: Int, end: Int, words: [Term]) -> Snippet {
  claim @is_shown_by(result, texts_of(words))
  claim is_range(@bytes(), start, end) and result.text.bytes == @bytes()[start..end]
  claim if result.highlights.is_empty() {
    lacks_words(@field.folded_bytes(), words, @searched_place(start), @searched_place(end))
  }

  var snippet = snippets.cut(@text(), start, end)
  if @source is some(source) {
    snippets.highlight_plain(edit snippet, source, @field, words)
  } else {
    snippets.highlight(edit snippet, @field, words)
  }

  snippet
}
