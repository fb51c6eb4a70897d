// A forgiving finder searches plain forms. A source is the title or body that one was made from.
import ./buffer { Head }
import ./changes { Change }
import ./counts { Counts }
import ./field as fields { Field, Span, Term }
import ./source_map { Revision, SourceMap, Trace }

// The text is a Field, since it's searched too, to tell whether a hit is exact.
pub type Source { pub readonly field: Field, pub readonly map: SourceMap }

// Also returns the plain form.
pub fn Source.new(text: Str, key: Int) -> (Source, Text) {
  var map = SourceMap.new(), unused = Counts.new(0)  // The index has only the plain forms.
  revision = map.update(text, 0, 0, text.size)
  (Source { field: Field.new(text, key, edit unused), map }, take revision.text)
}

pub inline fn Source.text(self) -> Str { @field.text() }

pub fn Source.source_of(self, span: Span) -> Span { @map.source_of(@text(), span) }

pub fn Source.trace(self, start: Int, end: Int) -> Trace { @map.trace(@text(), start, end) }

pub type Part = body | title

// The sources of every slot, by their keys. Those of a vacant slot are empty. Each edit changes a
// source and then a plain form, so the two can't share a Head.
pub type Sources { by_key: List<Source>, head: Head }

inline fn key_of(slot: Size, part: Part) -> Int { 2 * slot + Int(part) }

pub fn Sources.new() -> Sources { Sources { by_key: [], head: Head.new() } }

pub inline fn Sources.get(self, slot: Size, part: Part) -> read Source {
  @by_key[key_of(slot, part)]
}

// Adds a vacant slot after the others.
pub fn Sources.add_slot(edit self) {
  for _ in Part.all { @by_key.push(Source.new("", @by_key.size).0) }
}

// Replaces a whole text, and returns its plain form.
pub fn Sources.set(edit self, slot: Size, part: Part, text: Str) -> Text {
  key = key_of(slot, part)
  @head.forget(@by_key[key].field.original)
  (source, plain) = Source.new(text, key)
  @by_key[key] = source
  plain
}

// Empties a slot, and gives back its room.
pub fn Sources.clear(edit self, slot: Size) {
  _ = @set(slot, :body, "")
  _ = @set(slot, :title, "")
}

// Makes a change to a text, and returns what that does to its plain form.
pub fn Sources.revise(edit self, slot: Size, part: Part, change: Change) -> Revision {
  require @get(slot, part).text().slice(change.start, change.start + change.removed) is not none

  Change { start, removed, added } = change
  edit source = @by_key[key_of(slot, part)]
  source.field.replace_range(start, start + removed, added, edit @head)
  source.map.update(source.field.text(), start, start + removed, start + added.size)
}

// Whether an ordinary finder would find the slot's window by these words.
pub fn Sources.have_all(self, slot: Size, words: [Term]) -> Bool {
  (title, body) = (@get(slot, :title), @get(slot, :body))
  words.all(word => title.field.find(word) is not none or body.field.find(word) is not none)
}
