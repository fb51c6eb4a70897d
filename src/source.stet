// A forgiving finder searches plain forms. A source is the title or body that one was made from.
import unicode { folded }
import ./buffer { Head }
import ./changes { Change }
import ./field as fields { Field, Term }
import ./proofs/folding { is_range }
import ./plain_form { plain }
import ./source_map { Revision, SourceMap }

// The text is a Field, since it's searched too, to tell whether a hit is exact.
pub type Source { pub readonly field: Field, pub readonly map: SourceMap }
  claim @map.is_of(@field.bytes())

pub spec fn Source.bytes(self) -> [u8] { @field.bytes() }

// Also returns the plain form.
pub fn Source.new(text: Str, key: Int) -> (Source, Text) {
  claim result.0.bytes() == text.bytes and result.0.field.original.key == key
  claim result.1.bytes == plain(text)

  var map = SourceMap.new()
  revision = map.update(text, 0, 0, text.size)
  (Source { field: Field.new(text, key), map }, take revision.text)
}

pub inline fn Source.text(self) -> Str { @field.text() }

fn Source.revise(edit self, change: Change, edit head: Head) -> Revision {
  proved require head.is_true_to(@field.original)
  proved require is_range(@bytes(), change.start, change.start + change.removed)
  claim @bytes() == changes.changed((old self).bytes(), [change])
  claim result.turns(plain((old self).bytes()), plain(@bytes()))
  claim @field.original.key == old @field.original.key and head.is_true_to(@field.original)
  claim head.key == @field.original.key or identical(head, old head)

  Change { start, removed, added } = change
  @field.replace_range(start, start + removed, added, edit head)
  @map.update(@field.text(), start, start + removed, start + added.size)
}

pub type Part = body | title

// The sources of every slot, by their keys. Those of a vacant slot are empty. Each edit changes a
// source and then a plain form, so the two can't share a Head.
pub type Sources { by_key: List<Source>, head: Head }
  claim every key, source in @by_key {
    source.field.original.key == key and @head.is_true_to(source.field.original)
  }
  claim if @head.key is some(key) { key < @by_key.size }

pub spec fn Sources.has_slots(self, count: Int) -> Bool { @by_key.size == 2 * count }

pub spec fn Sources.bytes(self, slot: Int, part: Part) -> [u8] {
  claim is_utf8(result)

  key = 2 * slot + Int(part)
  if 0 <= key < @by_key.size { @by_key[key].bytes() } else { [] }
}

// No text but this one has changed.
pub spec fn Sources.changed_only(self, slot: Int, part: Part, before: Sources) -> Bool {
  @by_key.size == before.by_key.size and every key, source in @by_key {
    key == 2 * slot + Int(part) or identical(source, before.by_key[key])
  }
}

inline fn key_of(slot: Size, part: Part) -> Int { 2 * slot + Int(part) }

pub fn Sources.new() -> Sources { Sources { by_key: [], head: Head.new() } }

pub inline fn Sources.get(self, slot: Size, part: Part) -> read Source {
  @by_key[key_of(slot, part)]
}

// Adds a vacant slot after the others.
pub fn Sources.add_slot(edit self) {
  claim @by_key.size == old @by_key.size + 2
  claim every key, source in old @by_key { identical(@by_key[key], source) }

  @by_key.push(Source.new("", @by_key.size).0)
  @by_key.push(Source.new("", @by_key.size).0)
}

// Replaces a whole text, and returns its plain form.
pub fn Sources.set(edit self, slot: Size, part: Part, text: Str) -> Text {
  claim @bytes(slot, part) == text.bytes and result.bytes == plain(text)
  claim @changed_only(slot, part, old self)

  key = key_of(slot, part)
  @head.release(@by_key[key].field.original)
  (source, form) = Source.new(text, key)
  @by_key[key] = source
  form
}

// Empties a slot, and gives back its room.
pub fn Sources.clear(edit self, slot: Size) {
  _ = @set(slot, :body, "")
  _ = @set(slot, :title, "")
}

// Makes a change to a text, and returns what that does to its plain form.
pub fn Sources.revise(edit self, slot: Size, part: Part, change: Change) -> Revision {
  require @get(slot, part).text().slice(change.start, change.start + change.removed) is not none
  claim @bytes(slot, part) == changes.changed((old self).bytes(slot, part), [change])
  claim result.turns(plain((old self).bytes(slot, part)), plain(@bytes(slot, part)))
  claim @changed_only(slot, part, old self)

  @by_key[key_of(slot, part)].revise(change, edit @head)
}

// Whether an ordinary finder would find the slot's window by these words.
pub fn Sources.have_all(self, slot: Size, words: [Term]) -> Bool {
  claim result == every word in words {
    folded(@bytes(slot, :title)).contains(word.bytes())
      or folded(@bytes(slot, :body)).contains(word.bytes())
  }

  (title, body) = (@get(slot, :title), @get(slot, :body))
  words.all(word => title.field.find(word) is not none or body.field.find(word) is not none)
}
