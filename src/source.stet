// A forgiving finder searches plain forms. A source is the title or body that one was made from.
import ./buffer { Head }
import ./changes { Change }
import ./field { Field, Span }
import ./text_key { TextKey }
import ./plain_form { plain, plain_place }
import ./proofs/folding { is_range }
import ./source_map { Revision, SourceMap }
import ./spelling

// The text is a Field, since it's searched too, to tell whether a hit is exact.
pub type Source { pub readonly field: Field, pub readonly map: SourceMap }
  claim @map.is_of(@field.bytes())

pub spec fn Source.bytes(self) -> [u8] { @field.bytes() }

// Also returns the plain form.
pub fn Source.new(text: Str, key: TextKey) -> (Source, Text) {
  claim result.0.bytes() == text.bytes and result.0.field.original.key == key
  claim result.1.bytes == plain(text)

  var map = SourceMap.new()
  revision = map.update(text, 0, 0, text.size)
  (Source { field: Field.new(text, key), map }, take revision.text)
}

pub inline fn Source.text(self) -> Str { @field.text() }

// Makes a change to the text, and returns what that does to its plain form.
pub fn Source.revise(edit self, change: Change, edit head: Head) -> Revision {
  require @text().slice(change.start, change.start + change.removed) is not none
  proved require head.is_true_to(@field.original)
  claim @bytes() == changes.changed((old self).bytes(), [change])
  claim result.turns(plain((old self).bytes()), plain(@bytes()))
  claim @field.original.key == old @field.original.key and head.is_true_to(@field.original)
  claim head.key == @field.original.key or identical(head, old head)

  Change { start, removed, added } = change
  @field.replace_range(start, start + removed, added, edit head)
  @map.update(@field.text(), start, start + removed, start + added.size)
}

// Returns the characters that gave a span of the plain form, and the accents after them.
pub fn Source.span_of(self, span: Span) -> Span {
  claim if 0 <= span.start < span.end <= plain(@bytes()).size {
    is_range(@bytes(), result.start, result.end)
      and plain_place(@bytes(), result.start) <= span.start
      and span.end <= plain_place(@bytes(), result.end)
  }

  own = @map.source_of(@text(), span)
  if own.start >= own.end { return own }

  // The release of a program that adds this package needs this step.
  proof if @bytes().is_boundary(own.end) { spelling.accents_end_whole(@bytes(), own.end) }
  Span { start: own.start, end: spelling.accents_end(@text(), own.end) }
}
