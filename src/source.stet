// A forgiving finder searches plain forms. A source is the title or body that one was made from.
import ./counts { Counts }
import ./field as fields { Field, Span }
import ./source_map { SourceMap, Trace }

// The text is a Field, since it's searched too, to tell whether a hit is exact.
pub type Source { pub readonly field: Field, map: SourceMap }

// Also returns the plain form.
pub fn Source.new(text: Str, key: Int) -> (Source, Text) {
  var map = SourceMap.new(), unused = Counts.new(0)  // The index has only the plain forms.
  revision = map.update(text, 0, 0, text.size)
  (Source { field: Field.new(text, key, edit unused), map }, take revision.text)
}

pub inline fn Source.text(self) -> Str { @field.text() }

pub fn Source.source_of(self, span: Span) -> Span { @map.source_of(@text(), span) }

pub fn Source.trace(self, start: Int, end: Int) -> Trace { @map.trace(@text(), start, end) }
