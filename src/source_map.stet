// Says which part of a text gives which part of its plain form, so that an edit has to make only a
// little of that again, and a match can be shown in the text itself.
import ./bounds
import ./field { Span }
import ./folding { is_range }
import ./hyphens
import ./spelling

// An edit reads about eight sections, and each takes 24 bytes to keep.
const max_section_size = 256

// An edit divides this many bytes on each side of it again, so that sections don't dwindle.
const min_section_size = 64

// The text is cut into sections, between any two characters. These are their bounds in the text
// itself, in the respelled text and in the plain form.
pub type SourceMap {
  own: List<Int> = [0],
  spelled: List<Int> = [0],
  plain: List<Int> = [0],
  pub readonly text: ProofOnly<List<u8>> = proof_only([]),
}

// Replace the bytes start..end of a plain form with `text`.
pub data Revision { start: Int, end: Int, text: Text }

// A part of the respelled text, and where in that it starts.
type Stretch { text: Text, start: Int }

// Returns the map of an empty text.
pub fn SourceMap.new() -> SourceMap { SourceMap {} }

// Follows an edit that has replaced start..old_end with what's now start..new_end of `text`, and
// returns what that does to the plain form.
pub fn SourceMap.update(edit self, text: Str, start: Int, old_end: Int, new_end: Int) -> Revision {
  proved require is_utf8(@text)
    and is_range(@text, start, old_end)
    and is_range(text, start, new_end)
  proved require text.bytes[..start] == @text[..start] and text.bytes[new_end..] == @text[old_end..]

  @text = proof_only(text.bytes)
  (first, last) = bounds.around(@own, start, old_end, min_section_size)
  (before, after) = bounds.around(@spelled, @spelled[first], @spelled[last], hyphens.reach)
  unaffected = @own.size - after
  (own, spelled) = divide(text, @own[first], @own[last] + new_end - old_end, @spelled[first])
  bounds.replace_sections(edit @own, first, last, own)
  bounds.replace_sections(edit @spelled, first, last, spelled)

  (remade, plain) = @plain_form_of(text, before, @own.size - unaffected)
  revision = Revision { start: @plain[before], end: @plain[after], text: remade }
  bounds.replace_sections(edit @plain, before, after, plain)
  revision
}

// Cuts from..to into even sections, and returns their bounds in the text and in the respelled text.
fn divide(text: Str, from: Int, to: Int, spelled_from: Int) -> (List<Int>, List<Int>) {
  var own: List<Int> = [from], spelled: List<Int> = [spelled_from], at = from, section = ""
  while at < to {
    piece = text[at..to].first_bytes((to - at) / (to - at).ceil_div(max_section_size))
    section.clear()
    spelling.add_respelled(edit section, piece)
    at += piece.size
    own.push(at)
    spelled.push(spelled[spelled.size - 1] + section.size)
  }

  (own, spelled)
}

// Returns what the sections first..last give to the plain form, and their bounds in it.
fn SourceMap.plain_form_of(self, text: Str, first: Int, last: Int) -> (Text, List<Int>) {
  stretch = @stretch_around(text, first, last)
  var remade = "", plain: List<Int> = [@plain[first]]
  remade.reserve(@spelled[last] - @spelled[first])
  for section in first..last {
    (from, to) = (@spelled[section] - stretch.start, @spelled[section + 1] - stretch.start)
    hyphens.add_kept(edit remade, stretch.text, from, to)
    plain.push(@plain[first] + remade.size)
  }

  (remade, plain)
}

// Respells the sections first..last, with enough on each side to judge their hyphens.
fn SourceMap.stretch_around(self, text: Str, first: Int, last: Int) -> Stretch {
  (before, after) = bounds.around(@spelled, @spelled[first], @spelled[last], hyphens.reach)
  var spelled = ""
  spelled.reserve(@spelled[after] - @spelled[before])
  for section in before..after {
    // There can be any number of sections with nothing but accents and invisible characters.
    if @spelled[section] == @spelled[section + 1] { continue }
    spelling.add_respelled(edit spelled, text[@own[section]..@own[section + 1]])
  }

  Stretch { text: spelled, start: @spelled[before] }
}

// Where a boundary between characters is in the text, and how much of the plain form is before it.
type Place { own: Int, plain: Int }

// Each boundary in a part of the text, in order.
pub type Trace { places: List<Place> }

// Returns the characters that gave a span of the plain form. An empty span is taken to be just
// before the character that gave its next byte.
pub fn SourceMap.source_of(self, text: Str, span: Span) -> Span {
  (first, last) = bounds.around(@plain, span.start, max(span.end, span.start + 1), 0)
  @trace_sections(text, first, last).source_of(span)
}

// Traces the bytes start..end of the text, and the rest of their sections.
pub fn SourceMap.trace(self, text: Str, start: Int, end: Int) -> Trace {
  (first, last) = bounds.around(@own, start, end, 0)
  @trace_sections(text, first, last)
}

fn SourceMap.trace_sections(self, text: Str, first: Int, last: Int) -> Trace {
  stretch = @stretch_around(text, first, last)
  kept = hyphens.kept_sizes(
    stretch.text,
    @spelled[first] - stretch.start,
    @spelled[last] - stretch.start,
  )
  var places = List<Place>(), own = @own[first], spelled = 0
  places.reserve(@own[last] - own + 1)
  places.push(Place { own, plain: @plain[first] })
  for character in text[@own[first]..@own[last]].chars {
    own += character.utf8_size()
    spelled += spelling.size_of(character)
    places.push(Place { own, plain: @plain[first] + kept[spelled] })
  }

  Trace { places }
}

// Converts a boundary in the text to the same one in the plain form.
pub fn Trace.to_plain(self, at: Int) -> Int {
  @places[@places.partition_point(place => place.own < at)].plain
}

// Does what `SourceMap.source_of` does, for a span that the traced part gave.
pub fn Trace.source_of(self, span: Span) -> Span {
  first = @places.partition_point(place => place.plain <= span.start) - 1
  last = first + @places[first..].partition_point(place => place.plain < span.end)
  Span { start: @places[first].own, end: @places[last].own }
}
