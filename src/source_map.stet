// Says which part of a text gives which part of its plain form, so that an edit has to make only a
// little of that again, and a match can be shown in the text itself.
part proofs/source_map

import ./bounds { are_in_order, is_replaced }
import ./field { Span }
import ./proofs/folding { is_range }
import ./hyphens { kept }
import ./plain_form { plain_place }
import ./sieve { is_edit }
import ./spelling { respelled, spelled_place }

// An edit reads about eight sections, and each takes 24 bytes to keep.
const max_section_size = 256

// An edit divides this many bytes on each side of it again, so that sections don't dwindle.
const min_section_size = 64

// The text is cut into sections, between any two characters. These are their bounds in the text
// itself, in the respelled text and in the plain form.
pub type SourceMap {
  own: List<Int> = [0],
  spelled: List<Int> = [0],
  plain: List<Int> = [0],
  pub readonly text: ProofOnly<List<u8>> = proof_only([]),
}

// Replace the bytes start..end of a plain form with `text`.
pub data Revision { start: Int, end: Int, text: Text }

pub spec fn Revision.turns(self, before: [u8], after: [u8]) -> Bool {
  0 <= @start <= @end <= before.size and after == before[..@start] + @text.bytes + before[@end..]
}

// A part of the respelled text, and where in that it starts.
type Stretch { text: Text, start: Int }

// Returns the map of an empty text.
pub fn SourceMap.new() -> SourceMap {
  claim result.is_of([])

  SourceMap {}
}

// Follows an edit that has replaced start..old_end with what's now start..new_end of `text`, and
// returns what that does to the plain form.
pub fn SourceMap.update(edit self, text: Str, start: Int, old_end: Int, new_end: Int) -> Revision {
  proved require @is_of(@text) and is_edit(text, @text, start, old_end, new_end)
  claim @is_of(text) and result.turns(plain_form.plain(old @text), plain_form.plain(text))

  spec was = self
  @text = proof_only(text.bytes)
  (first, last) = bounds.around(@own, start, old_end, min_section_size)
  (before, after) = bounds.around(@spelled, @spelled[first], @spelled[last], hyphens.reach)
  proof spelled_are_in_order(was, was.text)
  unaffected = @own.size - after
  end = @own[last] + new_end - old_end
  (own, spelled) = divide(text, @own[first], end, @spelled[first])
  spec (added_own, added_spelled) = (own, spelled)
  bounds.replace_sections(edit @own, first, last, own)
  bounds.replace_sections(edit @spelled, first, last, spelled)
  proof sections_follow(self, was, text, first, last, added_own, added_spelled)

  (remade, plain) = @plain_form_of(text, before, @own.size - unaffected)
  revision = Revision { start: @plain[before], end: @plain[after], text: remade }
  spec added_plain = plain
  bounds.replace_sections(edit @plain, before, after, plain)
  proof plain_follows(
    self, was, text, first, last, before, after, added_spelled, added_plain, revision,
  )
  revision
}

// Cuts from..to into even sections, and returns their bounds in the text and in the respelled text.
fn divide(text: Str, from: Int, to: Int, spelled_from: Int) -> (List<Int>, List<Int>) {
  proved require is_range(text, from, to)
  claim are_bounds_of(result.0, result.1, text, from, to, spelled_from - spelled_place(text, from))

  var own: List<Int> = [from], spelled: List<Int> = [spelled_from], at = from, section = ""
  while at < to {
    invariant at <= to
      and are_bounds_of(own, spelled, text, from, at, spelled_from - spelled_place(text, from))

    piece = text[at..to].first_bytes((to - at) / (to - at).ceil_div(max_section_size))
    section.clear()
    spelling.add_respelled(edit section, piece)
    proof spelling.respells_part(text, at, at + piece.size)
    at += piece.size
    own.push(at)
    spelled.push(spelled[spelled.size - 1] + section.size)
  }

  (own, spelled)
}

// Returns what the sections first..last give to the plain form, and their bounds in it.
fn SourceMap.plain_form_of(self, text: Str, first: Int, last: Int) -> (Text, List<Int>) {
  spec whole = respelled(text)

  proved require @has_sections(text) and 0 <= first <= last < @own.size and first < @plain.size
  claim result.0.bytes == kept(whole, @spelled[first], @spelled[last])
  claim result.1.size == last - first + 1 and every number, bound in result.1 {
    bound == @plain[first] + kept(whole, @spelled[first], @spelled[first + number]).size
  }

  proof spelled_are_in_order(self, text)
  stretch = @stretch_around(text, first, last)
  var remade = "", plain: List<Int> = [@plain[first]]
  remade.reserve(@spelled[last] - @spelled[first])
  for section in first..last {
    (from, to) = (@spelled[section] - stretch.start, @spelled[section + 1] - stretch.start)
    proof hyphens.keeps_alike(whole, stretch.text, stretch.start, from, to)
    proof hyphens.keeps_in_turn(whole, @spelled[first], @spelled[section], @spelled[section + 1])
    hyphens.add_kept(edit remade, stretch.text, from, to)
    plain.push(@plain[first] + remade.size)
  }

  (remade, plain)
}

// Respells the sections first..last, with enough on each side to judge their hyphens.
fn SourceMap.stretch_around(self, text: Str, first: Int, last: Int) -> Stretch {
  proved require @has_sections(text) and 0 <= first <= last < @own.size
  claim hyphens.has_context(
    respelled(text),
    result.text,
    result.start,
    @spelled[first] - result.start,
    @spelled[last] - result.start,
  )

  proof spelled_are_in_order(self, text)
  (before, after) = bounds.around(@spelled, @spelled[first], @spelled[last], hyphens.reach)
  var spelled = ""
  spelled.reserve(@spelled[after] - @spelled[before])
  for section in before..after {
    invariant spelled.bytes == respelled(text)[@spelled[before]..@spelled[section]]

    // There can be any number of sections with nothing but accents and invisible characters.
    if @spelled[section] == @spelled[section + 1] { continue }
    proof spelling.respells_part(text, @own[section], @own[section + 1])
    spelling.add_respelled(edit spelled, text[@own[section]..@own[section + 1]])
  }

  Stretch { text: spelled, start: @spelled[before] }
}

// Where a boundary between characters is in the text, and how much of the plain form is before it.
type Place { own: Int, plain: Int }

// Each boundary in a part of the text, in order.
pub type Trace { places: List<Place>, pub readonly text: ProofOnly<List<u8>> }
  claim are_places_of(@places, @text)

pub spec fn Trace.start(self) -> Int { @places[0].own }

pub spec fn Trace.end(self) -> Int { @places[@places.size - 1].own }

// `own` runs from the first character of the text that gave something to a span of its plain form
// through the last.
pub spec fn is_source(own: Span, span: Span, text: [u8]) -> Bool {
  is_range(text, own.start, own.end) and every at in 0..text.size + 1 {
    if text.is_boundary(at) {
      (at <= own.start) == (plain_place(text, at) <= span.start)
        and (at >= own.end) == (plain_place(text, at) >= span.end)
    }
  }
}

// Returns the characters that gave a span of the plain form. An empty span is taken to be just
// before the character that gave its next byte.
pub fn SourceMap.source_of(self, text: Str, span: Span) -> Span {
  proved require @is_of(text)
  claim if 0 <= span.start < span.end <= plain_form.plain(text).size {
    is_source(result, span, text)
  }

  proof spelling.respells_ends(text)
  (first, last) = bounds.around(@plain, span.start, max(span.end, span.start + 1), 0)
  @trace_sections(text, first, last).source_of(span)
}

// Traces the bytes start..end of the text, and the rest of their sections.
pub fn SourceMap.trace(self, text: Str, start: Int, end: Int) -> Trace {
  proved require @is_of(text) and is_range(text, start, end)
  claim result.text == text.bytes and result.start() <= start and end <= result.end()

  (first, last) = bounds.around(@own, start, end, 0)
  @trace_sections(text, first, last)
}

fn SourceMap.trace_sections(self, text: Str, first: Int, last: Int) -> Trace {
  proved require @is_of(text) and 0 <= first <= last < @own.size
  claim result.text == text.bytes and result.start() == @own[first] and result.end() == @own[last]

  stretch = @stretch_around(text, first, last)
  (from, to) = (@spelled[first] - stretch.start, @spelled[last] - stretch.start)
  sizes = hyphens.kept_sizes(stretch.text, from, to)
  prove every offset, size in sizes {
    @plain[first] + size == kept(respelled(text), 0, @spelled[first] + offset).size
  } by {
    hyphens.keeps_alike(respelled(text), stretch.text, stretch.start, from, from + offset)
    hyphens.keeps_in_turn(respelled(text), 0, @spelled[first], @spelled[first] + offset)
  }

  var places = List<Place>(), own = @own[first], spelled = 0
  places.reserve(@own[last] - own + 1)
  places.push(Place { own, plain: @plain[first] })
  for character in text[@own[first]..@own[last]].chars {
    invariant @own[first] <= own <= @own[last] and _rest.bytes == text.bytes[own..@own[last]]
    invariant @spelled[first] + spelled == spelled_place(text, own)
    invariant are_places_of(places, text)
      and places[0].own == @own[first]
      and places[places.size - 1].own == own

    proof folding.decodes(text, own)
    prove Int(character) == utf8_point(text, own)
    proof spelling.respells_part(text, own, own + utf8_width(text[own]))
    own += character.utf8_size()
    spelled += spelling.size_of(character)
    places.push(Place { own, plain: @plain[first] + sizes[spelled] })
  }

  Trace { places, text: proof_only(text.bytes) }
}

// Converts a boundary in the text to the same one in the plain form.
pub fn Trace.to_plain(self, at: Int) -> Int {
  proved require @text.is_boundary(at) and @start() <= at
  claim result == plain_place(@text, at)

  @places[@places.partition_point(place => place.own < at)].plain
}

// Does what `SourceMap.source_of` does, for a span that the traced part gave.
pub fn Trace.source_of(self, span: Span) -> Span {
  spec is_given =
    plain_place(@text, @start()) <= span.start < span.end <= plain_place(@text, @end())

  claim if is_given { is_source(result, span, @text) }

  first = @places.partition_point(place => place.plain <= span.start) - 1
  last = first + @places[first..].partition_point(place => place.plain < span.end)
  proof if is_given {
    crosses(@places, @text, first, span.start)
    crosses(@places, @text, last - 1, span.end - 1)
  }

  Span { start: @places[first].own, end: @places[last].own }
}
