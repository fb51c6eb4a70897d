import random
import ./buffer { Head }
import ./changes { Change }
import ./plain_form
import ./samples { awkward_text, body_key }
import ./source { Source }

// A body with a map, and the plain form that the map's revisions have made.
type Mapped { source: Source, head: Head, plain: Text }

fn mapped_of(text: Str) -> Mapped {
  (source, plain) = Source.new(text, body_key(0))
  Mapped { source, head: Head.new(), plain }
}

fn Mapped.text(self) -> Str { @source.text() }

fn Mapped.replace_range(edit self, start: Int, end: Int, added: Str) -> ignorable Revision {
  revision = @source.revise(Change { start, removed: end - start, added }, edit @head)
  @plain.replace_range(revision.start, revision.end, revision.text)
  revision
}

test "after any edits, the revisions have made the plain form of the present text" (seed: u64) {
  var rng = random.new(seed), mapped = mapped_of(awkward_text(edit rng, rng.below(60)))
  for _ in 0..20 {
    start = mapped.text().first_bytes(rng.between(0, mapped.text().size)).size
    end = start + mapped.text()[start..].first_bytes(rng.below(1 << rng.below(10))).size
    mapped.replace_range(start, end, awkward_text(edit rng, rng.below(3)))
    expect mapped.plain == plain_form.of(mapped.text())
  }
}

test "a hyphen reaches across any number of invisible characters" {
  var mapped = mapped_of("a{"\u{200b}".repeat(2000)}-{"\u{301}".repeat(2000)}\nb")
  expect mapped.plain == "ab"
  mapped.replace_range(1, 1, "-")
  expect mapped.plain == "a--\nb"
  mapped.replace_range(1, 2, "")
  expect mapped.plain == "ab"
}

test "a key revises little of the plain form, whatever the text" {
  var mapped = mapped_of(each("word ", " ", "\n", "-", "-\n", " \u{200b}").repeat(10_000))
  revision = mapped.replace_range(4000, 4000, each("x", "-", " "))
  expect revision.text.size <= 4 * max_section_size
}

test "a text that's thinned out keeps a map in proportion to it" {
  var mapped = mapped_of("a".repeat(200 * max_section_size))
  for at in 0..200 { mapped.replace_range(at, at + max_section_size - 1, "") }
  expect mapped.source.map.own.size <= 1 + 200 / min_section_size
}
