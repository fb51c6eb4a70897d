// What a forgiving finder finds, how it orders that and what it shows.
import sim
import windowfind { BadRange, Finder, Hit, NotOpen, Snippet }

fn finder_of(windows: [(Str, Str)], is_forgiving: Bool = true) -> Finder {
  var finder = Finder.new(is_forgiving: is_forgiving)
  for (title, body) in windows { _ = finder.open(title, body) }
  finder
}

fn Finder.only_hit(self, typed: Str) -> Hit {
  [hit] = @search(typed) else panic("one window has every word")
  hit
}

// The highlights, as bytes of the whole title or body.
fn ranges(snippet: Snippet) -> List<(Int, Int)> {
  snippet.highlights.map(span => (snippet.start + span.start, snippet.start + span.end))
}

test "ligatures are found by their letters, and highlighted whole" {
  body = "A signi\u{fb01}cant e\u{fb00}ect"
  finder = finder_of([("", body)])
  hit = finder.only_hit("significant effect")
  expect not hit.is_exact and hit.closeness == :phrase
  expect hit.excerpt.marked() == "A [signiﬁcant] [eﬀect]"
  expect finder.only_hit("signif").excerpt.marked() == "A [signiﬁ]cant eﬀect"

  ordinary = finder_of([("", body)], is_forgiving: false)
  expect ordinary.search(each("significant effect", "signif")) == []
}

test "accents, curly quotes and special letters are found by what a keyboard has" {
  finder = finder_of([("Gödel’s Straße", "İstanbul, Łódź, Søren, CO₂")])
  in_title = finder.only_hit("godel's strasse")
  expect not in_title.is_exact and in_title.closeness == :phrase and in_title.title_words == 2
  expect ranges(in_title.title) == [(0, 10), (11, 18)]

  in_body = finder.only_hit("istanbul lodz soren co2")
  expect not in_body.is_exact and in_body.closeness == :nearby
  expect in_body.excerpt.marked() == "[İstanbul], [Łódź], [Søren], [CO₂]"
}

test "a highlight takes in the accent after it" {
  (typed, is_exact) = each(("caf\u{e9}", false), ("cafe", true))
  hit = finder_of([("", "cafe\u{301} noir")]).only_hit(typed)
  expect hit.is_exact == is_exact and ranges(hit.excerpt) == [(0, 6)]
}

test "a word is found across a hyphen and its line break" {
  finder = finder_of([("", "A hypo-\r\n  thesis on Navier\u{2013}Stokes")])
  joined = finder.only_hit("hypothesis on")
  expect not joined.is_exact and joined.closeness == :phrase
  expect ranges(joined.excerpt) == [(2, 17), (18, 20)]

  dashed = finder.only_hit("navier-stokes")
  expect not dashed.is_exact and ranges(dashed.excerpt) == [(21, 36)]

  halves = finder.only_hit("hypo- thesis")
  expect halves.is_exact and halves.closeness == :nearby
  expect ranges(halves.excerpt) == [(2, 6), (11, 17)]
}

fn is_joined_by(gap: Str) -> Bool {
  body = "hypo{gap}thesis"
  finder_of([("", body)]).search("hypothesis").size == 1
}

test "only a lone hyphen joins a word, with a line break of up to 60 bytes" {
  expect is_joined_by("\u{ad}") and is_joined_by("\u{ad}\n") and is_joined_by("-\n{" ".repeat(59)}")
  expect not is_joined_by("-\n{" ".repeat(60)}")
  expect not is_joined_by("- ") and not is_joined_by("--\n")
}

test "windows go by title match and closeness before exactness" {
  finder =
    finder_of([("A", "my resume"), ("B", "résumé, my"), ("C", "my résumé"), ("My Resume", "")])
  hits = finder.search("my résumé")
  expect hits.map(hit => hit.title.text) == ["My Resume", "C", "A", "B"]
  expect hits.map(hit => hit.is_exact) == [false, true, false, true]
  expect hits.map(hit => hit.closeness) == [:phrase, :phrase, :phrase, :nearby]
}

test "windows go by exactness before the characters in their titles" {
  finder = finder_of([("A", "my resume"), ("Resume", "my resume"), ("C", "my résumé")])
  expect finder.search("my résumé").map(hit => hit.title.text) == ["C", "Resume", "A"]
}

test "a typed hyphen counts only if it's doubled, or towards exactness" {
  finder = finder_of([("A", "force"), ("B", "--force")])
  expect finder.only_hit("--force").title.text == "B"
  expect finder.search("-force").map(hit => (hit.excerpt.marked(), hit.is_exact))
    == [("--[force]", true), ("[force]", false)]

  all = finder.search("-")
  expect all.map(hit => (hit.title.marked(), hit.excerpt.marked(), hit.is_exact))
    == [("B", "--force", true), ("A", "force", false)]
  expect all.all(hit => hit.closeness == :scattered)
}

test "an edit makes and breaks a hyphenated word in a long body" {
  dots = ".".repeat(100_000)
  var finder = Finder.new(is_forgiving: true)
  window = finder.open("", "{dots}hypo\nthesis{dots}")
  expect finder.search("hypothesis") == []
  finder.edit_body(window, 100_004, 100_004, "-")
  expect ranges(finder.only_hit("hypothesis").excerpt) == [(100_000, 100_012)]
  finder.edit_body(window, 100_005, 100_006, " ")
  expect finder.search("hypothesis") == []
  expect finder.body(window) == "{dots}hypo- thesis{dots}"
}

test "words with the same plain form count once" {
  hit = finder_of([("Résumé", "")]).only_hit("resume résumé")
  expect hit.title_words == 1 and not hit.is_exact
}

test "a body with no match shows the start of its plain form" {
  (body, shown) = each(
    ("-", "-"),
    ("{"\u{feff}-\n".repeat(10)}{" ".repeat(70)}One", "…One"),
    ("{"\u{345}".repeat(30)}", "{"\u{345}".repeat(20)}…"),
  )
  expect finder_of([("Notes", body)]).only_hit("notes").excerpt.marked() == shown
}

test "a range is judged by the window's own text" {
  var finder = Finder.new(is_forgiving: true)
  window = finder.open("Gödel", "café")
  (start, end) = each((-1, 0), (2, 1), (0, 6), (4, 5), (0, 4), (Int.min_value(), Int.max_value()))
  expect finder.edit_body(window, start, end, "x") fails BadRange { body_size: 5, .. }
  expect finder.title(window) == "Gödel" and finder.body(window) == "café"
}

test "a new window inherits neither matches nor exactness from a closed one" {
  var finder = Finder.new(is_forgiving: true)
  closed = finder.open("Résumé", "secret résumé")
  finder.close(closed)
  expect finder.search("") == []

  _ = finder.open("", "resume")
  expect finder.search("secret") == [] and not finder.only_hit("résumé").is_exact
  expect finder.title(closed) is none and finder.body(closed) is none
  expect finder.close(closed) fails NotOpen {}
  expect finder.set_title(closed, "Diary") fails NotOpen {}
  expect finder.set_body(closed, "secret") fails NotOpen {}
  expect finder.edit_body(closed, 0, 1, "") fails NotOpen {}
}

// Making the plain form again would ask for more than the body's size. Decomposing just the
// ligatures near the cursor takes about 12 KB, however long the body is.
test "a key in a long body asks for little memory, whatever is around it" {
  run = each("ﬁne-\nly ", " ", "-", "-\n", "\u{301}")
  var finder = Finder.new(is_forgiving: true)
  window = finder.open("", "-{run.repeat(100_000 / run.size)}")
  cursor = (finder.body(window) else panic("it's open")).first_bytes(70_000).size
  finder.edit_body(window, cursor, cursor, run.repeat(300))  // The map doubles its room here.
  expect sim.bytes_allocated(() => finder.edit_body(window, cursor, cursor, "-")) < 20_000
}

test "the README's example is marked as it says" {
  finder = finder_of([("Gödel’s proof", "A signiﬁcant hypo-\nthesis")])
  hit = finder.only_hit("godel's significant hypothesis")
  expect "{hit.title.marked()}: {hit.excerpt.marked()} (exact: {hit.is_exact})"
    == "[Gödel’s] proof: A [signiﬁcant] [hypo- thesis] (exact: false)"
}

test "numbers are joined and a stroke is dropped, but an accent that stands alone isn't" {
  (body, typed) = each(("1–5", "15"), ("10²", "102"), ("≠", "="))
  expect not finder_of([("W", body)]).only_hit(typed).is_exact
  expect finder_of([("W", "G¨odel")]).search("godel") == []
}
