// What a forgiving finder finds, how it orders that and what it shows.
import sim
import windowfind { BadRange, Finder, NotOpen }
import ./helpers { finder_of, only_hit, ranges }

fn forgiving(windows: [(Str, Str)]) -> Finder { finder_of(windows, is_forgiving: true) }

test "ligatures are found by their letters, and highlighted whole" {
  body = "A signi\u{fb01}cant e\u{fb00}ect"
  finder = forgiving([("", body)])
  hit = only_hit(finder, "significant effect")
  expect not hit.is_exact and hit.closeness == :phrase
  expect hit.excerpt.marked() == "A [signiﬁcant] [eﬀect]"
  expect only_hit(finder, "signif").excerpt.marked() == "A [signiﬁ]cant eﬀect"

  ordinary = finder_of([("", body)])
  expect ordinary.search(each("significant effect", "signif")) == []
}

test "accents, curly quotes and special letters are found by what a keyboard has" {
  finder = forgiving([("Gödel’s Straße", "İstanbul, Łódź, Søren, CO₂")])
  in_title = only_hit(finder, "godel's strasse")
  expect not in_title.is_exact and in_title.closeness == :phrase and in_title.title_words == 2
  expect ranges(in_title.title) == [(0, 10), (11, 18)]

  in_body = only_hit(finder, "istanbul lodz soren co2")
  expect not in_body.is_exact and in_body.closeness == :nearby
  expect in_body.excerpt.marked() == "[İstanbul], [Łódź], [Søren], [CO₂]"
}

test "a highlight takes in the accent after it" {
  (typed, is_exact) = each(("caf\u{e9}", false), ("cafe", true))
  hit = only_hit(forgiving([("", "cafe\u{301} noir")]), typed)
  expect hit.is_exact == is_exact and ranges(hit.excerpt) == [(0, 6)]
}

test "a word is found across a hyphen and its line break" {
  finder = forgiving([("", "A hypo-\r\n  thesis on Navier\u{2013}Stokes")])
  joined = only_hit(finder, "hypothesis on")
  expect not joined.is_exact and joined.closeness == :phrase
  expect ranges(joined.excerpt) == [(2, 17), (18, 20)]

  dashed = only_hit(finder, "navier-stokes")
  expect not dashed.is_exact and ranges(dashed.excerpt) == [(21, 36)]

  halves = only_hit(finder, "hypo- thesis")
  expect halves.is_exact and halves.closeness == :nearby
  expect ranges(halves.excerpt) == [(2, 6), (11, 17)]
}

fn is_joined_by(gap: Str) -> Bool {
  body = "hypo{gap}thesis"
  forgiving([("", body)]).search("hypothesis").size == 1
}

test "only a lone hyphen joins a word, with a line break of up to 60 bytes" {
  expect is_joined_by("\u{ad}") and is_joined_by("\u{ad}\n") and is_joined_by("-\n{" ".repeat(59)}")
  expect not is_joined_by("-\n{" ".repeat(60)}")
  expect not is_joined_by("- ") and not is_joined_by("--\n")
}

test "windows go by title match and closeness before exactness" {
  finder =
    forgiving([("A", "my resume"), ("B", "résumé, my"), ("C", "my résumé"), ("My Resume", "")])
  hits = finder.search("my résumé")
  expect hits.map(hit => hit.title.text) == ["My Resume", "C", "A", "B"]
  expect hits.map(hit => hit.is_exact) == [false, true, false, true]
  expect hits.map(hit => hit.closeness) == [:phrase, :phrase, :phrase, :nearby]
}

test "windows go by exactness before the characters in their titles" {
  finder = forgiving([("A", "my resume"), ("Resume", "my resume"), ("C", "my résumé")])
  expect finder.search("my résumé").map(hit => hit.title.text) == ["C", "Resume", "A"]
}

test "a typed hyphen counts only if it's doubled, or towards exactness" {
  finder = forgiving([("A", "force"), ("B", "--force")])
  expect only_hit(finder, "--force").title.text == "B"
  expect finder.search("-force").map(hit => (hit.excerpt.marked(), hit.is_exact))
    == [("--[force]", true), ("[force]", false)]

  all = finder.search("-")
  expect all.map(hit => (hit.title.marked(), hit.excerpt.marked(), hit.is_exact))
    == [("B", "--force", true), ("A", "force", false)]
  expect all.all(hit => hit.closeness == :scattered)
}

test "an edit makes and breaks a hyphenated word in a long body" {
  dots = ".".repeat(100_000)
  var finder = Finder.new(is_forgiving: true)
  window = finder.open("", "{dots}hypo\nthesis{dots}")
  expect finder.search("hypothesis") == []
  finder.edit_body(window, 100_004, 100_004, "-")
  expect ranges(only_hit(finder, "hypothesis").excerpt) == [(100_000, 100_012)]
  finder.edit_body(window, 100_005, 100_006, " ")
  expect finder.search("hypothesis") == []
  expect finder.body(window) == "{dots}hypo- thesis{dots}"
}

test "words with the same plain form count once" {
  hit = only_hit(forgiving([("Résumé", "")]), "resume résumé")
  expect hit.title_words == 1 and not hit.is_exact
}

test "a body with no match shows the start of its plain form" {
  (body, shown) = each(
    ("-", "-"),
    ("{"\u{feff}-\n".repeat(10)}{" ".repeat(70)}One", "…One"),
    ("{"\u{345}".repeat(30)}", "{"\u{345}".repeat(20)}…"),
  )
  expect only_hit(forgiving([("Notes", body)]), "notes").excerpt.marked() == shown
}

test "a range is judged by the window's own text" {
  var finder = Finder.new(is_forgiving: true)
  window = finder.open("Gödel", "café")
  (start, end) = each((-1, 0), (2, 1), (0, 6), (4, 5), (0, 4), (Int.min_value(), Int.max_value()))
  expect finder.edit_body(window, start, end, "x") fails BadRange { body_size: 5, .. }
  expect finder.title(window) == "Gödel" and finder.body(window) == "café"
}

test "a new window inherits neither matches nor exactness from a closed one" {
  var finder = Finder.new(is_forgiving: true)
  closed = finder.open("Résumé", "secret résumé")
  finder.close(closed)
  expect finder.search("") == []

  _ = finder.open("", "resume")
  expect finder.search("secret") == [] and not only_hit(finder, "résumé").is_exact
  expect finder.title(closed) is none and finder.body(closed) is none
  expect finder.close(closed) fails NotOpen {}
  expect finder.set_title(closed, "Diary") fails NotOpen {}
  expect finder.set_body(closed, "secret") fails NotOpen {}
  expect finder.edit_body(closed, 0, 1, "") fails NotOpen {}
}

// Making the plain form again would ask for more than the body's size. Decomposing just the
// ligatures near the cursor takes about 12 KB, however long the body is.
test "a key in a long body asks for little memory, whatever is around it" {
  run = each("ﬁne-\nly ", " ", "-", "-\n", "\u{301}")
  var finder = Finder.new(is_forgiving: true)
  window = finder.open("", "-{run.repeat(100_000 / run.size)}")
  cursor = (finder.body(window) else panic("it's open")).first_bytes(70_000).size
  finder.edit_body(window, cursor, cursor, run.repeat(300))  // The map doubles its room here.
  expect sim.bytes_allocated(() => finder.edit_body(window, cursor, cursor, "-")) < 20_000
}

test "the README's example is marked as it says" {
  finder = forgiving([("Gödel’s proof", "A signiﬁcant hypo-\nthesis")])
  hit = only_hit(finder, "godel's significant hypothesis")
  expect "{hit.title.marked()}: {hit.excerpt.marked()} (exact: {hit.is_exact})"
    == "[Gödel’s] proof: A [signiﬁcant] [hypo- thesis] (exact: false)"
}

test "numbers are joined and a stroke is dropped, but an accent that stands alone isn't" {
  (body, typed) = each(("1–5", "15"), ("10²", "102"), ("≠", "="))
  expect not only_hit(forgiving([("W", body)]), typed).is_exact
  expect forgiving([("W", "G¨odel")]).search("godel") == []
}
