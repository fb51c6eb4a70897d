fn Finder.found(self, typed: Str) -> List<WindowId> { @search(typed).map(hit => hit.window) }

test "a window needs every word, in any order, in its title or body" {
  var finder = Finder.new()
  notes = finder.open("Field notes", "A grey heron stood in the weir.")
  mail = finder.open("Inbox", "The heron photos are attached.")
  expect finder.found("heron") == [notes, mail]
  expect finder.found("weir hero") == [notes]
  expect finder.found("inbox heron") == [mail]
  expect finder.found("weir photos") == []
  expect finder.found(each("", " \n")) == [notes, mail]
}

test "words of under three characters count" {
  var finder = Finder.new()
  tiny = finder.open("", "pH")
  paper = finder.open("R", "soil ph in 日本")
  expect finder.found("ph") == [tiny, paper]
  expect finder.found(each("r", "本", "日本", "soil ph")) == [paper]
  expect finder.found(each("z", "soil z")) == []
}

test "having a word's fragments isn't having the word" {
  var finder = Finder.new()
  _ = finder.open("hero", "n iron")
  expect finder.index.candidates(["heron"]) == [0]
  expect finder.found("heron") == []
}

test "case is ignored in any alphabet, and accents aren't" {
  var finder = Finder.new()
  window = finder.open("CAFÉ", "ΛΌΓΟΣ at 50 k\u{2126}")
  expect finder.found(each("café", "λόγος", "kω")) == [window]
  expect finder.found("cafe") == []
}

test "a new window inherits nothing from the one whose bit it reuses" {
  var finder = Finder.new()
  closed = finder.open("Diary", "secret plans")
  finder.close(closed)
  expect finder.found(each("", "secret")) == []

  opened = finder.open("Inbox", "plans")
  expect opened.slot == closed.slot
  expect finder.index.candidates([each("diary", "secret")]) == []
  expect not finder.is_open(closed)
  expect finder.close(closed) fails NotOpen {}
  expect finder.set_title(closed, "Diary") fails NotOpen {}
  expect finder.set_body(closed, "secret") fails NotOpen {}
  expect finder.edit_body(closed, 0, 1, "") fails NotOpen {}
  expect finder.title(closed) is none and finder.body(closed) is none
  expect finder.found("plans") == [opened]
}

test "windows that come, go and come back take only as many slots as are open at once" {
  var finder = Finder.new(is_forgiving: each(false, true))
  var thesis = finder.open("Thesis", "draft")
  for round in 0..100 {
    finder.close(thesis)
    terminal = finder.open("Terminal", "make")
    thesis = finder.reopen(thesis, "Thesis", "draft {round}")
    expect finder.found("") == [thesis, terminal]
    finder.close(terminal)
  }

  expect finder.windows.size == 2
}

test "there can be more windows than a mask has bits" {
  var finder = Finder.new(), windows = List<WindowId>()
  for number in 0..130 { windows.push(finder.open("", "page <{number}>")) }
  expect finder.found("page") == windows and finder.found("p") == windows
  for number, window in windows { expect finder.found("<{number}>") == [window] }
}

test "a slot past the 64th is edited, closed and reused without disturbing the others" {
  var finder = Finder.new(), windows = List<WindowId>()
  for _ in 0..130 { windows.push(finder.open("Page", "grey heron")) }
  slot = each(63, 64, 65, 127, 128, 129)
  chosen = windows.remove(slot)
  finder.edit_body(chosen, 5, 10, "otter")
  finder.set_title(chosen, "Diary")
  expect finder.found("otter diary") == [chosen] and finder.found("heron") == windows

  finder.set_body(chosen, "a body that is all new")
  expect finder.found("all new") == [chosen] and finder.found("grey") == windows

  finder.close(chosen)
  opened = finder.open("Inbox", "kingfisher")
  expect opened.slot == slot and not finder.is_open(chosen)
  expect finder.index.candidates(["diary"]) == [] and finder.index.candidates(["body"]) == []
  expect finder.found("kingfisher") == [opened] and finder.found("page heron") == windows
  expect finder.found("") == windows + [opened]
}

test "an edit makes and breaks words across its edges" {
  var finder = Finder.new()
  window = finder.open("", "grey her on")
  finder.edit_body(window, 8, 9, "")
  expect finder.found("heron") == [window]
  finder.edit_body(window, 2, 2, "É")
  expect finder.found("grey") == [] and finder.found("gréey") == [window]
  expect finder.body(window) == "grÉey heron"
}

test "a word that leaves the title is still found in the body" {
  var finder = Finder.new()
  window = finder.open("heron", "heron")
  finder.set_title(window, "otter")
  expect finder.found("heron otter") == [window]
  finder.set_body(window, "")
  expect finder.index.candidates(["heron"]) == []
}

test "a bad range is refused, and changes nothing" {
  var finder = Finder.new()
  window = finder.open("", "café")
  before = finder
  (start, end) = each((-1, 0), (2, 1), (0, 6), (4, 5), (0, 4), (Int.min_value(), Int.max_value()))
  expect finder.edit_body(window, start, end, "x") fails BadRange { body_size: 5, .. }
  expect finder.body(window) == "café" and finder.index == before.index
}

// Emptying the body would panic on a count that was too low, and leave one that was too high.
test "every edit of a small text keeps the counts exact" {
  text = "aAaa\u{212a}é🦉a"
  boundaries = List.filled_by(text.size + 1, at => at).filter(at => text.is_boundary(at))
  replacement = each("", "a", "Ⱥ", "aaak")
  var empty = Finder.new()
  _ = empty.open("", "")
  for first, start in boundaries {
    for end in boundaries[first..] {
      var finder = Finder.new()
      window = finder.open("", text)
      finder.edit_body(window, start, end, replacement)
      finder.set_body(window, "")
      expect finder.index == empty.index
    }
  }
}

test "windows go by title matches, closeness, the query in the title and the order of opening" {
  var finder = Finder.new()
  scattered = finder.open("", "grey {"reeds ".repeat(20)} heron")
  nearby = finder.open("", "The heron is grey.")
  phrase = finder.open("", "A grey heron.")
  later_phrase = finder.open("", "grey heron ".repeat(20))
  half_title = finder.open("Heron", "grey")
  half_title_phrase = finder.open("Grey", "grey heron")
  title = finder.open("Heron, grey", "")
  title_phrase = finder.open("Grey heron", "")
  expect finder.found("grey heron")
    == [title_phrase, title, half_title_phrase, phrase, later_phrase, nearby, half_title, scattered]
}

test "the excerpt shows the phrase, or else the most telling word, or else the start" {
  gap = "-".repeat(80)
  var finder = Finder.new()
  _ = finder.open("Riverbank", "The riverbank {gap} an otter {gap} in the weir")
  (typed, title, excerpt) = each(
    ("the weir", "Riverbank", "…{gap[..36]} in [the] [weir]"),
    ("weir otter", "Riverbank", "…{gap[..36]} an [otter] {gap[..39]}…"),
    ("riverbank otter", "[Riverbank]", "…{gap[..36]} an [otter] {gap[..39]}…"),
  )

  expect finder.search(typed).map(hit => hit.title.marked()) == [title]
  expect finder.search(typed).map(hit => hit.excerpt.marked()) == [excerpt]
  expect finder.search("").map(hit => hit.excerpt.marked()) == ["The riverbank {gap[..26]}…"]
}

test "a space beside a long run of text doesn't leave the excerpt bare" {
  water = "水".repeat(20)
  (body, typed, excerpt) = each(
    ("\n{water}", "notes", "{"水".repeat(13)}…"),
    ("{"\n".repeat(50)}Chapter one", "notes", "…Chapter one"),
    ("{water} pH {water}", "ph", "…{"水".repeat(13)} [pH] {"水".repeat(13)}…"),
  )

  var finder = Finder.new()
  _ = finder.open("Notes", body)
  expect finder.search(typed).map(hit => hit.excerpt.marked()) == [excerpt]
}
