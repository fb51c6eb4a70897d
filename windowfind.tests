fn Finder.found(self, typed: Str) -> List<WindowId> { @search(typed).map(hit => hit.window) }

test "a window needs every word, in any order, in its title or body" {
  var finder = Finder.new()
  notes = finder.open("Field notes", "A grey heron stood in the weir.")
  mail = finder.open("Inbox", "The heron photos are attached.")
  expect finder.found("heron") == [notes, mail]
  expect finder.found("weir hero") == [notes]
  expect finder.found("inbox heron") == [mail]
  expect finder.found("weir photos") == []
  expect finder.found(each("", " \n")) == [notes, mail]
}

test "words of under three characters count" {
  var finder = Finder.new()
  tiny = finder.open("", "pH")
  paper = finder.open("R", "soil ph in 日本")
  expect finder.found("ph") == [tiny, paper]
  expect finder.found(each("r", "本", "日本", "soil ph")) == [paper]
  expect finder.found(each("z", "soil z")) == []
}

test "having a word's fragments isn't having the word" {
  var finder = Finder.new()
  _ = finder.open("hero", "n iron")
  expect finder.index.candidates(["heron"]) == [0]
  expect finder.found("heron") == []
}

test "case is ignored in any alphabet, and accents aren't" {
  var finder = Finder.new()
  window = finder.open("CAFÉ", "ΛΌΓΟΣ at 50 k\u{2126}")
  expect finder.found(each("café", "λόγος", "kω")) == [window]
  expect finder.found("cafe") == []
}

test "a new window inherits nothing from the one whose bit it reuses" {
  var finder = Finder.new()
  closed = finder.open("Diary", "secret plans")
  finder.close(closed)
  expect finder.found(each("", "secret")) == []

  opened = finder.open("Inbox", "plans")
  expect opened.slot == closed.slot
  expect finder.index.candidates([each("diary", "secret")]) == []
  expect not finder.is_open(closed)
  expect finder.close(closed) fails NotOpen {}
  expect finder.found("plans") == [opened]
}

test "there can be more windows than a mask has bits" {
  var finder = Finder.new(), windows = List<WindowId>()
  for number in 0..130 { windows.push(finder.open("", "page <{number}>")) }
  expect finder.found("page") == windows and finder.found("p") == windows
  for number, window in windows { expect finder.found("<{number}>") == [window] }
}
