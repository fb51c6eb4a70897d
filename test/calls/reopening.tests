// Where a reopened window is listed, and when reopening is refused.
import windowfind { AlreadyOpen, Finder, NotOpen, WindowId }
import ./helpers { either_finder }

fn Finder.titles(self, typed: Str = "") -> List<Text> { @search(typed).map(hit => hit.title.text) }

test "a reopened window keeps its place, where one that's opened goes last" {
  var finder = either_finder()
  a = finder.open("A", "x")
  for title in ["B", "C"] { _ = finder.open(title, "x") }
  finder.close(a)
  var other = copy finder
  _ = finder.reopen(a, "A2", "x")
  expect finder.titles(each("", "x")) == ["A2", "B", "C"]

  _ = other.open("A2", "x")
  expect other.titles() == ["B", "C", "A2"]
}

test "a place is kept whatever is opened or closed in between" {
  var finder = either_finder()
  a = finder.open("A", "x")
  _ = finder.open("B", "x")
  c = finder.open("C", "x")
  finder.close(a)
  finder.close(c)
  _ = finder.open("D", "x")
  _ = finder.reopen(c, "C2", "x")
  _ = finder.reopen(a, "A2", "x")
  expect finder.titles() == ["A2", "B", "C2", "D"]
}

test "a place only breaks the last tie" {
  var finder = either_finder()
  a = finder.open("A", "heron, grey")
  _ = finder.open("B", "grey heron")
  _ = finder.open("Grey heron", "")
  finder.close(a)
  _ = finder.reopen(a, "A", "heron, grey")
  expect finder.titles("grey heron") == ["Grey heron", "B", "A"]
}

test "a place is kept through a second reopening, and through every kind of edit" {
  var finder = either_finder()
  a = finder.open("A", "x")
  _ = finder.open("B", "x")
  finder.close(a)
  a2 = finder.reopen(a, "A2", "x")
  finder.close(a2)
  a3 = finder.reopen(a2, "A3", "x")
  finder.set_body(a3, "a wholly new page")
  expect finder.titles() == ["A3", "B"] and finder.titles("wholly") == ["A3"]

  finder.set_body(a3, "a wholly new pages")
  finder.edit_body(a3, 0, 1, "two")
  finder.set_title(a3, "A4")
  expect finder.titles() == ["A4", "B"] and finder.body(a3) == "two wholly new pages"
}

test "reopening is refused while an open window has the place" {
  var finder = either_finder()
  a = finder.open("A", "x")
  b = finder.open("B", "x")
  expect finder.reopen(b, "B2", "x") fails AlreadyOpen {}
  finder.close(a)
  a2 = finder.reopen(a, "A2", "x")
  expect finder.reopen(each(a2, a), "A3", "x") fails AlreadyOpen {}
  expect finder.titles() == ["A2", "B"]
  expect "{AlreadyOpen {}}" == "the window is already open"
}

test "a forgiving finder searches a reopened window's plain form" {
  var finder = Finder.new(is_forgiving: true)
  thesis = finder.open("Thesis", "draft")
  _ = finder.open("Notes", "a signi\u{fb01}cant gap")
  finder.close(thesis)
  _ = finder.reopen(thesis, "Thesis", "a signi\u{fb01}cant draft")
  expect finder.titles("significant") == ["Thesis", "Notes"]

  hits = finder.search("significant")
  expect hits.all(hit => not hit.is_exact and hit.closeness == :phrase)
  expect hits[0].excerpt.marked() == "a [signi\u{fb01}cant] draft"
}

test "a reopened window has neither the closed one's id nor its matches" {
  var finder = either_finder()
  closed = finder.open("Diary", "secret plans")
  finder.edit_body(closed, 1, 2, "E")
  finder.close(closed)
  reopened = finder.reopen(closed, "Inbox", "public plans")
  expect reopened != closed and not finder.is_open(closed)
  expect finder.title(closed) is none and finder.body(closed) is none
  expect finder.close(closed) fails NotOpen {}
  expect finder.set_title(closed, "Diary") fails NotOpen {}
  expect finder.set_body(closed, "secret") fails NotOpen {}
  expect finder.edit_body(closed, 0, 1, "") fails NotOpen {}
  expect finder.titles(each("diary", "secret")) == []
  expect finder.search("public").map(hit => hit.window) == [reopened]
}

test "any id that a window has had reopens it, with an id that it hasn't had" {
  var finder = either_finder()
  a = finder.open("A", "x")
  _ = finder.open("B", "x")
  finder.close(a)
  a2 = finder.reopen(a, "A2", "x")
  finder.close(a2)
  a3 = finder.reopen(a, "A3", "x")
  expect finder.titles() == ["A3", "B"] and Set.of([a, a2, a3]).size == 3
}

test "an id from another finder can't make two windows share a place" {
  var other = Finder.new(), finder = either_finder()
  for _ in 0..each(1..4) { _ = other.open("", "") }
  stray = other.open("", "")
  _ = finder.open("A", "x")
  b = finder.reopen(stray, "B", "x")
  for title in ["C", "D", "E"] { _ = finder.open(title, "x") }
  finder.close(b)
  _ = finder.reopen(b, "B2", "x")
  expect finder.titles() == ["A", "B2", "C", "D", "E"]
}

test "the README's thesis is still found before the notes" {
  var finder = Finder.new()
  var thesis = finder.open("Thesis", "first draft")
  _ = finder.open("Notes", "on the draft")
  finder.close(thesis)
  thesis = finder.reopen(thesis, "Thesis", "second draft")
  expect finder.titles("draft") == ["Thesis", "Notes"] and finder.body(thesis) == "second draft"
}

// A number picks one of all the ids so far, whether it's open or not.
type Step = open | close(u8) | reopen(u8)

test "windows that tie agree with a simple list of places" (steps: List<Step>) {
  set_time_limit(120s)
  var finder = either_finder(), places = List<WindowId?>(), issued = List<(WindowId, Int)>()
  for step in [Step.open, :open] + steps {
    match step {
      :open => {
        id = finder.open("", "heron")
        issued.push((id, places.size))
        places.push(id)
      }
      :close(number) => {
        (id, place) = issued[number % issued.size]
        if places[place] == id {
          finder.close(id)
          places[place] = none
        } else {
          expect finder.close(id) fails NotOpen {}
        }
      }
      :reopen(number) => {
        (id, place) = issued[number % issued.size]
        if places[place] is none {
          reopened = finder.reopen(id, "", "a heron")
          issued.push((reopened, place))
          places[place] = reopened
        } else {
          expect finder.reopen(id, "", "otter") fails AlreadyOpen {}
        }
      }
    }

    for typed in ["", "heron"] {
      expect finder.search(typed).map(hit => hit.window) == places.filter_map(id => id)
    }
  }
}
