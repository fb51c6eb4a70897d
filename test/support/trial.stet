// Makes the same random calls on a Finder and on the slow search, and compares all that they say.
import random
import windowfind { Finder, WindowId }
import ../models/slow_search

pub data Difference { what: Text }

Difference is Shown {
  fn text(self) -> Text { @what }
}

// Every text is made of passages from `material`, and a body has up to `max_size` bytes.
pub type Trial {
  material: Str,
  max_size: Int,
  is_forgiving: Bool,
  rng: random.Rng,
  finder: Finder,
  idle: List<slow_search.Window> = [],
  windows: List<slow_search.Window> = [],
  places: Map<WindowId, Int> = Map(),  // For every id that one of `windows` has or had.
}

// The first `idle` slots go to short windows that never change.
pub fn run(
  material: Str,
  max_size: Int,
  steps: Int,
  seed: u64,
  idle: Int = 0,
  is_forgiving: Bool = false,
) fails Difference {
  var trial = Trial {
    material,
    max_size,
    is_forgiving,
    rng: random.new(seed),
    finder: Finder.new(seed, is_forgiving),
  }

  for _ in 0..idle {
    (title, body) = (trial.passage(4), trial.passage(12))
    trial.idle.push(slow_search.Window { id: trial.finder.open(title, body), title, body })
  }

  for _ in 0..steps {
    around = trial.change() catch e { fail Difference { what: "a call failed: {e}" } }
    trial.compare_texts()
    for _ in 0..3 { trial.compare_search(trial.query(around)) }
  }
}

// Small sizes are as likely as large ones.
fn Trial.any_size(edit self, limit: Int) -> Int {
  @rng.between(0, limit >> @rng.below(limit.bit_width() + 1))
}

fn Trial.passage(edit self, size: Int) -> Text {
  start = @material.first_bytes(@rng.below(max(@material.size - size, 1))).size
  @material[start..].first_bytes(size)
}

// Edits at and near the two ends take paths of their own.
fn Trial.position(edit self, text: Str) -> Int {
  text.first_bytes(match @rng.below(4) {
    0 => @any_size(text.size)
    1 => text.size - @any_size(text.size)
    else => @rng.between(0, text.size)
  }).size
}

// Makes a change, and returns the text around it, as it was and as it is.
fn Trial.change(edit self) -> Text {
  title = @passage(@any_size(200))
  body = @passage(@rng.between(0, @max_size))
  if @windows.size < 2 or @windows.size < 4 and @rng.chance(0.1) {
    if @rng.chance(0.5) and @reopenable_id() is some(closed) {
      @reopen(closed, title, body)
    } else {
      @open(title, body)
    }

    return title
  }

  chosen = @rng.below(@windows.size)
  id = @windows[chosen].id
  match @rng.below(16) {
    0 => {
      @finder.close(id)
      return @windows.remove(chosen).title
    }
    1 => {
      @finder.set_title(id, title)
      @finder.set_body(id, body)
      return replace(edit @windows[chosen], slow_search.Window { id, title, body }).title + title
    }
    2 => {
      @finder.close(id)
      gone = @windows.remove(chosen)
      @reopen(id, title, body)
      return gone.title + title
    }
    else => @revise(chosen, @rng.chance(0.3))
  }
}

fn Trial.open(edit self, title: Str, body: Str) {
  id = @finder.open(title, body)
  @places[id] = @places.size
  @windows.push(slow_search.Window { id, title, body })
}

fn Trial.reopen(edit self, closed: WindowId, title: Str, body: Str) {
  id = @finder.reopen(closed, title, body)
  @places[id] = @place_of(closed)
  earlier = @windows.count(window => @place_of(window.id) < @place_of(id))
  @windows.insert(earlier, slow_search.Window { id, title, body })
}

fn Trial.reopenable_id(edit self) -> WindowId? {
  taken = @windows.map(window => @place_of(window.id))
  ids = @places.keys().filter(id => not taken.has(@place_of(id)))
  @rng.choice(ids)
}

fn Trial.place_of(self, id: WindowId) -> Int { @places.get(id) else panic("every id is recorded") }

// Makes several edits, and reports each of them or else the whole body.
fn Trial.revise(edit self, chosen: Int, is_reported_whole: Bool) -> Text {
  id = @windows[chosen].id
  var body = @windows[chosen].body, around = "", cursor = @position(body)
  for _ in 0..=@any_size(40) {
    if is_reported_whole or @rng.chance(0.1) { cursor = @position(body) }
    limit = if @rng.chance(0.1) { @max_size / 2 } else { 30 }
    start = if @rng.chance(0.3) { body.first_bytes(max(cursor - 4, 0)).size } else { cursor }
    end = start + body[start..].first_bytes(@any_size(limit)).size
    replacement = @passage(@any_size(limit))
    around.add(text_near(body, start))
    body.replace_range(start, end, replacement)
    if not is_reported_whole { @finder.edit_body(id, start, end, replacement) }
    cursor = start + replacement.size
    around.add(text_near(body, start) + text_near(body, cursor))
  }

  if is_reported_whole { @finder.set_body(id, body) }
  @windows[chosen].body = body
  around
}

fn text_near(text: Str, at: Int) -> Text { text[..at].last_bytes(40) + text[at..].first_bytes(40) }

// Returns part of a text, with its words in order or not, and sometimes with a word from elsewhere.
fn Trial.query(edit self, around: Str) -> Text {
  body = @windows[@rng.below(@windows.size)].body
  text = if @rng.chance(0.6) { around } else { body[..] }
  start = text.first_bytes(@rng.between(0, text.size)).size
  size = if @rng.chance(0.1) { @rng.below(300) } else { @rng.below(30) }
  typed = text[start..].first_bytes(size)
  match @rng.below(4) {
    0 => typed.words().list().reversed().join(" ")
    1 => "{typed} {@passage(@rng.below(8))}"
    else => typed
  }
}

fn Trial.compare_texts(self) fails Difference {
  for window in @idle + @windows {
    if @finder.title(window.id) != window.title or @finder.body(window.id) != window.body {
      fail Difference { what: "the text of the window titled {window.title}" }
    }
  }
}

fn Trial.compare_search(self, typed: Str) fails Difference {
  hits = @finder.search(typed)
  windows = @idle + @windows
  expected = if @is_forgiving {
    slow_search.search_forgivingly(windows, typed)
  } else {
    slow_search.search(windows, typed)
  }

  if hits != expected { fail Difference { what: "the hits for {typed}" } }
  for snippet in hits.flat_map(hit => [hit.title, hit.excerpt]) {
    if snippet.marked(" <", "> ") != slow_search.marked(snippet, " <", "> ") {
      fail Difference { what: "the marking of {snippet.text}" }
    }
  }
}
