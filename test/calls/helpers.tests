// What the tests of the public calls share.
import windowfind { Finder, Hit, Snippet }

// A test that calls this runs once with each kind.
pub fn either_finder() -> Finder { Finder.new(is_forgiving: each(false, true)) }

// Opens each title and body, in order.
pub fn finder_of(windows: [(Str, Str)], is_forgiving: Bool = false) -> Finder {
  var finder = Finder.new(is_forgiving: is_forgiving)
  for (title, body) in windows { _ = finder.open(title, body) }
  finder
}

pub fn only_hit(finder: Finder, typed: Str) -> Hit {
  [hit] = finder.search(typed) else panic("just one window has every word")
  hit
}

// The highlights, as bytes of the whole title or body.
pub fn ranges(snippet: Snippet) -> List<(Int, Int)> {
  snippet.highlights.map(span => (snippet.start + span.start, snippet.start + span.end))
}
