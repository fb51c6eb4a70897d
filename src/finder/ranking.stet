// Puts the hits in order.
part of windowfind

// Returns the hits, best first.
inline fn Finder.rank(self, take found: List<Scored>, query: Query) -> List<Hit> {
  proved require have_own_places(found)
  proved require every scored in found { scored.is_fair(query.words.size, query.typed, @kind) }
  claim every hit in result {
    any scored in old found { identical(scored.hit, hit) }
  }

  claim every scored in old found { is_listed(result, scored.hit.window) }
  claim every later in 0..result.size {
    every earlier in 0..later {
      result[earlier].window != result[later].window
        and result[earlier].outranks(result[later], query.typed, @kind)
    }
  }

  found.sort_by(scored => scored.rank(query.words.size))
  proof sorts_fairly(found, query.words.size, query.typed, @kind)
  hits_of(found)
}

// Unlike `map`, this doesn't copy the snippets.
fn hits_of(take found: List<Scored>) -> List<Hit> {
  claim result.size == old found.size
    and every at, scored in old found { identical(result[at], scored.hit) }

  var hits = List<Hit>()
  hits.reserve(found.size)
  for scored in take found { hits.push(take scored.hit) }
  hits
}

// The lowest comes first.
fn Scored.rank(self, word_count: Size) -> (Int, Int, Int) {
  // Title matches, closeness and exactness are the digits of one number, which is quicker to sort.
  class =
    100 * Int(@hit.title_words < word_count) + 10 * Int(@hit.closeness) + Int(not @hit.is_exact)
  (class, -@title_chars, @hit.window.place)
}
