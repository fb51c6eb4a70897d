// What the proofs of a Finder's calls need to say about its insides.
part of windowfind

// No other window's texts have these keys.
spec fn Window.is_made_for(self, kind: Kind) -> Bool {
  @body.key() == TextKey { serial: @serial, part: :body }
    and @title.key() == TextKey { serial: @serial, part: :title }
    and @title.kind() == kind
    and @body.kind() == kind
}

spec fn Window.fits(self, kind: Kind, heads: Heads) -> Bool {
  @is_made_for(kind) and heads.are_true_to(@title) and heads.are_true_to(@body)
}

spec fn Window.fragments_in(self, bucket: Bucket) -> Int {
  count_in(@title.field.bytes(), bucket) + count_in(@body.field.bytes(), bucket)
}

// If the slot's window has every word, it's among the hits.
spec fn Finder.is_accounted_for(self, slot: Int, words: [[u8]], found: [Scored]) -> Bool {
  if 0 <= slot < @windows.size and @windows[slot] is some(window) and window.has_all(words) {
    any scored in found { scored.hit.window == window.id(Size(slot)) }
  }
}

// The numbers that a hit is sorted by say what its title does.
spec fn Scored.is_fair(self, word_count: Int, words: [[u8]], kind: Kind) -> Bool {
  title = kind.form_of(@hit.title.text)
  (@hit.title_words >= word_count) == has_each(title, words)
    and @title_chars == chars_in(title, queries.without_repeats(words))
}

spec fn have_own_places(found: [Scored]) -> Bool {
  every later, scored in found {
    every earlier in 0..later { found[earlier].hit.window.place != scored.hit.window.place }
  }
}

proof fn sorts_fairly(found: [Scored], word_count: Size, words: [[u8]], kind: Kind) {
  require have_own_places(found), every scored in found { scored.is_fair(word_count, words, kind) }
  require every later in 0..found.size {
    every earlier in 0..later {
      found[earlier].rank(word_count) <= found[later].rank(word_count)
    }
  }

  claim every later in 0..found.size {
    every earlier in 0..later { found[earlier].hit.outranks(found[later].hit, words, kind) }
  }
}

spec fn Finder.is_true_score(self, scored: Scored, query: Query) -> Bool {
  @is_true_hit(scored.hit, query.typed)
    and scored.is_fair(query.words.size, query.typed, @kind)
    and window_of(@windows, scored.hit.window) is some(window)
    and scored.hit.is_exact == window.has_exactly(texts_of(query.exact))
}

// Checking the query's exact words is as good as checking all that were typed.
proof fn judges_exactness(finder: Finder, found: [Scored], query: Query, typed: [[u8]]) {
  require query.typed == finder.kind.forms_of(typed)
  require finder.kind.tells_exact(texts_of(query.exact), typed)
  require every scored in found { finder.is_true_score(scored, query) }
  claim every scored in found {
    scored.hit.is_exact == finder.has_exactly(scored.hit.window, typed)
  }
}

// This part of the window is now `text`, and every other text is as it was.
spec fn Finder.has_changed(self, id: WindowId, part: Part, text: [u8], before: Finder) -> Bool {
  other = if part is :title { Part.body } else { Part.title }
  @is_open(id)
    and @own_bytes(id, part) == text
    and @own_bytes(id, other) == before.own_bytes(id, other)
    and @changed_only(id, before)
}

// The span has a word, if the body has any.
spec fn is_telling(span: Span, body: Field, words: [Term]) -> Bool {
  text = body.folded_bytes()
  (every word in words { not body.has(word.bytes()) })
    or folding.is_range(text, span.start, span.end)
      and not snippet.lacks_words(text, words, span.start, span.end)
}

proof fn index_has_fragments(finder: Finder, words: [Text]) {
  require every word in words { folding.is_word(word) }
  claim every number, slot in finder.windows {
    if slot is some(window) and window.has_all(words) { finder.index.has_fragments(number, words) }
  } by {
    if slot is some(window) {
      prove every word in words {
        every bucket: Bucket {
          if count_in(word, bucket) > 0 { window.fragments_in(bucket) > 0 }
        }
      } by {
        if window.title.field.has(word) {
          fragments.has_fragments_of(window.title.field.bytes(), word)
        }

        if window.body.field.has(word) {
          fragments.has_fragments_of(window.body.field.bytes(), word)
        }
      }
    }
  }
}

proof fn judges_by_typed_words(window: Window, query: Query, words: [[u8]]) {
  require query.typed == words
  claim window.has_all(query.texts()) == window.has_all(words)
  claim query.texts().count(word => window.title.field.has(word)) == window.words_in_title(words)
  claim (window.words_in_title(words) >= query.words.size)
    == every word in words { window.title.field.has(word) }
  claim chars_in(window.title.field.folded_bytes(), query.texts())
    == chars_in(window.title.field.folded_bytes(), queries.without_repeats(words))
  claim every hit: Hit {
    if window.is_shown_by(hit, query.texts()) { window.is_shown_by(hit, words) }
  } by {
    window.title.shows_same_words(hit.title, query.texts(), words)
    window.body.shows_same_words(hit.excerpt, query.texts(), words)
  }
}
