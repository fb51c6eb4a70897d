// Finds the windows that have every word, and makes a hit of each.
part of windowfind

// A hit, and how many characters of the query its title has.
type Scored { hit: Hit, title_chars: Int }

// Checks each window that the index can't rule out, and scores those that have every word.
inline fn Finder.score_candidates(self, query: Query) -> List<Scored> {
  claim every scored in result { @is_true_score(scored, query) }
  claim every slot in 0..@windows.size { @is_accounted_for(slot, query.typed, result) }
  claim have_own_places(result)

  var found = List<Scored>()
  slots = @index.candidates(query.typed)
  for done, slot in slots {
    invariant every scored in found { @is_true_score(scored, query) }
    invariant every earlier in slots[..done] { @is_accounted_for(earlier, query.typed, found) }
    invariant every scored in found { done > 0 and scored.hit.window.slot <= slots[done - 1] }
    invariant have_own_places(found)

    window = @windows[slot] else continue  // Short words don't rule out a vacant slot.
    proof judges_by_typed_words(window, query, query.typed)
    if window.score(slot, query) is some(scored) { found.push(scored) }
  }

  proof queries.has_typed_words(query)
  proof index_has_fragments(self, query.typed)
  found
}

// Checks a candidate against its text, and returns none if it lacks a word.
fn Window.score(self, slot: Size, query: Query) -> Scored? {
  claim (result is not none) == @has_all(query.texts())
  claim if result is some(Scored { hit, title_chars }) {
    @is_shown_by(hit, query.texts())
      and hit.closeness == @closeness(query.typed)
      and hit.window == @id(slot)
      and hit.title_words == query.texts().count(word => @title.field.has(word))
      and title_chars == chars_in(@title.field.folded_bytes(), query.texts())
      and hit.is_exact == @has_exactly(texts_of(query.exact))
  }

  in_body = try @match_in_body(query)
  title = @title.whole(query.words)
  (title_words, title_chars) = if title.highlights.is_empty() {
    (0, 0)
  } else {
    @count_in_title(query.words)
  }

  hit = Hit {
    window: @id(slot),
    title,
    excerpt: @excerpt(query, in_body, title_words),
    title_words,
    closeness: @best_closeness(query, in_body, title_words),
    is_exact: query.exact.all(word => @title.has_exactly(word) or @body.has_exactly(word)),
  }

  Scored { hit, title_chars }
}

// Decides whether the window has every word. If so, returns the body's best passage, which is just
// one word if they're scattered.
inline fn Window.match_in_body(self, query: Query) -> Passage? {
  claim (result is not none) == @has_all(query.texts())
  claim if result is some(Passage { span, closeness }) {
    is_telling(span, @body.field, query.words)
      and closeness == queries.closeness_in(@body.field.folded_bytes(), query.typed)
  }

  proof queries.has_typed_words(query)
  anchor = query.anchor_in(@body.field)
  if query.best_passage(@body.field, anchor) is some(passage) { return passage }

  Passage { span: try @telling_word(query, anchor), closeness: :scattered }
}

// Shows the body's passage. If its words are scattered, those that the title lacks may not be.
inline fn Window.excerpt(self, query: Query, in_body: Passage, title_words: Size) -> Snippet {
  proved require is_telling(in_body.span, @body.field, query.words)
  claim @body.is_shown_by(result, query.texts())
  claim result.highlights.size > 0 or every word in query.texts() { not @body.field.has(word) }

  var focus = in_body.span
  if in_body.closeness is :scattered and title_words > 0 {
    focus = @passage_of_other_words(query) else focus
  }

  @body.around(focus, query.words)
}

// Returns the better of the body's closeness and the title's.
inline fn Window.best_closeness(
  self,
  query: Query,
  in_body: Passage,
  title_words: Size,
) -> Closeness {
  proved require in_body.closeness == queries.closeness_in(@body.field.folded_bytes(), query.typed)
  proved require title_words == query.texts().count(word => @title.field.has(word))
  claim result == @closeness(query.typed)

  proof queries.close_words_are_there(@title.field.folded_bytes(), query.typed)
  if title_words < query.words.size { return in_body.closeness }
  in_title =
    query.best_passage(@title.field, query.anchor_in(@title.field))?.closeness else :scattered
  if Int(in_title) < Int(in_body.closeness) { in_title } else { in_body.closeness }
}

// Returns how many of the words the title has, and how many characters those have in all.
fn Window.count_in_title(self, words: [Term]) -> (Size, Int) {
  claim result.0 == texts_of(words).count(word => @title.field.has(word))
  claim result.1 == chars_in(@title.field.folded_bytes(), texts_of(words))

  var count: Size = 0, chars = 0
  for word in words {
    if @title.field.find(word) is none { continue }
    count += 1
    chars += word.text().char_count()
  }

  (count, chars)
}

// Returns the body's best passage for just those typed words that the title lacks.
fn Window.passage_of_other_words(self, query: Query) -> Span? {
  claim if result is some(span) { is_telling(span, @body.field, query.words) }

  in_title =
    query.words.filter_map(word => if @title.field.find(word) is none { none } else { word.text() })
  others = query.typed.filter(word => not in_title.has(word))
  if others.size < 2 { return none }  // `telling_word` has found a lone word already.

  narrowed = Query.new(others)
  passage = try narrowed.best_passage(@body.field, narrowed.anchor_in(@body.field))
  prove query.typed.has(others[0]) and query.texts().has(others[0])
  passage.span
}

// Chooses a word to show of a body that has no passage with every word, or returns none if the
// window lacks a word. One that the title doesn't show tells the user most, and then a long one
// does.
fn Window.telling_word(self, query: Query, anchor: Span?) -> Span? {
  proved require query.is_anchor(anchor, @body.field)
  claim (result is not none) == @has_all(query.texts())
  claim if result is some(span) { is_telling(span, @body.field, query.words) }

  proof fields.matches_are_ranges(@body.field, query.words)
  var chosen: Span? = none
  for number, word in query.words {
    invariant @has_all(query.texts()[..number])

    if @title.field.find(word) is not none { continue }
    found = try if number == 0 { anchor } else { @body.field.find(word) }
    if chosen is none { chosen = found }
  }

  if chosen is not none { return chosen }
  for word in query.words { return @body.field.find(word) else continue }
  snippet.opening(@body.field)
}
