// The terms that the claims of a Finder's calls are written in. None of this runs.
part of windowfind

pub spec fn Finder.is_forgiving(self) -> Bool { @kind is :forgiving }

spec fn Hit.outranks(self, other: Hit, words: [[u8]], kind: Kind) -> Bool {
  (title, other_title) = (kind.form_of(@title.text), kind.form_of(other.title.text))
  if has_each(title, words) != has_each(other_title, words) { return has_each(title, words) }
  if @closeness != other.closeness { return Int(@closeness) < Int(other.closeness) }
  if @is_exact != other.is_exact { return @is_exact }

  // A word that's typed twice counts once.
  different = queries.without_repeats(words)
  (own, others) = (chars_in(title, different), chars_in(other_title, different))
  if own != others { own > others } else { @window.place < other.window.place }
}

spec fn has_each(form: [u8], words: [[u8]]) -> Bool {
  every word in words { form.contains(word) }
}

spec fn count_of_words_in(form: [u8], words: [[u8]]) -> Int {
  words.count(word => form.contains(word))
}

// Adds up the characters of those words that the text has.
spec fn chars_in(form: [u8], words: [[u8]]) -> Int {
  words.sum(word => if form.contains(word) { word.char_count() } else { 0 })
}

spec fn is_listed(hits: [Hit], id: WindowId) -> Bool {
  any hit in hits { hit.window == id }
}

// The window is open, and its title or its body has each of these folded words.
spec fn Finder.has_words(self, id: WindowId, words: [[u8]]) -> Bool {
  window_of(@windows, id) is some(window) and window.has_all(words)
}

// An ordinary finder would find the window's own text by these words, as they were typed.
spec fn Finder.has_exactly(self, id: WindowId, typed: [[u8]]) -> Bool {
  words = typed.map(word => unicode.folded(word))
  window_of(@windows, id) is some(window) and window.has_exactly(words)
}

spec fn Window.has_exactly(self, words: [[u8]]) -> Bool {
  (title, body) = (unicode.folded(@title.bytes()), unicode.folded(@body.bytes()))
  every word in words { title.contains(word) or body.contains(word) }
}

// The hit's window is open and has every word, and the words in its title are counted rightly.
// Its snippets are true to the window.
spec fn Finder.is_true_hit(self, hit: Hit, words: [[u8]]) -> Bool {
  window_of(@windows, hit.window) is some(window)
    and window.has_all(words)
    and hit.title_words == window.words_in_title(words)
    and hit.closeness == window.closeness(words)
    and window.is_shown_by(hit, words)
}

spec fn Window.has_all(self, words: [[u8]]) -> Bool {
  every word in words { @title.field.has(word) or @body.field.has(word) }
}

spec fn Window.is_shown_by(self, hit: Hit, words: [[u8]]) -> Bool {
  hit.title.text.bytes == @title.bytes()
    and (hit.excerpt.highlights.size > 0 or every word in words { not @body.field.has(word) })
    and @title.is_shown_by(hit.title, words)
    and @body.is_shown_by(hit.excerpt, words)
}

// The better of the title's closeness and the body's.
spec fn Window.closeness(self, words: [[u8]]) -> Closeness {
  in_title = queries.closeness_in(@title.field.folded_bytes(), words)
  in_body = queries.closeness_in(@body.field.folded_bytes(), words)
  if in_title is :phrase or in_body is :phrase { return :phrase }
  if in_title is :nearby or in_body is :nearby { :nearby } else { :scattered }
}

// A word that's typed twice counts once.
spec fn Window.words_in_title(self, words: [[u8]]) -> Int {
  count_of_words_in(@title.field.folded_bytes(), queries.without_repeats(words))
}

pub spec fn place_of(id: WindowId) -> Int { id.place }

pub spec fn Finder.has_issued(self, id: WindowId) -> Bool { id.serial < @next_serial }

// Every other window is as it was, and no id has become free to be issued again.
spec fn Finder.changed_only(self, id: WindowId, before: Finder) -> Bool {
  @is_forgiving() == before.is_forgiving()
    and @next_serial >= before.next_serial
    and every other: WindowId {
      other == id or identical(window_of(@windows, other), window_of(before.windows, other))
    }
}

// What `title` or `body` lends out, if the window is open.
spec fn Finder.own_bytes(self, id: WindowId, part: Part) -> [u8] {
  window = window_of(@windows, id) else return []
  window.content(part).bytes()
}
