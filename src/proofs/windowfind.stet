// What the proofs of a Finder's calls need to say about its insides.
part of windowfind

// No other window's fields have these keys.
spec fn Window.has_own_keys(self) -> Bool {
  @body.original.key == 2 * @serial and @title.original.key == 2 * @serial + 1
}

spec fn Window.fits(self, head: Head) -> Bool {
  @has_own_keys() and head.is_true_to(@title.original) and head.is_true_to(@body.original)
}

// After an edit of a field, the head is a true copy of it, or else is as it was.
spec fn keeps_head(field: Field, head: Head, old_field: Field, old_head: Head) -> Bool {
  field.original.key == old_field.original.key
    and head.is_true_to(field.original)
    and (head.key == field.original.key or identical(head, old_head))
}

spec fn fragments_in(slot: Window?, bucket: Bucket) -> Int {
  window = slot else return 0
  count_in(window.title.bytes(), bucket) + count_in(window.body.bytes(), bucket)
}

// The slot's counts have changed just as the field's fragments have, and no other slot's have.
spec fn keeps_counts(
  field: Field,
  index: Index,
  slot: Int,
  old_field: Field,
  old_index: Index,
) -> Bool {
  index.changed_only(slot, old_index) and every bucket: Bucket {
    index.count(slot, bucket) - count_in(field.bytes(), bucket)
      == old_index.count(slot, bucket) - count_in(old_field.bytes(), bucket)
  }
}

// If the slot's window has every word, it's among the hits.
spec fn Finder.is_accounted_for(self, slot: Int, words: [[u8]], found: [Scored]) -> Bool {
  if 0 <= slot < @windows.size and @windows[slot] is some(window) and window.has_all(words) {
    any scored in found { scored.hit.window == window.id(Size(slot)) }
  }
}

// The numbers that a hit is sorted by say what its title does.
spec fn Scored.is_fair(self, word_count: Int, words: [[u8]], is_forgiving: Bool) -> Bool {
  title = form_of(@hit.title.text, is_forgiving)
  (@hit.title_words >= word_count) == has_each(title, words)
    and @title_chars == chars_in(title, queries.without_repeats(words))
}

proof fn ranks_fairly(
  first: Scored,
  second: Scored,
  word_count: Size,
  words: [[u8]],
  is_forgiving: Bool,
) {
  require first.is_fair(word_count, words, is_forgiving),
    second.is_fair(word_count, words, is_forgiving)
  require first.rank(word_count) <= second.rank(word_count)
  require first.hit.window.place != second.hit.window.place
  claim first.hit.outranks(second.hit, words, is_forgiving)
}

// This part of the window is now `text`, and every other text is as it was.
spec fn Finder.has_changed(self, id: WindowId, part: Part, text: [u8], before: Finder) -> Bool {
  other = if part is :title { Part.body } else { Part.title }
  @is_open(id)
    and @own_bytes(id, part) == text
    and @own_bytes(id, other) == before.own_bytes(id, other)
    and @changed_only(id, before)
}

// The span has a word, if the body has any.
spec fn is_telling(span: Span, body: Field, words: [Term]) -> Bool {
  text = body.folded_bytes()
  (every word in words { not body.has(word.bytes()) })
    or folding.is_range(text, span.start, span.end)
      and not snippet.lacks_words(text, words, span.start, span.end)
}

proof fn index_has_fragments(finder: Finder, words: [Text]) {
  require every word in words { folding.is_word(word) }
  claim every number, slot in finder.windows {
    if slot is some(window) and window.has_all(words) { finder.index.has_fragments(number, words) }
  } by {
    if slot is some(window) {
      prove every word in words {
        every bucket: Bucket {
          if count_in(word, bucket) > 0 { fragments_in(slot, bucket) > 0 }
        }
      } by {
        if window.title.has(word) { fragments.has_fragments_of(window.title.bytes(), word) }
        if window.body.has(word) { fragments.has_fragments_of(window.body.bytes(), word) }
      }
    }
  }
}

proof fn judges_by_typed_words(
  window: Window,
  sources: Sources?,
  slot: Int,
  query: Query,
  words: [[u8]],
) {
  require query.typed == words
  claim window.has_all(query.texts()) == window.has_all(words)
  claim query.texts().count(word => window.title.has(word)) == window.words_in_title(words)
  claim (window.words_in_title(words) >= query.words.size)
    == every word in words { window.title.has(word) }
  claim chars_in(window.title.folded_bytes(), query.texts())
    == chars_in(window.title.folded_bytes(), queries.without_repeats(words))
  claim every hit: Hit {
    if window.is_shown_by(hit, sources, slot, query.texts()) {
      window.is_shown_by(hit, sources, slot, words)
    }
  } by {
    if sources is some(own) {
      snippet.true_to_same_plain_words(hit.title, own.bytes(slot, :title), query.texts(), words)
    } else {
      snippet.true_to_same_words(hit.title, window.title.bytes(), query.texts(), words)
    }
  }
}
