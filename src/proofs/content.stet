// Why a snippet is cut and highlighted in the same way, whichever kind its text is.
part of content

// Where the boundary `at` of the window's own text is in the searched text.
spec fn Content.searched_place(self, at: Int) -> Int {
  if @source is none {
    folding.folded_place(@bytes(), at)
  } else {
    plain_form.plain_place(@bytes(), at)
  }
}

proof fn Content.keeps_ends(self) {
  claim @searched_place(0) == 0 and @searched_place(@bytes().size) == @field.folded_bytes().size

  // Neither folding nor respelling moves the ends of a text.
  if @source is none {
    folding.no_drift_at_start(@bytes())
  } else {
    spelling.respells_ends(@bytes())
  }
}

proof fn Content.places_keep_order(self, first: Int, second: Int) {
  claim if is_range(@bytes(), first, second) {
    @searched_place(first) <= @searched_place(second)
  } by {
    if @source is none {
      folding.places_keep_order(@bytes(), second, first)
    } else {
      plain_form.places_keep_order(@bytes(), first, second)
    }
  }
}

// Neither the order of the words nor their repeats change what a snippet has to show.
pub proof fn Content.shows_same_words(self, snippet: Snippet, words: [[u8]], others: [[u8]]) {
  require (every word in words { others.has(word) }), every word in others { words.has(word) }
  claim if @is_shown_by(snippet, words) { @is_shown_by(snippet, others) } by {
    // Each kind's rule asks only whether something is one of the words.
    if @source is none {
      snippets.true_to_same_words(snippet, @bytes(), words, others)
    } else {
      snippets.true_to_same_plain_words(snippet, @bytes(), words, others)
    }
  }
}
