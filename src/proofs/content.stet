// Why the order of the words, and their repeats, make no difference to what a snippet has to show.
part of content

pub proof fn Content.shows_same_words(self, snippet: Snippet, words: [[u8]], others: [[u8]]) {
  require (every word in words { others.has(word) }), every word in others { words.has(word) }
  claim if @is_shown_by(snippet, words) { @is_shown_by(snippet, others) } by {
    if @source is none {
      snippets.true_to_same_words(snippet, @bytes(), words, others)
    } else {
      snippets.true_to_same_plain_words(snippet, @bytes(), words, others)
    }
  }
}
