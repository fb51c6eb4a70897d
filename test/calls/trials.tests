// Compares a Finder with the slow search, through random calls on small windows.
import random
import windowfind { Snippet, Span }
import ../../src/samples { awkward_text }
import ../models/slow_search
import ../support/prose { gibberish }
import ../support/trial

const readme: [u8] = embed "../../README.md"

// These are the characters that folding, indexing or marking could get wrong. Some change size when
// they're folded, and others have more than two cases or are invisible.
const alphabets: List<Text> = [
  "aab \n",
  "abcdefghijklmnopqrstuvwxyzABZ@`[\{09.,      ",
  "kKsS\u{212a}ſȺⱥßẞΩω\u{2126}  ",
  "σςΣπΠϖθϑΘéÉ’“дДᲁꙋ𐐀𐐨ǅǆǄ日本語🦉e  ",
  "aA\u{0}\t\u{b}\r\n\u{1b}\u{7f}\u{85}\u{a0}\u{2028}\u{202e}\u{3000}  ",
]

test "a Finder gives the slow search's answers on real prose" (seed: u64) {
  expect trial.run(readme.utf8_lossy(), 4000, 8, seed) succeeds
}

test "a Finder gives the slow search's answers on odd characters" (seed: u64) {
  var rng = random.new(seed)
  alphabet = alphabets[Int(seed % u64(alphabets.size))]
  expect trial.run(gibberish(edit rng, alphabet, 3000), 3000, 8, seed) succeeds
}

// The windows that change are long enough for dense counts and a sieve.
test "a Finder gives the slow search's answers past the 64th slot" (seed: u64) {
  set_time_limit(120s)
  expect trial.run(readme.utf8_lossy(), 4000, 6, seed, idle: 63) succeeds
}

// These grow, shrink or vanish in a plain form, or would decompose into whitespace.
const forgiven_alphabets: List<Text> = [
  "ab--\u{ad}\u{2014}\n\r \u{a0}\u{200b}\u{301}",
  "fiﬁﬃeéÉ\u{301}\u{323}sßæ'’ŉİı¨½-  ",
  "αιᾳ\u{345}\u{301}ΐ한하がか\u{3099}ｶﾞ㍿ﷺ𝐀a\u{feff}  ",
]

test "a forgiving Finder gives the slow search's answers on odd characters" (seed: u64) {
  set_time_limit(120s)
  var rng = random.new(seed)
  all = alphabets + forgiven_alphabets + forgiven_alphabets
  material = gibberish(edit rng, all[Int(seed % u64(all.size))], 2000)
  expect trial.run(material, 1500, 8, seed, is_forgiving: true) succeeds
}

test "a forgiving Finder gives the slow search's answers on runs of hyphens and gaps" (seed: u64) {
  set_time_limit(120s)
  var rng = random.new(seed)
  expect trial.run(awkward_text(edit rng, 200), 3000, 8, seed, is_forgiving: true) succeeds
}

test "any snippet is marked as the slow search does it" (pieces: List<(Text, Text)>, is_cut: Bool) {
  var snippet = Snippet {
    text: each("", " \n"),
    start: Int(is_cut),
    has_more: is_cut,
    highlights: [],
  }

  for (highlighted, after) in pieces {
    start = snippet.text.size
    snippet.highlights.push(Span { start, end: start + highlighted.size })
    snippet.text.add(highlighted + after)
  }

  expect snippet.marked("\t<", "> ") == slow_search.marked(snippet, "\t<", "> ")
}
