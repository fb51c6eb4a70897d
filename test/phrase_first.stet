// Types 500 phrases of four words, each held by just one of forty windows of wrapped prose. That
// window has to come before all but title matches, and show the phrase.
import random
import unicode { fold_simple }
import windowfind { Finder }
import ./support/prose { Writer }

const line_ends: List<Text> = ["\n", "\r\n", "\n\t", "\u{a0}", "{" ".repeat(18)}\n"]

fn wrapped(edit rng: random.Rng, text: Str) -> Text {
  var body = ""
  for word in text.words() {
    body.add(word)
    body.add(if rng.chance(0.1) { line_ends[rng.below(line_ends.size)] } else { " " })
  }

  body
}

fn main() -> u8 {
  var rng = random.new(4), finder = Finder.new(), tried = 0
  writer = Writer.new(edit rng)
  texts = List.filled_by(40, _ => writer.write(edit rng, :english, 500_000).replace("\n", " "))
  folded = texts.map(text => fold_simple(text))
  windows = texts.map(text => {
    title = writer.write(edit rng, :english, 30)
    finder.open(title, wrapped(edit rng, text))
  })

  while tried < 500 {
    chosen = rng.below(texts.size)
    passage = folded[chosen].last_bytes(rng.between(200, 500_000)).first_bytes(200)
    phrase = passage.words().list()[1..5].join(" ")
    if folded.count(text => text.contains(phrase)) > 1 { continue }

    tried += 1
    hits = finder.search(phrase)
    best = hits.first_where(hit => {
      title = fold_simple(hit.title.text)
      hit.window == windows[chosen] or phrase.words().any(word => not title.contains(word))
    }) else panic("a window has the phrase")

    if best.window != windows[chosen]
        or not fold_simple(best.excerpt.marked("", "")).contains(phrase) {
      Log.line("the first hit for {phrase} is {best.title.marked()}: {best.excerpt.marked()}")
      return 1
    }
  }

  0
}
