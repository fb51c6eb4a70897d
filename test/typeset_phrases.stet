// Sets 10 MB of prose with ligatures and hyphenated lines in forty windows, and types 500 of its
// four-word phrases as they were written. A forgiving finder has to see each as a phrase, show it,
// and call exact just the windows that an ordinary one finds.
import random
import windowfind { Finder }
import ./support/prose { Writer }
import ./models/five_steps { plain_form }

fn main() -> u8 {
  var rng = random.new(5), forgiving = Finder.new(is_forgiving: true), ordinary = Finder.new()
  writer = Writer.new(edit rng)
  texts = List.filled_by(40, _ => writer.write(edit rng, :english, 250_000))
  windows = texts.map(text => {
    body = prose.typeset(edit rng, text)
    (forgiving.open("", body), ordinary.open("", body))
  })

  for _ in 0..500 {
    chosen = rng.below(texts.size)
    passage = texts[chosen].last_bytes(rng.between(200, 250_000)).first_bytes(200)
    phrase = passage.words().list()[1..5].join(" ")
    hits = forgiving.search(phrase)
    is_shown = hits.any(hit => {
      hit.window == windows[chosen].0
        and hit.closeness is :phrase
        and plain_form(hit.excerpt.text).words().list().join(" ").contains(plain_form(phrase))
    })

    if not is_shown {
      Log.line("{phrase} isn't shown as a phrase")
      return 1
    }

    found = ordinary.search(phrase).map(hit => hit.window)
    for (window, twin) in windows {
      if hits.any(hit => hit.window == window and hit.is_exact) != found.has(twin) {
        Log.line("the wrong hits for {phrase} are exact")
        return 1
      }
    }
  }

  0
}
