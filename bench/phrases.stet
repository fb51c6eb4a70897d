// Times searches for phrases in forty windows of 250 KB, whose prose is laid out in several ways.
import random
import windowfind { Finder }
import ../test/support/prose { Language, Writer }
import ../test/support/timing

// A line has twelve words, with `gap` between them.
data Layout { name: Text, gap: Text = " ", line_end: Text, language: Language = :english }

const layouts: List<Layout> = [
  Layout { name: "paragraphs", line_end: " " },
  Layout { name: "wrapped", line_end: "\n" },
  Layout { name: "CR LF", line_end: "\r\n" },
  Layout { name: "padded lines", line_end: "{" ".repeat(130)}\n" },
  Layout { name: "columns", gap: " ".repeat(12), line_end: "\n" },
  Layout { name: "blank pages", line_end: "\n".repeat(5000) },
  Layout { name: "Greek", line_end: "\n", language: :greek },
]

const body_size = 250_000
const query_count = 500

fn Layout.apply(self, text: Str) -> Text {
  var body = ""
  for number, word in text.words().list() {
    if body.size >= body_size { break }
    body.add(word)
    body.add(if number % 12 == 11 { @line_end } else { @gap })
  }

  body
}

fn commonest(words: [Str], count: Size) -> List<Text> {
  var counts = Map<Text, Int>()
  for word in words { counts.increment(word) }
  counts.entry_list().sorted_by(entry => -entry.value).first_items(count).map(entry => entry.key)
}

fn column(finder: Finder, queries: [Text]) -> Text {
  var hits = 0
  times = timing.times_of(queries.size, number => { hits += finder.search(queries[number]).size })
  "{times.mean_micros().to_fixed(0)} ({hits / queries.size} hits)".pad_start(18)
}

fn main() {
  var rng = random.new(1)
  writer = Writer.new(edit rng)
  headings = ["2 common words", "4 common words", "4 from a body"].map(name => name.pad_start(18))
  Console.print("{"µs for each".pad_end(14)}{headings.join("")}")
  for layout in layouts {
    var finder = Finder.new(), body = ""
    for _ in 0..40 {
      body = layout.apply(writer.write(edit rng, layout.language, body_size))
      _ = finder.open(writer.write(edit rng, layout.language, 40), body)
    }

    words = body.words().list()
    common = commonest(words, 20)
    var line = layout.name.pad_end(14)
    for size in [2, 4] {
      queries = List.filled_by(query_count, _ => {
        List.filled_by(size, _ => common[rng.below(common.size)]).join(" ")
      })

      line.add(column(finder, queries))
    }

    copied = List.filled_by(query_count, _ => words[rng.below(words.size - 4)..][..4].join(" "))
    Console.print(line + column(finder, copied))
  }
}
