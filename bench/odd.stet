// Times tiny and unusual loads, which tuning for bench/day.stet mustn't make slow.
import random
import windowfind { Finder }
import ../test/support/prose { Writer }
import ../test/support/timing { mean_micros, time_of }

// Each load opens its bodies, types into the first, and then searches after every keystroke.
data Load { name: Text, bodies: List<Text>, phrase: Text, repeats: Int = 1 }

fn loads() -> List<Load> {
  var rng = random.new(1)
  writer = Writer.new(edit rng)
  english = writer.write(edit rng, :english, 1_000_000)
  greek = writer.write(edit rng, :greek, 1_000_000)
  chinese = writer.write(edit rng, :chinese, 1_000_000)
  [
    Load { name: "one line", bodies: ["A grey heron."], phrase: "grey heron", repeats: 1000 },
    Load { name: "5,000 of 100 B", bodies: pieces(english, 5000, 100), phrase: "the more" },
    Load { name: "300 of 3 KB", bodies: pieces(english, 300, 3000), phrase: "the more" },
    Load { name: "100 of 9 KB", bodies: pieces(english, 100, 9000), phrase: "the more" },
    Load { name: "one of 50 MB", bodies: [english.repeat(50)], phrase: "the more heron" },
    Load { name: "Greek", bodies: [greek], phrase: greek.last_bytes(40) },
    Load { name: "Chinese", bodies: [chinese], phrase: chinese.last_bytes(30) },
    Load { name: "ohm signs", bodies: [english.replace(".", "\u{2126}")], phrase: "the more ω" },
    Load { name: "one letter", bodies: ["a".repeat(1_000_000)], phrase: "aaaaaaaa aaab" },
    Load { name: "a 2 KB query", bodies: [english], phrase: english.last_bytes(2000) },
  ]
}

fn pieces(text: Str, count: Int, size: Int) -> List<Text> {
  List.filled_by(count, number => text.last_bytes(text.size - number * size).first_bytes(size))
}

fn column(total: Duration, count: Int) -> Text {
  mean_micros(total, count).to_fixed(2).pad_start(11)
}

fn main() {
  Console.print("{"µs for each".pad_end(15)}       open       edit     search   hits")
  for load in loads() {
    var finder = Finder.new(), hits = 0
    opening = time_of(() => {
      for _ in 0..load.repeats {
        finder = Finder.new()
        for body in load.bodies { _ = finder.open("Notes", body) }
      }
    })

    window = finder.search("")[0].window
    cursor = load.bodies[0].first_bytes(load.bodies[0].size / 3).size
    editing = time_of(() => {
      for _ in 0..100 {
        finder.edit_body(window, cursor, cursor, "x")
        finder.edit_body(window, cursor, cursor + 1, "")
      }
    })

    keys = load.phrase.char_count()
    searching = time_of(() => {
      for _ in 0..load.repeats {
        for count in 1..=keys { hits += finder.search(load.phrase.first_chars(count)).size }
      }
    })

    columns = column(opening, load.repeats * load.bodies.size)
      + column(editing, 200)
      + column(searching, load.repeats * keys)
    Console.print("{load.name.pad_end(15)}{columns}{"{hits}".pad_start(7)}")
  }
}
