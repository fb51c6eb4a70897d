// Times a student's working day in forty windows. The argument is the number of days.
//
// Only the package's calls are timed, and not the making up of their text. The digest covers every
// hit, so two builds that print the same one gave the same answers.
import random
import windowfind { Finder, Hit, WindowId }
import ../test/support/prose { Language, Writer, any_place }
import ../test/support/timing { time_of }

// Each step is one run of calls. Typing makes 40 edits, and logging adds 10 lines.
table Step | times_a_day: Int {
  opening  | 0
  typing   | 500
  logging  | 500
  revising | 500
  browsing | 200
  swapping | 100
  finding  | 300
}

const window_count = 40
const first_medium = 20
const first_large = 35
const terminal = 20

data Page { title: Text, body: Text }

type Day {
  rng: random.Rng,
  finder: Finder = Finder.new(),
  windows: List<WindowId> = [],
  spent: List<Duration> = List.filled(Step.all.size, 0s),
  digest: u64 = 0,
}

fn language_of(window: Int) -> Language {
  match window {
    25 => :greek
    30 => :chinese
    else => :english
  }
}

fn Day.page(edit self, writer: Writer, window: Int) -> Page {
  size = if window < first_medium {
    @rng.between(5_000, 50_000)
  } else if window == terminal {
    200_000
  } else if window < first_large {
    @rng.between(100_000, 400_000)
  } else {
    @rng.between(950_000, 1_150_000)
  }

  language = language_of(window)
  title_size = @rng.between(20, 80)
  title = writer.write(edit @rng, language, 3 * title_size).first_chars(title_size)
  Page { title, body: writer.write(edit @rng, language, size) }
}

// Chooses a window below `limit` that isn't the terminal.
fn Day.choose(edit self, limit: Int) -> Int {
  window = @rng.below(limit - 1)
  if window < terminal { window } else { window + 1 }
}

fn body_of(finder: Finder, id: WindowId) -> Str { finder.body(id) else panic("it's open") }

fn Day.take_step(edit self, writer: Writer, step: Step) {
  var spent = 0s
  match step {
    :opening => {
      page = @page(writer, @windows.size)
      spent += time_of(() => @windows.push(@finder.open(page.title, page.body)))
    }
    :typing => {
      id = @windows[@rng.between(first_large, window_count - 1)]
      keys = writer.write(edit @rng, :english, 80).first_chars(40).char_list()
      spent += time_of(() => type_keys(edit @finder, edit @rng, id, keys))
    }
    :logging => {
      lines = List.filled_by(10, _ => writer.write(edit @rng, :english, @rng.between(30, 100)))
      spent += time_of(() => log_lines(edit @finder, @windows[terminal], lines))
    }
    :revising => {
      window = @choose(window_count)
      var body = "{body_of(@finder, @windows[window])}"
      for _ in 0..@rng.between(1, 3) {
        start = any_place(edit @rng, body)
        end = start + body[start..].first_chars(@rng.below(30)).size
        body.replace_range(start, end, writer.write(edit @rng, language_of(window), @rng.below(30)))
      }

      spent += time_of(() => @finder.set_body(@windows[window], body))
    }
    :browsing => {
      window = @choose(first_large)
      page = @page(writer, window)
      spent += time_of(() => {
        @finder.set_title(@windows[window], page.title)
        @finder.set_body(@windows[window], page.body)
      })
    }
    :swapping => {
      window = @choose(window_count)
      page = @page(writer, window)
      spent += time_of(() => {
        @finder.close(@windows[window])
        @windows[window] = @finder.open(page.title, page.body)
      })
    }
    :finding => {
      phrase = @remembered_phrase()
      for count in 1..=phrase.char_count() {
        var hits = List<Hit>(), lines = List<Text>()
        spent += time_of(() => {
          hits = @finder.search(phrase.first_chars(count))
          for hit in hits.first_items(10) {
            lines.push(hit.title.marked())
            lines.push(hit.excerpt.marked())
          }
        })

        @digest = digest_of(@digest, hits, lines)
        spent += time_of(() => (hits, lines) = ([], []))
      }
    }
  }

  @spent[Int(step)] += spent
}

// Types at a cursor, where a fifth of the keys turn out to be a backspace.
fn type_keys(edit finder: Finder, edit rng: random.Rng, id: WindowId, keys: [Char]) {
  var cursor = any_place(edit rng, body_of(finder, id))
  for key in keys {
    if cursor > 0 and rng.chance(0.2) {
      start = body_of(finder, id).first_bytes(cursor - 1).size
      finder.edit_body(id, start, cursor, "")
      cursor = start
    } else {
      finder.edit_body(id, cursor, cursor, "{key}")
      cursor += key.utf8_size()
    }
  }
}

// The terminal's first lines are paragraphs, so it drops as many bytes as a line has.
fn log_lines(edit finder: Finder, id: WindowId, lines: [Text]) {
  for line in lines {
    end = body_of(finder, id).size
    finder.edit_body(id, end, end, "{line}\n")
    finder.edit_body(id, 0, body_of(finder, id).first_bytes(line.size + 1).size, "")
  }
}

// In a fifth of the phrases, one word is replaced by random letters.
fn Day.remembered_phrase(edit self) -> Text {
  window = @rng.below(window_count)
  body = body_of(@finder, @windows[window])
  var passage = body[any_place(edit @rng, body.first_bytes(body.size - 300))..].first_bytes(300)
  var words = List<Text>()
  for _ in 0..@rng.between(2, 5) {
    word = if language_of(window) is :chinese {
      passage.first_chars(@rng.between(1, 3))
    } else {
      passage = passage.cut(' ').1 else ""
      passage.cut(' ').0
    }

    words.push(word.trim_chars(ascii_set(".,()")).lower_ascii())
    passage = passage[word.size..]
  }

  if @rng.chance(0.2) {
    words[@rng.below(words.size)] =
      Text.from_chars(List.filled_by(7, _ => { Char(u8('a' + @rng.below(26))) }))
  }

  words.join(" ")
}

fn digest_of(earlier: u64, hits: [Hit], lines: [Text]) -> u64 {
  var numbers = lines.flat_map(line => line.bytes.map(byte => Int(byte)))
  for hit in hits {
    numbers.extend([hit.title_words, Int(hit.closeness)])
    for snippet in [hit.title, hit.excerpt] {
      numbers.extend([snippet.start, snippet.text.size, Int(snippet.has_more)])
      for span in snippet.highlights { numbers.extend([span.start, span.end]) }
    }
  }

  var digest = earlier
  for number in numbers { digest = (digest ^ u64(number)) *% 0x100_0000_01b3 }
  digest
}

fn main() {
  days = Env.args().first()?.to_int() else 5
  var rng = random.new(1), spent = List.filled(Step.all.size, 0s), digest: u64 = 0
  writer = Writer.new(edit rng)
  var steps = Step.all.flat_map(step => List.filled(step.times_a_day, step))
  for number in 0..days {
    var day = Day { rng: random.new(u64(number)), digest }
    rng.shuffle(edit steps)
    for _ in 0..window_count { day.take_step(writer, :opening) }
    for step in steps { day.take_step(writer, step) }
    for step, time in day.spent { spent[step] += time }
    digest = day.digest
  }

  var total = 0s
  for step in Step.all {
    total += spent[Int(step)]
    report(step.name, spent[Int(step)] / days)
  }

  report("a day", total / days)
  Console.print("digest {digest.hex(16)}")
}

fn report(name: Str, time: Duration) {
  Console.print("{name.pad_end(9)}{(time.float_seconds() * 1000.0).to_fixed(1).pad_start(7)} ms")
}
