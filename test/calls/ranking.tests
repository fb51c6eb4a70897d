// Which window comes first when a title has some of the words, or all of them.
import windowfind { Closeness }
import ./helpers { finder_of }

// Opens each title and body, and returns each hit's title, closeness and count of title words.
fn ranking(windows: [(Str, Str)], typed: Str) -> List<(Text, Closeness, Size)> {
  finder_of(windows).search(typed).map(hit => (hit.title.text, hit.closeness, hit.title_words))
}

test "a stray word in a title doesn't outrank the phrase" {
  inbox = "heron{"-".repeat(100)}the weir"
  expect ranking([("Inbox - Mail", inbox), ("Notes", "A heron in the weir.")], "heron in the weir")
    == [("Notes", :phrase, 0), ("Inbox - Mail", :scattered, 1)]
}

test "a title with every word outranks the phrase in a body" {
  expect ranking([("Notes", "grey heron"), ("Heron, grey", "")], "grey heron")
    == [("Heron, grey", :nearby, 2), ("Notes", :phrase, 0)]
}

test "a long word in a title outweighs short ones, however often they're typed" {
  typed = each("of a heron", "of of of a heron")
  expect ranking([("Microsoft Teams", "heron"), ("Heron", "a bit of")], typed)
    == [("Heron", :scattered, 1), ("Microsoft Teams", :scattered, 2)]
}

test "a title's words are weighed in characters, and not in bytes" {
  expect ranking([("日本", "tea"), ("Tea", "日本")], "日本 tea")
    == [("Tea", :scattered, 1), ("日本", :scattered, 1)]
}

test "a word that's typed twice need be in a title match only once" {
  expect ranking([("Notes", "bora bora"), ("Bora", "")], "bora BORA")
    == [("Bora", :nearby, 1), ("Notes", :phrase, 0)]
}

test "an empty query lists the windows in the order of opening" {
  expect ranking([("", "heron"), ("Notes", "")], "")
    == [("", :scattered, 0), ("Notes", :scattered, 0)]
}
