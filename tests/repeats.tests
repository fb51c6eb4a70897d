import windowfind { Finder, Hit }

fn only_hit(finder: Finder, typed: Str) -> Hit {
  [hit] = finder.search(typed) else panic("one window has the words")
  hit
}

test "the earliest phrase in a grid begins where just enough of its gaps are narrow" {
  row = "0 ".repeat(78) + "0"
  var finder = Finder.new(is_forgiving: each(false, true))
  _ = finder.open("W", "{row}\r\n".repeat(3100) + "{row}\n".repeat(70))
  hit = only_hit(finder, "{row}\n".repeat(70))
  expect hit.closeness == :phrase and hit.excerpt.start == 483_360 - 39  // That much is context.
}

test "part of a rule is a phrase only where the next word follows it" {
  set_time_limit(120s)
  (rule, body) = ("─".repeat(100), "{"─".repeat(200)}\nok 1\n".repeat(16_000))
  var finder = Finder.new(is_forgiving: each(false, true))
  window = finder.open("W", body)
  expect only_hit(finder, "{rule} 1").closeness == :nearby
  finder.edit_body(window, body.size, body.size, "{rule}\n1")
  hit = only_hit(finder, "{rule} 1")
  expect hit.closeness == :phrase
    and hit.excerpt.text[9_696_000 - hit.excerpt.start..] == "{rule}\n1"
}
