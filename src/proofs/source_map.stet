// What a map's bounds mean, and why an edit leaves the distant ones right.
part of source_map

pub spec fn SourceMap.is_of(self, text: [u8]) -> Bool {
  @text == text
    and @has_sections(text)
    and @plain.size == @own.size
    and every number, bound in @plain { bound == kept(respelled(text), 0, @spelled[number]).size }
}

spec fn SourceMap.has_sections(self, text: [u8]) -> Bool {
  is_utf8(text) and are_bounds_of(@own, @spelled, text, 0, text.size, 0)
}

// The bounds divide from..to of the text, and the respelled ones are all out by `offset`.
spec fn are_bounds_of(
  own: [Int],
  spelled: [Int],
  text: [u8],
  from: Int,
  to: Int,
  offset: Int,
) -> Bool {
  own.size == spelled.size > 0
    and own[0] == from
    and own[own.size - 1] == to
    and are_in_order(own)
    and every number, bound in own {
      text.is_boundary(bound) and spelled[number] == spelled_place(text, bound) + offset
    }
}

proof fn spelled_are_in_order(map: SourceMap, text: [u8]) {
  require map.has_sections(text)
  claim map.spelled[0] == 0 and map.spelled[map.own.size - 1] == respelled(text).size
  claim every bound in map.spelled { 0 <= bound <= respelled(text).size }
  claim are_in_order(map.spelled)

  prove every later in 0..map.own.size {
    every earlier in 0..later { map.spelled[earlier] <= map.spelled[later] }
  } by {
    spelling.respells_part(text, map.own[earlier], map.own[later])
  }
}

proof fn respells_edit(text: [u8], before: [u8], start: Int, old_end: Int, new_end: Int) {
  require is_edit(text, before, start, old_end, new_end)
  claim spelled_place(text, start) == spelled_place(before, start)
  claim hyphens.is_change(
    respelled(text),
    respelled(before),
    spelled_place(before, start),
    spelled_place(before, old_end),
    spelled_place(text, new_end),
  )

  spelling.respells_part(text, start, new_end)
  spelling.respells_part(before, start, old_end)
  spelling.respells_cut(text, start)
  spelling.respells_cut(before, start)
  spelling.respells_cut(text, new_end)
  spelling.respells_cut(before, old_end)
}

proof fn edit_moves_place(
  text: [u8],
  before: [u8],
  start: Int,
  old_end: Int,
  new_end: Int,
  at: Int,
) {
  spec moved = at + new_end - old_end

  require is_edit(text, before, start, old_end, new_end), before.is_boundary(at)

  claim if at <= start {
    text.is_boundary(at) and spelled_place(text, at) == spelled_place(before, at)
  }

  claim if at >= old_end {
    text.is_boundary(moved)
      and spelled_place(text, moved) - spelled_place(text, new_end)
        == spelled_place(before, at) - spelled_place(before, old_end)
  } by {
    spelling.respells_part(text, new_end, moved)
    spelling.respells_part(before, old_end, at)
  }
}

// The sections first..last of `was` have been replaced by those of the new text.
proof fn sections_follow(
  map: SourceMap,
  was: SourceMap,
  text: [u8],
  first: Int,
  last: Int,
  own: [Int],
  spelled: [Int],
) {
  require was.has_sections(was.text)
  require is_replaced(map.own, was.own, first, last, own)
  require is_replaced(map.spelled, was.spelled, first, last, spelled)

  spec (start, old_end, new_end) = (was.own[first], was.own[last], own[own.size - 1])

  require is_edit(text, was.text, start, old_end, new_end)
  require are_bounds_of(
    own,
    spelled,
    text,
    start,
    new_end,
    was.spelled[first] - spelled_place(text, start),
  )

  claim map.has_sections(text) and spelled[0] == was.spelled[first]
  claim hyphens.is_change(
    respelled(text),
    respelled(was.text),
    was.spelled[first],
    was.spelled[last],
    spelled[spelled.size - 1],
  )

  respells_edit(text, was.text, start, old_end, new_end)
  prove every number, bound in map.own {
    text.is_boundary(bound) and map.spelled[number] == spelled_place(text, bound)
  } by {
    if number >= first + own.size {
      edit_moves_place(
        text,
        was.text,
        start,
        old_end,
        new_end,
        was.own[number - map.own.size + was.own.size],
      )
    }
  }
}

// Those sections lie inside before..after, whose plain form has been made again.
proof fn plain_follows(
  map: SourceMap,
  was: SourceMap,
  text: [u8],
  first: Int,
  last: Int,
  before: Int,
  after: Int,
  spelled: [Int],
  plain: [Int],
  revision: Revision,
) {
  require was.is_of(was.text), map.text == text, map.has_sections(text)
  require is_replaced(map.spelled, was.spelled, first, last, spelled),
    spelled[0] == was.spelled[first]
  require is_replaced(map.plain, was.plain, before, after, plain), before <= first, last <= after

  spec (whole, old_whole) = (respelled(text), respelled(was.text))
  spec (start, old_end, new_end) =
    (was.spelled[first], was.spelled[last], spelled[spelled.size - 1])
  spec (from, to) = (was.spelled[before], was.spelled[after])
  spec shift = map.own.size - was.own.size

  require hyphens.is_change(whole, old_whole, start, old_end, new_end)
  require before == 0 or from <= start - hyphens.reach
  require after == was.own.size - 1 or to >= old_end + hyphens.reach
  require plain.size == after + shift - before + 1 and every number, bound in plain {
    bound == was.plain[before] + kept(whole, map.spelled[before], map.spelled[before + number]).size
  }

  require revision.start == was.plain[before], revision.end == was.plain[after]
  require revision.text.bytes == kept(whole, map.spelled[before], map.spelled[after + shift])

  claim map.is_of(text) and revision.turns(plain_form.plain(was.text), plain_form.plain(text))

  spelled_are_in_order(map, text)
  prove map.spelled[before] == from and map.spelled[after + shift] == to + new_end - old_end
  hyphens.keeps_before_change(whole, old_whole, start, from)
  hyphens.keeps_in_turn(whole, 0, from, to + new_end - old_end)
  prove every number, bound in map.plain { bound == kept(whole, 0, map.spelled[number]).size } by {
    if number < before {
      hyphens.keeps_before_change(whole, old_whole, start, was.spelled[number])
    } else if number <= after + shift {
      hyphens.keeps_in_turn(whole, 0, from, map.spelled[number])
    } else {
      hyphens.keeps_after_change(
        whole,
        old_whole,
        old_end,
        new_end,
        to,
        was.spelled[number - shift],
      )
    }
  }

  hyphens.keeps_after_change(whole, old_whole, old_end, new_end, to, old_whole.size)
  hyphens.keeps_part(old_whole, from, to)
}

spec fn are_places_of(places: [Place], text: [u8]) -> Bool {
  is_utf8(text)
    and places.size > 0
    and (every place in places {
      text.is_boundary(place.own) and place.plain == plain_place(text, place.own)
    })
    and every next in 1..places.size { is_one_char(text, places[next - 1].own, places[next].own) }
}

spec fn is_one_char(text: [u8], start: Int, end: Int) -> Bool {
  start < end and every at in start + 1..end { not text.is_boundary(at) }
}

// The character after the place `number` gave the byte `given` of the plain form.
proof fn crosses(places: [Place], text: [u8], number: Int, given: Int) {
  require are_places_of(places, text), 0 <= number < places.size - 1
  require places[number].plain <= given < places[number + 1].plain
  claim every at in 0..text.size + 1 {
    if text.is_boundary(at) {
      (at <= places[number].own) == (plain_place(text, at) <= given)
        and (at >= places[number + 1].own) == (plain_place(text, at) > given)
    }
  } by {
    if at <= places[number].own {
      plain_form.places_keep_order(text, at, places[number].own)
    } else {
      plain_form.places_keep_order(text, places[number + 1].own, at)
    }
  }
}
