// Keeps each window in its slot, and the index in step with its text.
part of windowfind

type Window { serial: Int, place: Int, title: Content, body: Content }
  claim @place <= @serial

fn Window.new(kind: Kind, id: WindowId, title: Str, body: Str, edit counts: Counts) -> Window {
  claim result.serial == id.serial and result.place == id.place and result.is_made_for(kind)
  claim result.title.bytes() == title.bytes and result.body.bytes() == body.bytes
  claim every bucket: Bucket {
    counts.of(bucket) == (old counts).of(bucket) + result.fragments_in(bucket)
  }

  // The body goes first, since a long one makes the counts dense, and so quicker to add to.
  Window {
    serial: id.serial,
    place: id.place,
    body: Content.new(kind, body, id.key(:body), edit counts),
    title: Content.new(kind, title, id.key(:title), edit counts),
  }
}

fn WindowId.key(self, part: Part) -> TextKey { TextKey { serial: @serial, part } }

fn Window.id(self, slot: Size) -> WindowId { WindowId { slot, serial: @serial, place: @place } }

// Drops any copy of a window's text, before the window is closed or replaced.
fn Window.leave(self, edit heads: Heads) {
  heads.release(@title)
  heads.release(@body)
}

inline fn Window.content(self, part: Part) -> edit Content {
  if part is :title { @title } else { @body }
}

fn window_of(windows: [Window?], id: WindowId) -> edit Window? {
  edit slot = try windows.get(id.slot)
  edit window = try slot
  if window.serial == id.serial and window.place == id.place { window } else { none }
}

inline fn Finder.own_text(self, id: WindowId, part: Part) -> Str? {
  claim (result is not none) == @is_open(id)
  claim if result is some(text) { text.bytes == @own_bytes(id, part) }

  window = try window_of(@windows, id)
  window.content(part).text()
}

// Returns the id of the open window that has this place.
fn Finder.id_at(self, place: Int) -> WindowId? {
  claim if result is some(id) { @is_open(id) and id.place == place }
  claim if result is none {
    every slot in @windows { slot?.place != place }
  }

  for number, slot in @windows {
    if slot is some(window) and window.place == place { return window.id(number) }
  }

  none
}

fn Finder.open_at(edit self, place: Int, title: Str, body: Str) -> WindowId {
  proved require place <= @next_serial and every slot in @windows { slot?.place != place }
  claim result.place == place and @title(result) == title and @body(result) == body
  claim not (old self).has_issued(result) and @has_issued(result)
  claim @changed_only(result, old self)

  slot = @windows.find_where(window => window is none) else { @add_slot() }
  id = WindowId { slot, serial: @next_serial, place }
  var counts = @index.new_counts()
  window = Window.new(@kind, id, title, body, edit counts)
  @index.refill(slot, counts)
  @next_serial += 1
  @windows[slot] = window
  id
}

fn Finder.add_slot(edit self) -> Int {
  @windows.push(none)
  @index.add_slot()
  @windows.size - 1
}

// Replaces the whole body, and indexes the window afresh.
fn Finder.renew_body(edit self, id: WindowId, body: Str) {
  claim @has_changed(id, :body, body, old self)

  edit window = window_of(edit @windows, id) else panic("the window is open")
  window.leave(edit @heads)
  var counts = @index.new_counts()
  window.body = Content.new(@kind, body, id.key(:body), edit counts)
  window.title.recount(edit counts)
  @index.refill(id.slot, counts)
}

fn Finder.apply_all(edit self, id: WindowId, part: Part, found: [Change]) {
  spec before = (old self).own_bytes(id, part)

  proved require @is_open(id)
  claim @has_changed(id, part, changes.changed(before, found), old self)

  for done, change in found {
    // Each change is to the text that the earlier ones left.
    invariant @has_changed(id, part, changes.changed(before, found[..done]), old self)

    @apply(id, part, change)
  }
}

// Makes a change to an open window's own text, and so to the text that's searched.
inline fn Finder.apply(edit self, id: WindowId, part: Part, change: Change) {
  claim @has_changed(id, part, changes.changed((old self).own_bytes(id, part), [change]), old self)

  edit window = window_of(edit @windows, id) else panic("the window is open")
  window.content(part).apply(change, edit @index, id.slot, edit @heads)
}
