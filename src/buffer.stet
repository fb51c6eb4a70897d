// A text that's quick to edit near either end. `Finder.body` lends it out as one Str, so it can't
// have a gap at the cursor. It has a margin in front instead, and an edit moves the shorter side.
import ./text_key { TextKey }
import ./needle { padding }

// Below this size, moving the end of a text costs too little to avoid.
const min_size_for_margin = 4096

pub const blanks = " ".repeat(padding)

// `stored` is a margin of spaces, the text and then `padding` more spaces. `key` tells this buffer
// from every other that shares a Head with it.
pub type Buffer { stored: Text, margin: Size, pub readonly key: TextKey }
  claim @margin + padding <= @stored.size
  claim every at in 0..@margin { @stored[at] == ' ' }
  claim every at in @stored.size - padding..@stored.size { @stored[at] == ' ' }

// A copy of the start of the buffer whose front was moved last. A Text can only move its own end,
// so the front is moved by writing this over it. While a user types, the copy needs only one more
// character for each key.
pub type Head { pub readonly key: TextKey? = none, text: Text = "" }

// If the copy is of this buffer, it's up to date.
pub spec fn Head.is_true_to(self, buffer: Buffer) -> Bool {
  if @key == buffer.key { @text.bytes.is_prefix_of(buffer.bytes()) }
}

pub spec fn Buffer.bytes(self) -> [u8] {
  claim is_utf8(result)

  @stored.bytes[@margin..@stored.size - padding]
}

pub fn Head.new() -> Head { Head {} }

// Empties the copy if it's of this buffer, and gives back its room. An empty copy is true to any
// text, so the buffer can then be replaced or dropped.
pub fn Head.release(edit self, buffer: Buffer) {
  claim @key == old @key
  claim if @key == buffer.key { @text.is_empty() } else { identical(self, old self) }

  if @key == buffer.key { self = Head { key: buffer.key } }
}

pub fn Buffer.new(text: Str, key: TextKey) -> Buffer {
  claim result.bytes() == text.bytes and result.key == key

  var stored = ""
  stored.reserve(text.size + 2 * usual_margin(text.size) + padding)
  stored.add(text)
  stored.add(blanks)
  Buffer { stored, margin: 0, key }
}

fn usual_margin(size: Int) -> Int { size / 256 }

pub inline fn Buffer.text(self) -> Str {
  claim result.bytes == @bytes()

  @stored[@margin..@stored.size - padding]
}

pub inline fn Buffer.padded(self) -> Str {
  claim is_padded(result, @bytes())

  @stored[@margin..]
}

pub spec fn is_padded(padded: [u8], text: [u8]) -> Bool {
  padded.size == text.size + padding
    and padded[..text.size] == text
    and every at in text.size..padded.size { padded[at] == ' ' }
}

// Replaces the bytes start..end of the text.
pub fn Buffer.replace_range(edit self, start: Int, end: Int, replacement: Str, edit head: Head) {
  proved require head.is_true_to(self) and 0 <= start <= end <= @bytes().size
  proved require @bytes().is_boundary(end)
  claim @bytes() == (old self).bytes()[..start] + replacement.bytes + (old self).bytes()[end..]
  claim @key == old @key and head.is_true_to(self)
  claim head.key == @key or identical(head, old head)

  if head.key == @key { head.text.truncate(start) }

  // Writing the front from its copy takes a little longer for each byte than moving the end does.
  size = @text().size
  is_front_shorter = start + start / 4 + min_size_for_margin < size - end
  if is_front_shorter and replacement.size != end - start {
    @move_front(start, end, replacement, edit head)
  } else {
    @stored.replace_range(@margin + start, @margin + end, replacement)
  }

  if @margin > 8 * usual_margin(size) + min_size_for_margin { @set_margin(usual_margin(size)) }
}

// Does the same for a buffer that has no Head. Its front has to be copied for each edit, so that's
// only moved if it's much the shorter side.
pub fn Buffer.replace_without_head(edit self, start: Int, end: Int, replacement: Str) {
  proved require 0 <= start <= end <= @bytes().size and @bytes().is_boundary(end)
  claim @bytes() == (old self).bytes()[..start] + replacement.bytes + (old self).bytes()[end..]

  if 8 * start < @text().size - end {
    var head = Head.new()
    @replace_range(start, end, replacement, edit head)
  } else {
    @stored.replace_range(@margin + start, @margin + end, replacement)
  }
}

fn Buffer.move_front(edit self, start: Int, end: Int, replacement: Str, edit head: Head) {
  proved require head.is_true_to(self) and 0 <= start <= end <= @bytes().size
  proved require @bytes().is_boundary(end) and (head.key != @key or head.text.size <= start)
  claim @bytes() == (old self).bytes()[..start] + replacement.bytes + (old self).bytes()[end..]
  claim @key == old @key and head.is_true_to(self)
  claim head.key == @key or identical(head, old head)

  growth = replacement.size - (end - start)
  if growth > @margin { @set_margin(growth + usual_margin(@text().size)) }

  // A terminal that drops its oldest line has no front to move, and leaves the head to others.
  margin = @margin - growth
  if start + replacement.size == 0 { return @start_at(margin) }

  if head.key != @key { head = Head { key: @key } }
  head.text.add(@text()[head.text.size..start])
  head.text.add(replacement)
  @start_at(margin)
  @stored.replace_range(margin, margin + head.text.size, head.text)
}

// Moves the start of the text to `margin`, and blanks the characters that it passes or splits.
fn Buffer.start_at(edit self, margin: Int) {
  proved require margin <= @stored.size - padding
  claim @margin == margin and @key == old @key and @stored.size == old @stored.size
  claim every kept in max(margin, old @margin)..@stored.size {
    if (old @stored).is_boundary(kept) { @stored.bytes[kept..] == (old @stored).bytes[kept..] }
  }

  if margin > @margin {
    var end = margin
    while not @stored.is_boundary(end) {
      invariant every at in margin..end { not @stored.is_boundary(at) }

      end += 1
    }

    @stored.replace_range(@margin, end, " ".repeat(end - @margin))
  }

  @margin = margin
}

fn Buffer.set_margin(edit self, margin: Int) {
  claim @bytes() == (old self).bytes() and @margin == margin and @key == old @key

  @stored.replace_range(0, @margin, " ".repeat(margin))
  @margin = margin
}
