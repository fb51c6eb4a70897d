// Finds the few places where a new version of a text differs from the old one.

// Each change moves the text that's kept, so past this many the rest is reported as one.
const max_changes = 32

// The texts are taken to be in step again where they share this many bytes.
const anchor_size = 32

// Replace `removed` bytes at `start` with `added`. The earlier changes have been made by then.
pub data Change { start: Int, removed: Int, added: Str }

// What `text` becomes when these changes are made to it in order.
pub spec fn changed(text: [u8], changes: [Change]) -> [u8] {
  Change { start, removed, added } = changes.last() else return text
  before = changed(text, changes[..changes.size - 1])
  if not 0 <= start <= start + removed <= before.size { return before }
  before[..start] + added.bytes + before[start + removed..]
}

// Returns changes that turn `before` into `after`. They aren't always the smallest that would.
pub fn between(before: Str, after: Str) -> List<Change> {
  from after
  claim changed(before, result) == after.bytes

  var changes = List<Change>(), old_rest = before, new_rest = after
  loop {
    spec done = after.size - new_rest.size

    invariant done >= 0 and new_rest.bytes == after.bytes[done..]
    invariant changed(before, changes) == after.bytes[..done] + old_rest.bytes

    same = old_rest.common_prefix(new_rest).size
    (old_rest, new_rest) = (old_rest[same..], new_rest[same..])
    if old_rest.is_empty() and new_rest.is_empty() { return changes }

    anchor = if changes.size < max_changes { next_anchor(old_rest, new_rest) } else { none }
    (old_end, new_end) = anchor else (old_rest.size, new_rest.size)
    kept = old_rest[..old_end].common_suffix(new_rest[..new_end]).size
    changes.push(Change {
      start: after.size - new_rest.size,
      removed: old_end - kept,
      added: new_rest[..new_end - kept],
    })

    (old_rest, new_rest) = (old_rest[old_end..], new_rest[new_end..])
  }
}

// Returns the change that replaces start..end of `text`, without what stays the same at each end.
pub fn narrowed(text: Str, start: Int, end: Int, replacement: Str) -> Change {
  from replacement
  require text.slice(start, end) is not none
  claim changed(text, [result]) == text.bytes[..start] + replacement.bytes + text.bytes[end..]

  same = text[start..end].common_prefix(replacement).size
  kept = text[start + same..end].common_suffix(replacement[same..]).size
  Change {
    start: start + same,
    removed: end - start - same - kept,
    added: replacement[same..replacement.size - kept],
  }
}

// Returns where a piece that the texts share starts in each, looking further on each try.
fn next_anchor(before: Str, after: Str) -> (Int, Int)? {
  for distance in [48, 256, 2048, 16_384] {
    start = after.first_bytes(distance).size
    if start + anchor_size > after.size { break }
    anchor = after[start..].first_bytes(anchor_size)
    if before.first_bytes(8 * distance).bytes.find_bytes(anchor) is some(at) { return (at, start) }
  }

  none
}
