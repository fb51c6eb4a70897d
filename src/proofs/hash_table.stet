// Why a probe finds every key that's in the table.
part of hash_table

spec fn is_capacity(size: Int) -> Bool { 0 < size <= 1 << 56 and size & (size - 1) == 0 }

spec fn share(entry: Entry, key: u64) -> Int {
  if entry.key == key { entry.value } else { 0 }
}

spec fn total(entries: [Entry], key: u64) -> Int { entries.sum(entry => share(entry, key)) }

spec fn home_of(seed: u64, key: u64, capacity: Int) -> Int {
  opaque

  claim 0 <= result < max(capacity, 1)

  if 0 < capacity <= 1 << 56 { home(seed, key, Size(capacity)) } else { 0 }
}

// `at` is one of from..to, which may wrap around the end of the table.
spec fn is_within(at: Int, from: Int, to: Int) -> Bool {
  if from <= to { from <= at < to } else { at >= from or at < to }
}

// A probe for the key gets as far as `at`.
spec fn is_passed_over(entries: [Entry], seed: u64, key: u64, at: Int) -> Bool {
  every earlier, entry in entries {
    if is_within(earlier, home_of(seed, key, entries.size), at) {
      entry.value != 0 and entry.key != key
    }
  }
}

spec fn is_place_for(entries: [Entry], seed: u64, key: u64, at: Int) -> Bool {
  0 <= at < entries.size
    and is_passed_over(entries, seed, key, at)
    and (entries[at].key == key or entries[at].value == 0)
}

spec fn are_reachable(entries: [Entry], seed: u64) -> Bool {
  are_keys_distinct(entries) and every at, entry in entries {
    entry.value == 0 or is_passed_over(entries, seed, entry.key, at)
  }
}

spec fn are_keys_distinct(entries: [Entry]) -> Bool {
  every later, entry in entries {
    every earlier in 0..later {
      entry.value == 0 or entries[earlier].value == 0 or entries[earlier].key != entry.key
    }
  }
}

// Every entry can be reached, except that the vacant `gap` may be in the way of those from `next`
// on.
spec fn is_being_closed(entries: [Entry], seed: u64, gap: Int, next: Int) -> Bool {
  0 <= gap < entries.size
    and 0 <= next < entries.size
    and entries[gap].value == 0
    and are_keys_distinct(entries)
    and every at, entry in entries {
      entry.value == 0 or every earlier, other in entries {
        if is_within(earlier, home_of(seed, entry.key, entries.size), at) {
          if earlier == gap {
            next != gap and not is_within(at, gap, next)
          } else {
            other.value != 0 and other.key != entry.key
          }
        }
      }
    }
}

spec fn after(at: Int, size: Int) -> Int {
  if at + 1 == size { 0 } else { at + 1 }
}

proof fn move_keeps_closing(entries: [Entry], seed: u64, gap: Int, at: Int) {
  require is_being_closed(entries, seed, gap, at), entries[at].value != 0
  require is_within(gap, home_of(seed, entries[at].key, entries.size), at)
  claim is_being_closed(
    entries.with_item_at(gap, entries[at]).with_item_at(at, Entry {}),
    seed,
    at,
    after(at, entries.size),
  )
}

proof fn skip_keeps_closing(entries: [Entry], seed: u64, gap: Int, at: Int) {
  require is_being_closed(entries, seed, gap, at), entries[at].value != 0
  require not is_within(gap, home_of(seed, entries[at].key, entries.size), at)
  claim is_being_closed(entries, seed, gap, after(at, entries.size))
}

proof fn gap_is_closed(entries: [Entry], seed: u64, gap: Int, at: Int) {
  require is_being_closed(entries, seed, gap, at), entries[at].value == 0
  claim are_reachable(entries, seed)
}
