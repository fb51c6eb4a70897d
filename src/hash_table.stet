// A hash table from one u64 to another, in which a key that's absent has the value 0. That suits a
// count, and lets a value of 0 mark a vacant entry.
//
// It probes linearly, and closes the gap that a removal leaves, so constant editing builds up no
// tombstones. It counts fragments about 2.5 times as fast as a Map does.

part proofs/hash_table

const min_capacity = 8

type Entry { key: u64 = 0, value: u64 = 0 }

// The number of entries is a power of two, and at most half are in use, so every probe ends.
pub type HashTable { seed: u64, entries: List<Entry>, pub readonly size: Int }
  claim is_capacity(@entries.size)
  claim are_reachable(@entries, @seed)

// The value that the table holds for a key.
pub spec fn HashTable.value_of(self, key: u64) -> Int {
  claim result >= 0

  total(@entries, key)
}

// The seed decides which keys collide.
pub fn HashTable.new(seed: u64) -> HashTable {
  claim every key: u64 { result.value_of(key) == 0 }

  HashTable { seed, entries: List.filled(min_capacity, Entry {}), size: 0 }
}

pub fn HashTable.get(self, key: u64) -> u64 {
  claim result == @value_of(key)

  @entries[position(@entries, @seed, key)].value
}

// Replaces a key's value with what `change` makes of it, and returns the new value.
pub inline fn HashTable.update(edit self, key: u64, change: fn(u64) -> u64) -> u64 {
  claim result == change(u64((old self).value_of(key))) and @value_of(key) == result
  claim every other: u64 {
    other == key or @value_of(other) == (old self).value_of(other)
  }

  at = position(@entries, @seed, key)
  before = @entries[at].value
  after = change(before)
  if before == 0 {
    if after != 0 { @insert_at(at, Entry { key, value: after }) }
  } else if after == 0 {
    @remove_at(at)
  } else {
    @entries[at].value = after
  }

  after
}

// Returns the keys whose values aren't 0, in no particular order.
pub fn HashTable.keys(self) -> List<u64> {
  claim every key: u64 { result.has(key) == (@value_of(key) > 0) }

  @entries.filter_map(entry => if entry.value != 0 { some(entry.key) } else { none })
}

// Gives back memory if the table is mostly vacant. Call it after a batch of removals, and not
// during one: keys that are removed in the order of their hashes leave the rest bunched together.
pub fn HashTable.shrink(edit self) {
  claim every key: u64 { @value_of(key) == (old self).value_of(key) }

  var capacity: Int = @entries.size
  while capacity > min_capacity and @size < capacity / 8 { capacity /= 2 }

  if capacity < @entries.size { @resize(capacity) }
}

// Where a key's probe starts.
inline fn home(seed: u64, key: u64, capacity: Size) -> Int {
  claim 0 <= result < max(capacity, 1)

  mixed = (key ^ seed) *% 0x9e37_79b9_7f4a_7c15
  hash = (mixed ^ (mixed >> 32)) *% 0xd6e8_feb8_6659_fd93
  Int(hash.mul_high(u64(capacity)))
}

// Where a key is, or else the vacant entry where it belongs.
inline fn position(entries: [Entry], seed: u64, key: u64) -> Int {
  proved require is_capacity(entries.size) and are_reachable(entries, seed)
  claim is_place_for(entries, seed, key, result) and entries[result].value == total(entries, key)

  var at = home(seed, key, entries.size)
  while entries[at].key != key and entries[at].value != 0 {
    invariant 0 <= at < entries.size and is_passed_over(entries, seed, key, at)

    at = wrapped(at + 1, entries.size)
  }

  at
}

inline fn wrapped(at: Int, capacity: Size) -> Int {
  proved require is_capacity(capacity) and -capacity <= at <= capacity
  claim result == if at < 0 { at + capacity } else if at == capacity { 0 } else { at }

  at & (capacity - 1)
}

fn HashTable.insert_at(edit self, at: Int, entry: Entry) {
  proved require is_place_for(@entries, @seed, entry.key, at) and @entries[at].value == 0
  claim every key: u64 {
    @value_of(key) == (old self).value_of(key) + share(entry, key)
  }

  @entries[at] = entry
  @size += 1
  if @size > @entries.size / 2 { @resize(@entries.size * 2) }
}

fn HashTable.remove_at(edit self, removed: Int) {
  proved require 0 <= removed < @entries.size
  claim every key: u64 {
    @value_of(key) == (old self).value_of(key) - share((old @entries)[removed], key)
  }

  capacity = @entries.size
  var gap = removed, at = wrapped(removed + 1, capacity)
  @entries[gap] = Entry {}
  while @entries[at].value != 0 {
    invariant @entries.size == capacity and @seed == old @seed
    invariant is_being_closed(@entries, @seed, gap, at)
    invariant every key: u64 {
      total(@entries, key) == total(old @entries, key) - share((old @entries)[removed], key)
    }

    // An entry has to move back if the gap lies between its home and where it is.
    from_home = wrapped(at - home(@seed, @entries[at].key, capacity), capacity)
    if from_home >= wrapped(at - gap, capacity) {
      proof move_keeps_closing(@entries, @seed, gap, at)
      @entries[gap] = @entries[at]
      @entries[at] = Entry {}
      gap = at
    } else {
      proof skip_keeps_closing(@entries, @seed, gap, at)
    }

    at = wrapped(at + 1, capacity)
  }

  proof gap_is_closed(@entries, @seed, gap, at)
  @size -= 1
}

fn HashTable.resize(edit self, capacity: Int) {
  proved require is_capacity(capacity)
  claim every key: u64 { @value_of(key) == (old self).value_of(key) }

  var entries = List.filled(capacity, Entry {})
  for done, entry in @entries {
    invariant every key: u64 { total(entries, key) == total(@entries[..done], key) }

    if entry.value == 0 { continue }
    at = position(entries, @seed, entry.key)
    entries[at] = entry
  }

  @entries = entries
}
