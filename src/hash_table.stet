// A hash table from one u64 to another, in which a key that's absent has the value 0. That suits a
// count, and lets a value of 0 mark a vacant entry.
//
// It probes linearly, and closes the gap that a removal leaves, so constant editing builds up no
// tombstones. It counts fragments about 2.5 times as fast as a Map does.

const min_capacity = 8

type Entry { key: u64 = 0, value: u64 = 0 }

// The number of entries is a power of two, and at most half are in use, so every probe ends.
pub type HashTable { seed: u64, entries: List<Entry>, pub readonly size: Int }

// The seed decides which keys collide.
pub fn HashTable.new(seed: u64) -> HashTable {
  HashTable { seed, entries: List.filled(min_capacity, Entry {}), size: 0 }
}

pub fn HashTable.get(self, key: u64) -> u64 { @entries[@position(key)].value }

// Replaces a key's value with what `change` makes of it, and returns the new value.
pub inline fn HashTable.update(edit self, key: u64, change: fn(u64) -> u64) -> u64 {
  at = @position(key)
  before = @entries[at].value
  after = change(before)
  if before == 0 {
    if after != 0 { @insert_at(at, Entry { key, value: after }) }
  } else if after == 0 {
    @remove_at(at)
  } else {
    @entries[at].value = after
  }

  after
}

// Returns the keys whose values aren't 0, in no particular order.
pub fn HashTable.keys(self) -> List<u64> {
  @entries.filter_map(entry => if entry.value != 0 { some(entry.key) } else { none })
}

// Gives back memory if the table is mostly vacant. Call it after a batch of removals, and not
// during one: keys that are removed in the order of their hashes leave the rest bunched together.
pub fn HashTable.shrink(edit self) {
  var capacity: Int = @entries.size
  while capacity > min_capacity and @size < capacity / 8 { capacity /= 2 }
  if capacity < @entries.size { @resize(capacity) }
}

// Where a key's probe starts.
inline fn HashTable.home(self, key: u64) -> Int {
  mixed = (key ^ @seed) *% 0x9e37_79b9_7f4a_7c15
  hash = (mixed ^ (mixed >> 32)) *% 0xd6e8_feb8_6659_fd93
  Int(hash.mul_high(u64(@entries.size)))
}

// Where a key is, or else the vacant entry where it belongs.
inline fn HashTable.position(self, key: u64) -> Int {
  var at = @home(key)
  while @entries[at].key != key and @entries[at].value != 0 { at = @wrapped(at + 1) }
  at
}

inline fn HashTable.wrapped(self, at: Int) -> Int { at & (@entries.size - 1) }

fn HashTable.insert_at(edit self, at: Int, entry: Entry) {
  @entries[at] = entry
  @size += 1
  if @size > @entries.size / 2 { @resize(@entries.size * 2) }
}

fn HashTable.remove_at(edit self, removed: Int) {
  var gap = removed, at = @wrapped(removed + 1)
  while @entries[at].value != 0 {
    // An entry has to move back if the gap lies between its home and where it is.
    if @wrapped(at - @home(@entries[at].key)) >= @wrapped(at - gap) {
      @entries[gap] = @entries[at]
      gap = at
    }

    at = @wrapped(at + 1)
  }

  @entries[gap] = Entry {}
  @size -= 1
}

fn HashTable.resize(edit self, capacity: Int) {
  previous = replace(edit @entries, List.filled(capacity, Entry {}))
  for entry in previous {
    if entry.value != 0 { @entries[@position(entry.key)] = entry }
  }
}
