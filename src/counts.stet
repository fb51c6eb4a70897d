// How many of one window's fragments are in each bucket.
import masks
import cpu/simd512
import ./fragments { Bucket, bucket_count }
import ./hash_table { HashTable }

// With more buckets in use than this, a hash table is larger than a count for every bucket.
const max_sparse_size = 512

const max_dense = 0xffff

// A bucket's count is the sum of what the two tables have. `dense` is empty for a small window.
// Otherwise it fills first, and `sparse` has only what a full entry of it can't hold.
pub type Counts { dense: List<u16>, sparse: HashTable }
  claim @dense.is_empty() or @dense.size == bucket_count
  claim every bucket, count in @dense { count == max_dense or @sparse.value_of(u64(bucket)) == 0 }

pub spec fn Counts.of(self, bucket: Bucket) -> Int {
  claim result >= 0

  (@dense.get(bucket) else 0) + @sparse.value_of(bucket)
}

pub fn Counts.new(seed: u64) -> Counts {
  claim every bucket: Bucket { result.of(bucket) == 0 }

  Counts { dense: [], sparse: HashTable.new(seed) }
}

// Returns true if the bucket was empty.
pub inline fn Counts.increment(edit self, bucket: Bucket) -> Bool {
  claim every other: Bucket { @of(other) == (old self).of(other) + Int(other == bucket) }
  claim result == (@of(bucket) == 1)

  if edit @dense.get(bucket) is some(count) and count < max_dense {
    count += 1
    return count == 1
  }

  @increment_sparse(bucket)
}

fn Counts.increment_sparse(edit self, bucket: Bucket) -> Bool {
  proved require @dense.is_empty() or @dense[bucket] == max_dense
  claim every other: Bucket { @of(other) == (old self).of(other) + Int(other == bucket) }
  claim result == (@of(bucket) == 1)

  is_first = @sparse.update(bucket, count => count + 1) == 1 and @dense.is_empty()
  if @sparse.size > max_sparse_size { @make_dense() }
  is_first
}

// Returns true if that empties the bucket.
pub inline fn Counts.decrement(edit self, bucket: Bucket) -> Bool {
  claim every other: Bucket { @of(other) == (old self).of(other) - Int(other == bucket) }
  claim result == (@of(bucket) == 0)

  if edit @dense.get(bucket) is some(count) and (count < max_dense or @sparse.get(bucket) == 0) {
    count = count.checked_sub(1) else panic("only text that was added is removed")
    return count == 0
  }

  remaining = @sparse.update(bucket, count => {
    count.checked_sub(1) else panic("only text that was added is removed")
  })

  @sparse.shrink()
  remaining == 0 and @dense.is_empty()
}

// Adds `count_in(bucket)` to every bucket. It's given an Int, since making a Bucket of that would
// keep the loop from using vectors.
pub inline fn Counts.add_all(edit self, count_in: fn(Int) -> u16) {
  claim every bucket: Bucket { @of(bucket) == (old self).of(bucket) + count_in(bucket) }

  @make_dense()
  spec before = self
  edit dense = @dense[..bucket_count]
  for first in 0..bucket_count by 32 {
    invariant every bucket: Bucket {
      dense[bucket] + @sparse.value_of(bucket)
        == before.of(bucket) + if bucket < first { count_in(bucket) } else { 0 }
    }

    var room = [u16(0); 32], added = [u16(0); 32]
    for lane in 0..32 { room[lane] = max_dense - dense[first + lane] }
    for lane in 0..32 { added[lane] = count_in(first + lane) }
    for lane in 0..32 {
      dense[first + lane] = max_dense - room[lane].saturating_sub(added[lane])
    }

    var overflows = masks.bitmask_x32(lane => added[lane] > room[lane])
    while overflows != 0 {
      invariant every bucket: Bucket {
        dense[bucket] + @sparse.value_of(bucket) + excess_of(bucket - first, overflows, added, room)
          == before.of(bucket) + if bucket < first + 32 { count_in(bucket) } else { 0 }
      }

      lane = masks.first_set_bit(overflows)
      excess = added[lane] - room[lane]
      _ = @sparse.update(u64(first + lane), count => count + excess)
      overflows = u32.wrap(masks.clear_first_set_bit(overflows))
    }
  }
}

// What a lane still has to add to the sparse table.
spec fn excess_of(lane: Int, overflows: u32, added: [u16; 32], room: [u16; 32]) -> Int {
  if 0 <= lane < 32 and has_bit(overflows, lane) { added[lane] - room[lane] } else { 0 }
}

fn Counts.make_dense(edit self) {
  claim @dense.size == bucket_count
  claim every bucket: Bucket { @of(bucket) == (old self).of(bucket) }

  if not @dense.is_empty() { return }

  @dense = List.filled(bucket_count, 0)
  keys = @sparse.keys()
  for done, key in keys {
    invariant every bucket: Bucket {
      @dense[bucket] + @sparse.value_of(bucket) == (old self).of(bucket)
        and (@dense[bucket] == max_dense
          or @sparse.value_of(bucket) == 0
          or keys[done..].has(bucket))
    }

    moved = min(@sparse.get(key), max_dense - @dense[Int(key)])
    @dense[Int(key)] += u16(moved)
    _ = @sparse.update(key, count => count - moved)
  }

  @sparse.shrink()
}

// Sets `bit` in the mask of each bucket that has a fragment, or clears it if `is_set` is false.
pub simd fn Counts.mark(self, edit group: [u64], bit: u64, is_set: Bool) {
  require group.size == bucket_count
  claim every bucket: Bucket {
    is_marked(group[bucket], (old group)[bucket], bit, is_set, @of(bucket))
  }

  simd512.enable()
  wanted = if is_set { bit } else { 0 }
  if @dense.size == bucket_count {
    for bucket, count in @dense {
      group[bucket] = (group[bucket] & ~bit) | if count > 0 { wanted } else { 0 }
    }
  } else {
    keys = @sparse.keys()
    for done, key in keys {
      invariant every bucket: Bucket {
        before = (old group)[bucket]
        group[bucket] == if keys[..done].has(bucket) { (before & ~bit) | wanted } else { before }
      }

      group[Int(key)] = (group[Int(key)] & ~bit) | wanted
    }
  }
}

// If a bucket has no fragments, its bit may be cleared or left alone.
pub spec fn is_marked(mask: u64, before: u64, bit: u64, is_set: Bool, count: Int) -> Bool {
  if count == 0 { return mask == before or mask == before & ~bit }
  mask == (before & ~bit) | if is_set { bit } else { 0 }
}
