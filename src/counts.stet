// How many of one window's fragments are in each bucket.
import masks
import cpu/simd512
import ./fragments { Bucket, bucket_count }
import ./hash_table { HashTable }

// With more buckets in use than this, a hash table is larger than a count for every bucket.
const max_sparse_size = 512

const max_dense = 0xffff

// A bucket's count is the sum of what the two tables have. `dense` is empty for a small window.
// Otherwise it fills first, and `sparse` has only what a full entry of it can't hold.
pub type Counts { dense: List<u16>, sparse: HashTable }

pub fn Counts.new(seed: u64) -> Counts { Counts { dense: [], sparse: HashTable.new(seed) } }

// Returns true if the bucket was empty.
pub inline fn Counts.increment(edit self, bucket: Bucket) -> Bool {
  if edit @dense.get(bucket) is some(count) and count < max_dense {
    count += 1
    return count == 1
  }

  @increment_sparse(bucket)
}

fn Counts.increment_sparse(edit self, bucket: Bucket) -> Bool {
  is_first = @sparse.update(bucket, count => count + 1) == 1 and @dense.is_empty()
  if @sparse.size > max_sparse_size { @make_dense() }
  is_first
}

// Returns true if that empties the bucket.
pub inline fn Counts.decrement(edit self, bucket: Bucket) -> Bool {
  if edit @dense.get(bucket) is some(count) and (count < max_dense or @sparse.get(bucket) == 0) {
    count = count.checked_sub(1) else panic("only text that was added is removed")
    return count == 0
  }

  remaining = @sparse.update(bucket, count => {
    count.checked_sub(1) else panic("only text that was added is removed")
  })

  @sparse.shrink()
  remaining == 0 and @dense.is_empty()
}

// Adds `count_in(bucket)` to every bucket. It's given an Int, since making a Bucket of that would
// keep the loop from using vectors.
pub inline fn Counts.add_all(edit self, count_in: fn(Int) -> u16) {
  @make_dense()
  edit dense = @dense[..bucket_count]
  for first in 0..bucket_count by 32 {
    var room = [u16(0); 32], added = [u16(0); 32]
    for lane in 0..32 { room[lane] = max_dense - dense[first + lane] }
    for lane in 0..32 { added[lane] = count_in(first + lane) }
    for lane in 0..32 {
      dense[first + lane] = max_dense - room[lane].saturating_sub(added[lane])
    }

    var overflows = masks.bitmask_x32(lane => added[lane] > room[lane])
    while overflows != 0 {
      lane = masks.first_set_bit(overflows)
      excess = added[lane] - room[lane]
      _ = @sparse.update(u64(first + lane), count => count + excess)
      overflows &= overflows - 1
    }
  }
}

fn Counts.make_dense(edit self) {
  if not @dense.is_empty() { return }

  @dense = List.filled(bucket_count, 0)
  for key in @sparse.keys() {
    moved = min(@sparse.get(key), max_dense)
    @dense[Int(key)] = u16(moved)
    _ = @sparse.update(key, count => count - moved)
  }

  @sparse.shrink()
}

// Sets `bit` in the mask of each bucket that has a fragment, or clears it if `is_set` is false.
pub simd fn Counts.mark(self, edit group: [u64], bit: u64, is_set: Bool) {
  require group.size == bucket_count

  simd512.enable()
  wanted = if is_set { bit } else { 0 }
  if @dense.size == bucket_count {
    for bucket, count in @dense {
      group[bucket] = (group[bucket] & ~bit) | if count > 0 { wanted } else { 0 }
    }
  } else {
    for key in @sparse.keys() { group[Int(key)] = (group[Int(key)] & ~bit) | wanted }
  }
}
