// Maps each fragment's bucket to a bitmask of the windows that have it. A window is known here by
// its slot, which is the number of its bit.
//
// A slot's bit is set exactly while its count for that bucket is above 0. The counts are kept apart
// from the masks, so a query reads only masks, and most edits write only counts.
part proofs/index

import masks
import ./counts { Counts }
import ./fragments { Bucket, bucket_count, count_in }

const group_size = 64

pub type Index {
  seed: u64,
  groups: List<List<u64>>,  // A mask for each bucket, for every 64 slots.
  counts: List<Counts>,     // For every slot.
}
  claim @counts.size <= @groups.size * group_size < @counts.size + group_size
  claim every group in @groups { group.size == bucket_count }
  claim every slot in 0..@groups.size * group_size {
    every bucket: Bucket {
      is_set(@groups, slot, bucket) == (count_at(@counts, slot, bucket) > 0)
    }
  }

spec fn is_set(groups: [List<u64>], slot: Int, bucket: Bucket) -> Bool {
  has_bit(groups.get(slot / group_size)?.get(bucket) else 0, slot % group_size)
}

spec fn count_at(counts: [Counts], slot: Int, bucket: Bucket) -> Int {
  if 0 <= slot < counts.size { counts[slot].of(bucket) } else { 0 }
}

// How many of a slot's fragments are in a bucket.
pub spec fn Index.count(self, slot: Int, bucket: Bucket) -> Int { count_at(@counts, slot, bucket) }

pub spec fn Index.slot_count(self) -> Int { @counts.size }

// No slot but this one has changed.
pub spec fn Index.changed_only(self, slot: Int, before: Index) -> Bool {
  @counts.size == before.counts.size and every other in 0..@counts.size {
    other == slot or identical(@counts[other], before.counts[other])
  }
}

pub fn Index.new(seed: u64) -> Index {
  claim result.slot_count() == 0

  Index { seed, groups: [], counts: [] }
}

fn bit_of(slot: Size) -> u64 { u64(1) << (slot % group_size) }

// Adds an empty slot after the others.
pub fn Index.add_slot(edit self) {
  claim @slot_count() == (old self).slot_count() + 1
  claim every slot in 0..@slot_count() {
    every bucket: Bucket { @count(slot, bucket) == (old self).count(slot, bucket) }
  }

  if @counts.size % group_size == 0 { @groups.push(List.filled(bucket_count, 0)) }
  @counts.push(Counts.new(@seed))
}

pub fn Index.add(edit self, slot: Size, text: Str) {
  claim every bucket: Bucket {
    @count(slot, bucket) == (old self).count(slot, bucket) + count_in(text, bucket)
  }

  claim @changed_only(slot, old self)

  edit counts = @counts[slot]
  edit group = @groups[slot / group_size]
  spec (old_counts, old_group) = (counts, group)
  for fragment in fragments.of(text) {
    invariant is_in_step(group, old_group, slot, counts)
    invariant every bucket: Bucket {
      counts.of(bucket) + _rest.buckets().count_of(bucket)
        == old_counts.of(bucket) + count_in(text, bucket)
    }

    if counts.increment(fragment.bucket) { group[fragment.bucket] |= bit_of(slot) }
  }
}

// The text has to be one whose fragments the slot has.
pub fn Index.remove(edit self, slot: Size, text: Str) {
  claim every bucket: Bucket {
    @count(slot, bucket) == (old self).count(slot, bucket) - count_in(text, bucket)
  }

  claim @changed_only(slot, old self)

  edit counts = @counts[slot]
  edit group = @groups[slot / group_size]
  spec (old_counts, old_group) = (counts, group)
  for fragment in fragments.of(text) {
    invariant is_in_step(group, old_group, slot, counts)
    invariant every bucket: Bucket {
      counts.of(bucket) - _rest.buckets().count_of(bucket)
        == old_counts.of(bucket) - count_in(text, bucket)
    }

    if counts.decrement(fragment.bucket) { group[fragment.bucket] &= ~bit_of(slot) }
  }
}

// Returns empty counts, for `refill`.
pub fn Index.new_counts(self) -> Counts {
  claim every bucket: Bucket { result.of(bucket) == 0 }

  Counts.new(@seed)
}

// Empties a slot, so that another window can have it.
pub fn Index.clear(edit self, slot: Size) {
  claim every bucket: Bucket { @count(slot, bucket) == 0 }
  claim @changed_only(slot, old self) and slot < @slot_count()

  counts = replace(edit @counts[slot], Counts.new(@seed))
  counts.mark(edit @groups[slot / group_size], bit_of(slot), false)
}

// Replaces all of a slot's fragments with those in `counts`.
pub fn Index.refill(edit self, slot: Size, take counts: Counts) {
  claim every bucket: Bucket { @count(slot, bucket) == counts.of(bucket) }
  claim @changed_only(slot, old self)

  @clear(slot)
  counts.mark(edit @groups[slot / group_size], bit_of(slot), true)
  @counts[slot] = counts
}

// Returns the slots that have every fragment of every word. They may still lack a word, since its
// fragments can be scattered or share a bucket with others, and a short word has none.
pub fn Index.candidates(self, words: [Text]) -> List<Int> {
  claim is_rising(result)
  claim every slot in 0..@slot_count() {
    if @has_fragments(slot, words) { result.has(slot) }
  }

  var slots = List<Int>()
  for number, group in @groups {
    first_slot = number * group_size
    unused_bits = max(first_slot + group_size - @counts.size, 0)
    var survivors = u64.max_value() >> unused_bits
    for word in words {
      // A slot that has all of the fragments is never ruled out.
      invariant @keeps_matches(survivors, first_slot, words)

      for fragment in fragments.of(word) {
        prove @keeps_matches(group[fragment.bucket], first_slot, words) by {
          mask_keeps_matches(self, number, words, word, fragment.bucket)
        }

        survivors &= group[fragment.bucket]
      }
    }

    spec var lane = 0
    while survivors != 0 {
      invariant 0 <= lane <= group_size and every below in 0..lane { not has_bit(survivors, below) }
      invariant is_rising(slots) and every slot in slots { slot < first_slot + lane }
      invariant every slot in 0..min(first_slot + group_size, @counts.size) {
        if @has_fragments(slot, words) { slots.has(slot) or has_bit(survivors, slot - first_slot) }
      }

      spec lane = masks.first_set_bit(survivors) + 1
      slots.push(first_slot + masks.first_set_bit(survivors))
      survivors = masks.clear_first_set_bit(survivors)
    }
  }

  slots
}

pub spec fn Index.has_fragments(self, slot: Int, words: [Text]) -> Bool {
  every word in words {
    every bucket: Bucket {
      if count_in(word, bucket) > 0 { @count(slot, bucket) > 0 }
    }
  }
}

pub spec fn is_rising(slots: [Int]) -> Bool {
  every later in 0..slots.size {
    every earlier in 0..later { slots[earlier] < slots[later] }
  }
}
