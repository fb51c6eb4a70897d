// Maps each fragment's bucket to a bitmask of the windows that have it. A window is known here by
// its slot, which is the number of its bit.
//
// A slot's bit is set exactly while its count for that bucket is above 0. The counts are kept apart
// from the masks, so a query reads only masks, and most edits write only counts.
import masks
import ./counts { Counts }
import ./fragments { bucket_count }

const group_size = 64

pub type Index {
  seed: u64,
  groups: List<List<u64>>,  // A mask for each bucket, for every 64 slots.
  counts: List<Counts>,     // For every slot.
}

pub fn Index.new(seed: u64) -> Index { Index { seed, groups: [], counts: [] } }

fn bit_of(slot: Size) -> u64 { u64(1) << (slot % group_size) }

// Adds an empty slot after the others.
pub fn Index.add_slot(edit self) {
  if @counts.size % group_size == 0 { @groups.push(List.filled(bucket_count, 0)) }
  @counts.push(Counts.new(@seed))
}

pub fn Index.add(edit self, slot: Size, text: Str) {
  edit counts = @counts[slot]
  edit group = @groups[slot / group_size]
  fragments.for_each(text, bucket => {
    if counts.increment(bucket) { group[bucket] |= bit_of(slot) }
  })
}

// The text has to be one whose fragments the slot has.
pub fn Index.remove(edit self, slot: Size, text: Str) {
  edit counts = @counts[slot]
  edit group = @groups[slot / group_size]
  fragments.for_each(text, bucket => {
    if counts.decrement(bucket) { group[bucket] &= ~bit_of(slot) }
  })
}

// Empties a slot, so that another window can have it.
pub fn Index.clear(edit self, slot: Size) {
  counts = replace(edit @counts[slot], Counts.new(@seed))
  counts.mark(edit @groups[slot / group_size], bit_of(slot), false)
}

// Replaces all of a slot's fragments with those that `count` adds to its counts.
pub fn Index.refill<Result>(edit self, slot: Size, count: fn(edit Counts) -> Result) -> Result {
  @clear(slot)
  counted = count(edit @counts[slot])
  @counts[slot].mark(edit @groups[slot / group_size], bit_of(slot), true)
  counted
}

// Returns the slots that have every fragment of every word. They may still lack a word, since its
// fragments can be scattered or share a bucket with others, and a short word has none.
pub fn Index.candidates(self, words: [Text]) -> List<Int> {
  claim is_rising(result)

  var slots = List<Int>()
  for number, group in @groups {
    invariant is_rising(slots) and every slot in slots { slot < number * group_size }

    first_slot = number * group_size
    unused_bits = max(first_slot + group_size - @counts.size, 0)
    var survivors = u64.max_value() >> unused_bits
    for word in words {
      fragments.for_each(word, bucket => { survivors &= group[bucket] })
    }

    spec var lane = 0
    while survivors != 0 {
      invariant 0 <= lane <= group_size and every below in 0..lane { not has_bit(survivors, below) }
      invariant is_rising(slots) and every slot in slots { slot < first_slot + lane }

      spec lane = masks.first_set_bit(survivors) + 1
      slots.push(first_slot + masks.first_set_bit(survivors))
      survivors = masks.clear_first_set_bit(survivors)
    }
  }

  slots
}

pub spec fn is_rising(slots: [Int]) -> Bool {
  every later in 0..slots.size {
    every earlier in 0..later { slots[earlier] < slots[later] }
  }
}
