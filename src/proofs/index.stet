// Why the masks agree with the counts, and rule out no slot that has a query's fragments.
part of index

// The slot's bits agree with its counts, and the other slots' bits are as they were.
spec fn is_in_step(group: [u64], before: [u64], slot: Int, counts: Counts) -> Bool {
  group.size == bucket_count and before.size == bucket_count and every bucket: Bucket {
    every lane in 0..group_size {
      has_bit(group[bucket], lane)
        == if lane == slot % group_size {
          counts.of(bucket) > 0
        } else {
          has_bit(before[bucket], lane)
        }
    }
  }
}

spec fn Index.keeps_matches(self, mask: u64, first_slot: Int, words: [Text]) -> Bool {
  every slot in first_slot..min(first_slot + group_size, @counts.size) {
    if @has_fragments(slot, words) { has_bit(mask, slot - first_slot) }
  }
}

proof fn mask_keeps_matches(index: Index, group: Int, words: [Text], word: Text, bucket: Bucket) {
  require 0 <= group < index.groups.size, words.has(word), count_in(word, bucket) > 0
  claim index.keeps_matches(index.groups[group][bucket], group * group_size, words)
}
