// Edits a field whose fragments are in the index, and keeps the two in step.
import ./buffer { Head }
import ./changes { Change }
import ./field { Field }
import ./fragments { Bucket, count_in }
import ./index { Index }
import ./proofs/folding
import ./source_map { Revision }

// Every edit comes through here, which keeps the index in step with the text.
pub inline fn apply(
  edit field: Field,
  edit index: Index,
  edit head: Head,
  slot: Size,
  change: Change,
) {
  proved require head.is_true_to(field.original)
  claim folding.is_range((old field).bytes(), change.start, change.start + change.removed)
  claim field.bytes()
    == (old field).bytes()[..change.start]
      + change.added.bytes
      + (old field).bytes()[change.start + change.removed..]
  claim keeps_head(field, head, old field, old head)
  claim keeps_counts(field, index, slot, old field, old index)

  Change { start, removed, added } = change
  leaving = fragments.touched_by(field.text(), start, start + removed)
  proof fragments.counts_split(leaving, field.bytes(), start, start + removed)
  index.remove(slot, leaving)
  field.replace_range(start, start + removed, added, edit head)
  arriving = fragments.touched_by(field.text(), start, start + added.size)
  proof fragments.counts_split(arriving, field.bytes(), start, start + added.size)
  index.add(slot, arriving)
}

// A revision has whole sections, of which only a few bytes are usually new.
pub fn revise(
  edit field: Field,
  edit index: Index,
  edit head: Head,
  slot: Size,
  revision: Revision,
) {
  proved require head.is_true_to(field.original)
  claim revision.turns((old field).bytes(), field.bytes())
  claim keeps_head(field, head, old field, old head)
  claim keeps_counts(field, index, slot, old field, old index)

  change = changes.narrowed(field.text(), revision.start, revision.end, revision.text)
  apply(edit field, edit index, edit head, slot, change)
}

// After an edit of a field, the head is a true copy of it, or else is as it was.
pub spec fn keeps_head(field: Field, head: Head, old_field: Field, old_head: Head) -> Bool {
  field.original.key == old_field.original.key
    and head.is_true_to(field.original)
    and (head.key == field.original.key or identical(head, old_head))
}

// The slot's counts have changed just as the field's fragments have, and no other slot's have.
pub spec fn keeps_counts(
  field: Field,
  index: Index,
  slot: Int,
  old_field: Field,
  old_index: Index,
) -> Bool {
  index.changed_only(slot, old_index) and every bucket: Bucket {
    index.count(slot, bucket) - count_in(field.bytes(), bucket)
      == old_index.count(slot, bucket) - count_in(old_field.bytes(), bucket)
  }
}
