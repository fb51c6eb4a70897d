// Why a sieve stays in step with its text.
part of sieve

// This is `bound`, with exact arithmetic.
spec fn Chunk.edge(self, block: Int) -> Int { @start + @bounds[block.clamp(0, blocks_in_chunk)] }

spec fn Chunk.has(self, grid: Grid, block: Int, mark: Mark) -> Bool {
  match mark {
    :bucket(bucket) => has_bit(grid.cell(bucket, @column), block)
    :script(bit) => has_bit(@scripts, bit)
  }
}

// The block has every mark of from..to.
spec fn Chunk.has_marks(self, grid: Grid, text: [u8], block: Int, from: Int, to: Int) -> Bool {
  every mark: Mark {
    if shows(text, from, to, mark) { @has(grid, block, mark) }
  }
}

spec fn Chunk.covers_block(self, grid: Grid, text: [u8], block: Int) -> Bool {
  (from, to) = (@edge(block), @edge(block + 1))
  from == to or @has_marks(grid, text, block, from, to + overlap)
}

// The block has the marks that it needs, but for those that the new text at start..end touches.
spec fn Chunk.nearly_covers_block(
  self,
  grid: Grid,
  text: [u8],
  block: Int,
  start: Int,
  end: Int,
) -> Bool {
  (from, to) = (@edge(block), @edge(block + 1))
  from == to
    or @has_marks(grid, text, block, from, min(start, to + overlap))
      and (end >= to or @has_marks(grid, text, block, max(end, from), to + overlap))
}

spec fn Chunk.is_cut_at_chars(self, text: [u8]) -> Bool {
  every block in 0..blocks_in_chunk + 1 { text.is_boundary(@edge(block)) }
}

spec fn Chunk.covers(self, grid: Grid, text: [u8]) -> Bool {
  @is_cut_at_chars(text) and every block in 0..blocks_in_chunk { @covers_block(grid, text, block) }
}

spec fn Chunk.nearly_covers(self, grid: Grid, text: [u8], start: Int, end: Int) -> Bool {
  @is_cut_at_chars(text)
    and every block in 0..blocks_in_chunk { @nearly_covers_block(grid, text, block, start, end) }
}

spec fn Chunk.is_cut_like(self, other: Chunk) -> Bool {
  @start == other.start and @bounds == other.bounds
}

// It has the same blocks as `before`, and all of their marks.
spec fn Chunk.includes(self, grid: Grid, before: Chunk, old_grid: Grid) -> Bool {
  @is_cut_like(before) and every block in 0..blocks_in_chunk {
    every mark: Mark {
      if before.has(old_grid, block, mark) { @has(grid, block, mark) }
    }
  }
}

// The chunks follow each other from `start` to `end`.
spec fn tiles(chunks: [Chunk], start: Int, end: Int) -> Bool {
  if chunks.size == 0 { return start == end }
  chunks[0].start == start
    and chunks[chunks.size - 1].edge(blocks_in_chunk) == end
    and every next in 1..chunks.size {
      chunks[next - 1].edge(blocks_in_chunk) == chunks[next].start
    }
}

spec fn are_in_order(chunks: [Chunk]) -> Bool {
  every later in 0..chunks.size {
    every earlier in 0..later { chunks[earlier].edge(blocks_in_chunk) <= chunks[later].start }
  }
}

// Each chunk has a column of its own.
spec fn are_placed(chunks: [Chunk], grid: Grid) -> Bool {
  every later in 0..chunks.size {
    grid.is_in_use(chunks[later].column)
      and every earlier in 0..later { chunks[earlier].column != chunks[later].column }
  }
}

spec fn are_sound(chunks: [Chunk], grid: Grid, text: [u8]) -> Bool {
  are_placed(chunks, grid) and every chunk in chunks { chunk.covers(grid, text) }
}

spec fn is_built_for(chunks: [Chunk], grid: Grid, text: [u8]) -> Bool {
  are_sound(chunks, grid, text) and tiles(chunks, 0, text.size)
}

proof fn tiles_are_in_order(chunks: [Chunk], start: Int, end: Int) {
  require tiles(chunks, start, end)
  claim are_in_order(chunks) and start <= end
  claim every chunk in chunks { start <= chunk.start and chunk.edge(blocks_in_chunk) <= end }

  if chunks.size > 0 {
    tiles_are_in_order(chunks[..chunks.size - 1], start, chunks[chunks.size - 1].start)
  }
}

proof fn stays_covering(
  chunk: Chunk,
  grid: Grid,
  before: Chunk,
  old_grid: Grid,
  text: [u8],
  start: Int,
  end: Int,
) {
  require chunk.includes(grid, before, old_grid)
  claim if before.covers(old_grid, text) { chunk.covers(grid, text) }
  claim if before.nearly_covers(old_grid, text, start, end) {
    chunk.nearly_covers(grid, text, start, end)
      and (chunk.covers(grid, text)
        or start < chunk.edge(blocks_in_chunk) + overlap and chunk.start < end)
  }
}

proof fn stay_sound(chunks: [Chunk], grid: Grid, old_grid: Grid, text: [u8]) {
  require are_sound(chunks, old_grid, text), grid.keeps(old_grid)
  claim are_sound(chunks, grid, text)
}

// Building chunks.

// The chunks are right, but there are none for start..end, which comes before the chunk `at`.
spec fn has_hole(chunks: [Chunk], grid: Grid, text: [u8], at: Int, start: Int, end: Int) -> Bool {
  0 <= at <= chunks.size
    and is_range(text, start, end)
    and are_sound(chunks, grid, text)
    and tiles(chunks[..at], 0, start)
    and tiles(chunks[at..], end, text.size)
}

spec fn have_same_bits(chunks: [Chunk], grid: Grid, before: [Chunk], old_grid: Grid) -> Bool {
  chunks.size == before.size
    and are_placed(chunks, grid)
    and every number, chunk in chunks { chunk.includes(grid, before[number], old_grid) }
}

proof fn same_bits_keep_hole(
  chunks: [Chunk],
  grid: Grid,
  before: [Chunk],
  old_grid: Grid,
  text: [u8],
  at: Int,
  start: Int,
  end: Int,
) {
  require has_hole(before, old_grid, text, at, start, end)
  require have_same_bits(chunks, grid, before, old_grid)
  claim has_hole(chunks, grid, text, at, start, end)

  prove every number, chunk in chunks { chunk.covers(grid, text) } by {
    stays_covering(chunk, grid, before[number], old_grid, text, 0, 0)
  }
}

proof fn fills_hole(
  chunks: [Chunk],
  added: [Chunk],
  grid: Grid,
  text: [u8],
  at: Int,
  start: Int,
  end: Int,
) {
  require has_hole(chunks, grid, text, at, start, end)
  require tiles(added, start, end), are_sound(added, grid, text)
  require every chunk in chunks {
    every other in added { chunk.column != other.column }
  }

  claim is_built_for(chunks[..at] + added + chunks[at..], grid, text)
}

// Only the last block with any text may be shorter than the overlap.
spec fn Chunk.has_long_blocks(self) -> Bool {
  every block in 0..blocks_in_chunk {
    @edge(block) + overlap <= @edge(block + 1) or @edge(block + 1) == @edge(blocks_in_chunk)
  }
}

spec fn is_empty(tally: Tally) -> Bool {
  every bucket: Bucket { tally[bucket] == 0 }
}

spec fn is_tail(tail: [u16], codes: [u16]) -> Bool {
  tail.size <= codes.size and codes[codes.size - tail.size..] == tail
}

// A tally's entry has gained this count and these bits, and has lost none.
spec fn is_raised(entry: u32, before: u32, count: Int, bits: u32) -> Bool {
  entry >> count_shift == (before >> count_shift) + count and every bit in 0..count_shift {
    if has_bit(before, bit) or has_bit(bits, bit) { has_bit(entry, bit) }
  }
}

spec fn is_tallied(
  tally: Tally,
  before: Tally,
  buckets: [Bucket],
  long_buckets: [Bucket],
  bits: u32,
) -> Bool {
  every bucket: Bucket {
    is_found = buckets.has(bucket) or long_buckets.has(bucket)
    is_raised(
      tally[bucket],
      before[bucket],
      buckets.count_of(bucket),
      if is_found { bits } else { 0 },
    )
  }
}

// The block's bit is set, in a cell of the column or in the tally of the blocks from `first`.
spec fn is_noted(cell: u64, entry: u32, first: Int, block: Int) -> Bool {
  has_bit(cell, block)
    or first - 1 <= block < first + blocks_in_tally and has_bit(entry, block - first + 1)
}

spec fn is_drained(cell: u64, before: u64, entry: u32, first: Int) -> Bool {
  every block in 0..blocks_in_chunk {
    if is_noted(before, entry, first, block) { has_bit(cell, block) }
  }
}

// The first `count` blocks have been read.
spec fn Chunk.has_read(
  self,
  text: [u8],
  count: Int,
  reader: Reader,
  before: Reader,
  scripts: u64,
) -> Bool {
  if @edge(count) > text.size { return false }
  codes = codes_of(text[@start..@edge(count)])
  reader.seen == before.seen + codes and fragments.adds_scripts(scripts, 0, codes)
}

// Each fragment that has been read is in the counts or in the tally.
spec fn keeps_count(
  counts: Counts,
  tally: Tally,
  reader: Reader,
  old_counts: Counts,
  old_reader: Reader,
) -> Bool {
  every bucket: Bucket {
    counts.of(bucket) + (tally[bucket] >> count_shift) - buckets_of(reader.seen).count_of(bucket)
      == old_counts.of(bucket) - buckets_of(old_reader.seen).count_of(bucket)
  }
}

// Each of the first `count` blocks has the buckets that it needs from the text of those blocks.
spec fn Chunk.has_noted(
  self,
  text: [u8],
  count: Int,
  column: [u64; bucket_count],
  tally: Tally,
  first: Int,
) -> Bool {
  every block in 0..count {
    every bucket: Bucket {
      if shows(text, @edge(block), min(@edge(block + 1) + overlap, @edge(count)), :bucket(bucket)) {
        is_noted(column[bucket], tally[bucket], first, block)
      }
    }
  }
}

// The tally has gained what this block needs from its text, and what the block before it does.
spec fn Chunk.has_tallied(
  self,
  text: [u8],
  block: Int,
  tally: Tally,
  before: Tally,
  first: Int,
) -> Bool {
  (previous, from, to) = (@edge(block - 1), @edge(block), @edge(block + 1))
  every bucket: Bucket {
    (every bit in 0..count_shift {
      if has_bit(before[bucket], bit) { has_bit(tally[bucket], bit) }
    })
      and (has_bit(tally[bucket], block - first + 1) or not shows(text, from, to, :bucket(bucket)))
      and (block == 0
        or has_bit(tally[bucket], block - first)
        or shows(text, previous, from, :bucket(bucket))
        or not shows(text, previous, min(from + overlap, to), :bucket(bucket)))
  }
}

proof fn notes_next_block(
  chunk: Chunk,
  text: [u8],
  block: Int,
  column: [u64; bucket_count],
  tally: Tally,
  before: Tally,
  first: Int,
) {
  require 0 <= first <= block < min(first + blocks_in_tally, blocks_in_chunk),
    chunk.has_long_blocks()
  require chunk.has_noted(text, block, column, before, first)
  require chunk.has_tallied(text, block, tally, before, first)
  claim chunk.has_noted(text, block + 1, column, tally, first)
}

proof fn noted_nearly_covers(
  chunk: Chunk,
  unfilled: Chunk,
  grid: Grid,
  text: [u8],
  count: Int,
  column: [u64; bucket_count],
  tally: Tally,
) {
  require is_utf8(text),
    chunk.is_cut_like(unfilled),
    unfilled.is_cut_at_chars(text),
    is_empty(tally)
  require 0 <= count <= blocks_in_chunk, chunk.edge(count) == chunk.edge(blocks_in_chunk)
  require unfilled.has_noted(text, count, column, tally, count)
  require chunk.edge(count) <= text.size
  require fragments.adds_scripts(chunk.scripts, 0, codes_of(text[chunk.start..chunk.edge(count)]))
  require every bucket: Bucket { grid.cell(bucket, chunk.column) == column[bucket] }
  claim chunk.nearly_covers(grid, text, chunk.edge(count), chunk.edge(count))

  end = chunk.edge(count)
  prove chunk.is_cut_at_chars(text) and text.is_boundary(chunk.edge(0))
  marks.shows_whole_chars(text, chunk.start, end, end)
  prove every block in 0..count {
    chunk.has_marks(grid, text, block, chunk.edge(block), min(end, chunk.edge(block + 1) + overlap))
  } by {
    marks.shows_more(
      text,
      chunk.start,
      chunk.edge(block),
      min(end, chunk.edge(block + 1) + overlap),
      end,
    )
  }
}

// The bucket is one of the first `count` that the reader found, of either size.
spec fn has_found(reader: Reader, count: Int, bucket: Bucket) -> Bool {
  any at in 0..min(count, reader.buckets.size) {
    reader.buckets[at] == bucket or reader.long_buckets[at] == bucket
  }
}

// The reader has just read `piece`, and found `count` fragments that end in it.
spec fn has_just_read(reader: Reader, earlier: [u16], piece: [u16], count: Int) -> Bool {
  reader.seen == earlier + piece
    and fragments.are_last_buckets(reader.buckets, reader.long_buckets, count, reader.seen)
    and count == buckets_of(reader.seen).size - buckets_of(earlier).size
}

proof fn reader_counts(reader: Reader, earlier: [u16], piece: [u16], shared: Int, count: Int) {
  require has_just_read(reader, earlier, piece, count), 0 <= shared <= count
  claim buckets_of(reader.seen)
    == buckets_of(earlier) + reader.buckets[0..shared] + reader.buckets[shared..count]
}

// A fragment that ends in the first `size` characters of the piece is among the first `size` found.
proof fn reader_finds(
  reader: Reader,
  earlier: [u16],
  piece: [u16],
  count: Int,
  lead: [u16],
  size: Int,
) {
  require has_just_read(reader, earlier, piece, count),
    is_tail(lead, earlier),
    0 <= size <= piece.size
  claim every bucket: Bucket {
    if has_mark(lead + piece[..size], :bucket(bucket)) {
      has_mark(lead, :bucket(bucket)) or has_found(reader, min(size, count), bucket)
    }
  }

  codes = lead + piece[..size]
  from = earlier.size - lead.size
  skipped = buckets_of(earlier).size
  prove codes == reader.seen[from..earlier.size + size] and codes[0..lead.size] == lead
  fragments.buckets_of_part(reader.seen, from, earlier.size + size)
  fragments.buckets_of_part(codes, 0, lead.size)
  prove every at, bucket in buckets_of(codes) {
    if at + 3 <= lead.size {
      buckets_of(lead)[at] == bucket
    } else {
      reader.buckets[from + at - skipped] == bucket and has_found(reader, min(size, count), bucket)
    }
  }
}

proof fn reader_finds_block(
  reader: Reader,
  earlier: [u16],
  count: Int,
  text: [u8],
  from: Int,
  to: Int,
) {
  require is_utf8(text), is_range(text, from, to)
  require has_just_read(reader, earlier, codes_of(text[from..to]), count)
  claim every bucket: Bucket {
    if shows(text, from, to, :bucket(bucket)) { has_found(reader, count, bucket) }
  }

  piece = codes_of(text[from..to])
  marks.shows_whole_chars(text, from, to, to)
  reader_finds(reader, earlier, piece, count, piece[..0], piece.size)
}

proof fn reader_finds_overlap(
  reader: Reader,
  earlier: [u16],
  count: Int,
  text: [u8],
  previous: Int,
  from: Int,
  to: Int,
) {
  require is_utf8(text), is_range(text, previous, from), is_range(text, from, to)
  require has_just_read(reader, earlier, codes_of(text[from..to]), count)
  require is_tail(codes_of(text[previous..from]), earlier)
  claim every bucket: Bucket {
    if shows(text, previous, min(from + overlap, to), :bucket(bucket)) {
      shows(text, previous, from, :bucket(bucket)) or has_found(reader, min(overlap, count), bucket)
    }
  }

  end = marks.last_boundary(text, min(from + overlap, to))
  marks.shows_whole_chars(text, previous, end, min(from + overlap, to))
  fragments.codes_join(text, previous, from, end)
  fragments.codes_join(text, from, end, to)
  fragments.codes_are_few(text[from..end])
  (piece, shared) = (codes_of(text[from..to]), codes_of(text[from..end]))
  reader_finds(reader, earlier, piece, count, codes_of(text[previous..from]), shared.size)
}

// Following an edit.

// `text` is `before`, with start..new_end in place of start..old_end.
pub spec fn is_edit(text: [u8], before: [u8], start: Int, old_end: Int, new_end: Int) -> Bool {
  is_utf8(text)
    and is_utf8(before)
    and is_range(before, start, old_end)
    and is_range(text, start, new_end)
    and text[..start] == before[..start]
    and text[new_end..] == before[old_end..]
}

spec fn moved(at: Int, start: Int, old_end: Int, new_end: Int) -> Int {
  if at > start { max(at, old_end) - old_end + new_end } else { at }
}

// This is `before`, with its blocks moved for an edit.
spec fn Chunk.follows(self, before: Chunk, start: Int, old_end: Int, new_end: Int) -> Bool {
  @column == before.column
    and @scripts == before.scripts
    and every block in 0..blocks_in_chunk + 1 {
      was = before.edge(block)
      @edge(block) == moved(was, start, old_end, new_end)
        or block == blocks_in_chunk and was >= old_end and @edge(block) == was - old_end + new_end
    }
}

// What a block shows on either side of the new text, it showed before the edit.
proof fn block_follows_edit(
  text: [u8],
  before: [u8],
  start: Int,
  old_end: Int,
  new_end: Int,
  old_from: Int,
  old_to: Int,
  to: Int,
) {
  spec from = moved(old_from, start, old_end, new_end)

  require is_edit(text, before, start, old_end, new_end), is_range(before, old_from, old_to)
  require from < to
  require to == moved(old_to, start, old_end, new_end)
    or old_to >= old_end and to == old_to - old_end + new_end

  claim every mark: Mark {
    if shows(text, from, min(start, to + overlap), mark)
        or new_end < to and shows(text, max(new_end, from), to + overlap, mark) {
      old_from < old_to and shows(before, old_from, old_to + overlap, mark)
    }
  }

  if from < start {
    marks.shows_alike(text, from, min(start, to + overlap), before, old_from)
  }

  if new_end < to {
    kept = max(old_end, old_from)
    marks.shows_alike(text, max(new_end, from), to + overlap, before, kept)
    marks.shows_more(before, old_from, kept, old_to + overlap, old_to + overlap)
  }
}

proof fn chunk_follows_edit(
  chunk: Chunk,
  old_chunk: Chunk,
  grid: Grid,
  text: [u8],
  before: [u8],
  start: Int,
  old_end: Int,
  new_end: Int,
) {
  require is_edit(text, before, start, old_end, new_end), old_chunk.covers(grid, before)
  require chunk.follows(old_chunk, start, old_end, new_end)
  claim chunk.nearly_covers(grid, text, start, new_end)

  prove every block in 0..blocks_in_chunk {
    chunk.nearly_covers_block(grid, text, block, start, new_end)
  } by {
    (old_from, old_to) = (old_chunk.edge(block), old_chunk.edge(block + 1))
    if chunk.edge(block) < chunk.edge(block + 1) {
      block_follows_edit(
        text,
        before,
        start,
        old_end,
        new_end,
        old_from,
        old_to,
        chunk.edge(block + 1),
      )
    }
  }
}

// The edit lies in the chunks from `first` to `last`.
spec fn spans_edit(chunks: [Chunk], first: Int, last: Int, start: Int, end: Int) -> Bool {
  0 <= first <= last < chunks.size
    and chunks[first].start <= start
    and end <= chunks[last].edge(blocks_in_chunk)
    and every later in last + 1..chunks.size { chunks[later].start > start }
}

spec fn are_shifted(chunks: [Chunk], before: [Chunk], first: Int, growth: Int) -> Bool {
  chunks.size == before.size and every number, chunk in chunks {
    was = before[number]
    chunk.start == was.start + (if number < first { 0 } else { growth })
      and chunk.bounds == was.bounds
      and chunk.column == was.column
      and chunk.scripts == was.scripts
  }
}

spec fn differ_only_at(chunks: [Chunk], before: [Chunk], at: Int) -> Bool {
  chunks.size == before.size and every number, chunk in chunks {
    chunk.start == before[number].start
      and chunk.column == before[number].column
      and (number == at or identical(chunk, before[number]))
  }
}

proof fn others_follow_edit(
  chunks: [Chunk],
  old_chunks: [Chunk],
  grid: Grid,
  text: [u8],
  before: [u8],
  first: Int,
  last: Int,
  start: Int,
  old_end: Int,
  new_end: Int,
) {
  require is_edit(text, before, start, old_end, new_end), is_built_for(old_chunks, grid, before)
  require spans_edit(old_chunks, first, last, start, old_end)
  require are_shifted(chunks, old_chunks, last + 1, new_end - old_end)
  claim every number in 0..first { chunks[number].nearly_covers(grid, text, start, new_end) } by {
    chunk_follows_edit(
      chunks[number],
      old_chunks[number],
      grid,
      text,
      before,
      start,
      old_end,
      new_end,
    )
  }

  claim every number in last + 1..chunks.size { chunks[number].covers(grid, text) } by {
    tiles_are_in_order(old_chunks, 0, before.size)
    chunk_follows_edit(
      chunks[number],
      old_chunks[number],
      grid,
      text,
      before,
      start,
      old_end,
      new_end,
    )
    stays_covering(chunks[number], grid, chunks[number], grid, text, start, new_end)
  }

  claim are_placed(chunks, grid) and tiles(chunks[..first], 0, chunks[first].start)
  claim tiles(chunks[last + 1..], chunks[last].edge(blocks_in_chunk) + new_end - old_end, text.size)
}

// A block's marks are those of `touched`, or else ones that it had before start..end was new.
proof fn new_marks_are_touched(
  touched: [u8],
  text: [u8],
  from: Int,
  last: Int,
  to: Int,
  start: Int,
  end: Int,
) {
  spec changed_end = if end < to { end } else { last }
  spec changed_start = min(max(start, from), changed_end)

  require is_utf8(text), is_range(text, from, to), is_range(text, start, end), from < end
  require is_range(text, from, last), last <= to + overlap
  require every at in last + 1..to + overlap + 1 { not text.is_boundary(at) }
  require fragments.is_touched_part(
    touched,
    text[from..last],
    changed_start - from,
    changed_end - from,
    long_fragment_chars,
  )

  claim every mark: Mark {
    if shows(text, from, to + overlap, mark) {
      has_mark(codes_of(touched), mark)
        or shows(text, from, min(start, to + overlap), mark)
        or end < to and shows(text, end, to + overlap, mark)
    }
  }

  covered = text[from..last]
  marks.shows_whole_chars(text, from, last, to + overlap)
  marks.marks_split(touched, covered, changed_start - from, changed_end - from)
  prove covered[changed_end - from..] == text[changed_end..last]
  marks.shows_whole_chars(text, from, changed_start, changed_start)
  if from < changed_start {
    marks.shows_more(text, from, from, changed_start, min(start, to + overlap))
  }
}

// The chunks have kept their places and their marks, and those in from..to now cover the text.
spec fn are_covered(
  chunks: [Chunk],
  grid: Grid,
  before: [Chunk],
  old_grid: Grid,
  text: [u8],
  from: Int,
  to: Int,
) -> Bool {
  have_same_bits(chunks, grid, before, old_grid) and every number, chunk in chunks {
    if from <= number < to or before[number].covers(old_grid, text) { chunk.covers(grid, text) }
  }
}

proof fn covers_one_more(
  chunks: [Chunk],
  grid: Grid,
  middle: [Chunk],
  middle_grid: Grid,
  before: [Chunk],
  old_grid: Grid,
  text: [u8],
  at: Int,
  count: Int,
) {
  require are_covered(middle, middle_grid, before, old_grid, text, at + 1, count)
  require differ_only_at(chunks, middle, at), grid.keeps(middle_grid), 0 <= at < chunks.size
  require chunks[at].covers(grid, text), chunks[at].includes(grid, middle[at], middle_grid)
  claim are_covered(chunks, grid, before, old_grid, text, at, count)

  prove every number, chunk in chunks { chunk.includes(grid, middle[number], middle_grid) }
  prove every number, chunk in chunks { chunk.includes(grid, before[number], old_grid) }
}

// The chunks are right, but for those from `first` to `last`, whose text now ends at `end`.
spec fn are_sound_around(
  chunks: [Chunk],
  grid: Grid,
  text: [u8],
  first: Int,
  last: Int,
  end: Int,
) -> Bool {
  0 <= first <= last < chunks.size
    and is_range(text, chunks[first].start, end)
    and are_placed(chunks, grid)
    and tiles(chunks[..first], 0, chunks[first].start)
    and tiles(chunks[last + 1..], end, text.size)
    and every number, chunk in chunks { first <= number <= last or chunk.covers(grid, text) }
}

// Only the columns of the chunks in from..to may have been given up.
spec fn keeps_columns(grid: Grid, before: Grid, chunks: [Chunk], from: Int, to: Int) -> Bool {
  every number, chunk in chunks {
    from <= number < to
      or grid.is_in_use(chunk.column) and every bucket: Bucket {
        grid.cell(bucket, chunk.column) == before.cell(bucket, chunk.column)
      }
  }
}

proof fn leaves_hole(
  chunks: [Chunk],
  grid: Grid,
  before: Grid,
  text: [u8],
  first: Int,
  last: Int,
  end: Int,
) {
  require are_sound_around(chunks, before, text, first, last, end)
  require keeps_columns(grid, before, chunks, first, last + 1)
  claim has_hole(chunks[..first] + chunks[last + 1..], grid, text, first, chunks[first].start, end)

  prove every number, chunk in chunks { first <= number <= last or chunk.covers(grid, text) }
}

// Offering blocks.

spec fn Chunk.passes(self, grid: Grid, block: Int, clues: Clues) -> Bool {
  @has_all(grid, block, clues.needed) and every choice in clues.choices {
    @has_all(grid, block, choice.0) or @has_all(grid, block, choice.1)
  }
}

spec fn Chunk.has_all(self, grid: Grid, block: Int, wanted: Marks) -> Bool {
  every mark: Mark {
    if wanted.has(mark) { @has(grid, block, mark) }
  }
}

// Of the chunks that were `seen`, no block that passes goes on past `from`, but those in `blocks`.
spec fn has_blocks_left(sieve: Sieve, clues: Clues, from: Int, seen: Int, blocks: u64) -> Bool {
  0 <= seen <= sieve.chunks.size and every number in 0..seen {
    chunk = sieve.chunks[number]
    every block in 0..blocks_in_chunk {
      if chunk.passes(sieve.grid, block, clues)
          and chunk.edge(block + 1) > max(from, chunk.edge(block)) {
        number == seen - 1 and has_bit(blocks, block)
      }
    }
  }
}

proof fn carry_clears_run(blocks: u64, carried: u64, first: Int, after: Int) {
  require blocks != 0, carried == blocks +% (blocks & (0 -% blocks))
  require first == masks.first_set_bit(blocks), after == masks.first_set_bit(carried)
  claim first < after and every block in 0..64 {
    has_bit(blocks & carried, block) == (has_bit(blocks, block) and block >= after)
  }
}

proof fn run_comes_next(
  sieve: Sieve,
  clues: Clues,
  from: Int,
  seen: Int,
  blocks: u64,
  later_blocks: u64,
  first: Int,
  after: Int,
) {
  require are_in_order(sieve.chunks), has_blocks_left(sieve, clues, from, seen, blocks), seen > 0
  require 0 <= first < after <= blocks_in_chunk
  require every block in 0..first { not has_bit(blocks, block) }
  require every block in after..blocks_in_chunk {
    has_bit(later_blocks, block) == has_bit(blocks, block)
  }

  spec chunk = sieve.chunks[seen - 1]
  spec start = max(chunk.edge(first), from)

  claim every at in from..start { not sieve.offers(clues, at) }
  claim has_blocks_left(
    sieve,
    clues,
    if start < chunk.edge(after) { chunk.edge(after) } else { from },
    seen,
    later_blocks,
  )
}

// The sieve offers each place where the text has all of the clues within the overlap.
pub proof fn offers_what_shows(sieve: Sieve, clues: Clues, at: Int) {
  require sieve.is_in_step(), folding.starts_char(sieve.text, at)
  require clues.are_shown(sieve.text, at)
  claim sieve.offers(clues, at)

  if sieve.chunks.size > 0 {
    chunk = sieve.chunks[chunk_at(sieve.chunks, at)]
    block = chunk.block_at(at, blocks_in_chunk)
    prove chunk.covers(sieve.grid, sieve.text) and chunk.covers_block(sieve.grid, sieve.text, block)
    marks.shows_more(
      sieve.text,
      chunk.edge(block),
      at,
      at + overlap,
      chunk.edge(block + 1) + overlap,
    )
    prove chunk.passes(sieve.grid, block, clues)
  }
}

spec fn chunk_at(chunks: [Chunk], at: Int) -> Int {
  require chunks.size > 0, tiles(chunks, 0, chunks[chunks.size - 1].edge(blocks_in_chunk))
  require 0 <= at < chunks[chunks.size - 1].edge(blocks_in_chunk)
  claim 0 <= result < chunks.size
    and chunks[result].start <= at < chunks[result].edge(blocks_in_chunk)

  last = chunks.size - 1
  if chunks[last].start <= at { last } else { chunk_at(chunks[..last], at) }
}

spec fn Chunk.block_at(self, at: Int, count: Int) -> Int {
  require 0 < count <= blocks_in_chunk, @start <= at < @edge(count)
  decreases count
  claim 0 <= result < count and @edge(result) <= at < @edge(result + 1)

  if @edge(count - 1) <= at { count - 1 } else { @block_at(at, count - 1) }
}
