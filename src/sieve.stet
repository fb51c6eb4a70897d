// Says which blocks of a long text could have a match, so that a search needn't read the others.
//
// A block has a bit for each bucket. It's set if one of that bucket's fragments, short or long,
// lies in the block or in the `overlap` after it. An edit only sets bits, since a bit too many is
// harmless, and a chunk of blocks is built again once enough of it has changed.
import masks
import cpu/simd512
import ./counts { Counts }
import ./fragments { Bucket, Reader, bucket_count, long_fragment_chars }
import ./grid { Grid }

// A match of up to this size is found from the block that it starts in.
pub const overlap = 128

const blocks_in_chunk = 64
const min_block_size = 256
const max_chunk_size = 72 * 1024

// A text that's shorter than this is quicker to scan than to sieve.
const min_text_size = 2048

// How many bytes can be inserted in a chunk before it's built again. A deleted one counts for less.
const max_wear = 4096

// Block n is the bytes bounds[n]..bounds[n + 1] from `start`, and is bit n of each cell in the
// chunk's column of the grid.
type Chunk {
  start: Size,
  column: Size = 0,
  scripts: u64 = 0,
  wear: Int = 0,
  bounds: [u32; blocks_in_chunk + 1] = [0; blocks_in_chunk + 1],
}

// The chunks cover the text in order. A short text may have none, and then nothing is ruled out.
pub type Sieve { chunks: List<Chunk> = [], grid: Grid = Grid.new() }

// What a block has to have. Past this many buckets, more would rule out little else.
const max_clues = 24

pub type Clues { buckets: [Bucket; max_clues] = [0; max_clues], count: Size = 0, scripts: u64 = 0 }
  where count <= max_clues

pub fn Clues.new() -> Clues { Clues {} }

// Adds a text that has to lie within `overlap` of the start of a match.
pub fn Clues.add(edit self, text: Str) {
  @scripts |= fragments.scripts_of(text)
  for fragment in fragments.of(text) {
    @add_bucket(fragment.bucket)
    if fragment.long_bucket is some(bucket) { @add_bucket(bucket) }
  }
}

inline fn Clues.add_bucket(edit self, bucket: Bucket) {
  if @count < max_clues {
    @buckets[@count] = bucket
    @count += 1
  }
}

// Also adds the text's fragments to `counts`, since one pass can do both jobs in the time of one.
pub fn Sieve.new(text: Str, edit counts: Counts) -> Sieve {
  var sieve = Sieve {}
  if text.size >= min_text_size {
    sieve.insert_chunks(0, text, 0, text.size, edit counts)
  } else {
    for fragment in fragments.of(text) { _ = counts.increment(fragment.bucket) }
  }

  sieve
}

// A Tally has an entry for each bucket, for 16 blocks at a time. Its lowest bit is for the block
// before those, the next 16 are for them, and the rest count their fragments. So a bucket takes
// one store, and the stores are what limits the speed.
type Tally = [u32; bucket_count]

const blocks_in_tally = 16
const count_shift = blocks_in_tally + 1

// Builds chunks for the bytes start..end of the text, and puts them before the chunk `at`.
fn Sieve.insert_chunks(edit self, at: Int, text: Str, start: Size, end: Size, edit counts: Counts) {
  count = (end - start).ceil_div(max_chunk_size)
  @fit_grid(@chunks.size + count)

  var added = List<Chunk>(), tally: Tally = [0; bucket_count], reader = Reader.new(), from = start
  for remaining in reverse 1..=count {
    var chunk = Chunk.empty(text[from..].first_bytes((end - from) / remaining), from)
    chunk.fill(text, edit reader, edit tally, edit counts, edit @grid)
    from = chunk.end()
    added.push(chunk)
  }

  @chunks.replace_range(at, at, added)
}

// An edit has brought the index's counts up to date already.
fn Sieve.insert_uncounted(edit self, at: Int, text: Str, start: Size, end: Size) {
  var unused = Counts.new(0)
  @insert_chunks(at, text, start, end, edit unused)
}

// Resizes the grid if it's too narrow for this many chunks, or over twice as wide as they need.
fn Sieve.fit_grid(edit self, count: Size) {
  if count <= @grid.width <= 2 * count { return }

  @grid = @grid.resized(count + @chunks.size / 4, @chunks.map(chunk => chunk.column))
  for number, edit chunk in @chunks { chunk.column = number }
}

// Divides a chunk's own text into blocks.
fn Chunk.empty(part: Str, start: Size) -> Chunk {
  var chunk = Chunk { start }
  block_size = max(part.size.ceil_div(blocks_in_chunk), min_block_size)
  for block in 1..=blocks_in_chunk {
    chunk.bounds[block] = u32(part.first_bytes(block * block_size).size)
  }

  chunk
}

fn Chunk.fill(
  edit self,
  text: Str,
  edit reader: Reader,
  edit tally: Tally,
  edit counts: Counts,
  edit grid: Grid,
) {
  var column = [u64(0); bucket_count]
  for first in 0..blocks_in_chunk by blocks_in_tally {
    if @bound(first) == @end() { break }

    for block in first..first + blocks_in_tally {
      count = reader.read(text[@bound(block)..], @bound(block + 1) - @bound(block), edit @scripts)
      bit = u32(2) << (block - first)
      shared = if block == 0 { 0 } else { min(overlap, count) }
      add_to(edit tally, reader, 0, shared, bit | (bit >> 1))
      add_to(edit tally, reader, shared, count, bit)
    }

    drain(edit tally, first, edit column, edit counts)
  }

  @column = grid.add_column(column)

  // The last blocks overlap the next chunk.
  for block in reverse 0..blocks_in_chunk {
    if @bound(block + 1) + overlap <= @end() { break }
    @cover(text, block, @end(), @end(), edit grid)
  }
}

// The blocks of one tally have fewer than 2^15 fragments, so a count fits above the bits.
fn add_to(edit tally: Tally, reader: Reader, start: Size, end: Size, bits: u32) {
  buckets = reader.buckets[start..end]
  long_buckets = reader.long_buckets[start..end]
  var done: Size = 0
  while done + 8 <= buckets.size {
    for next in 0..8 {
      bucket = buckets[done + next]
      tally[bucket] = (tally[bucket] | bits) + (1 << count_shift)
      tally[long_buckets[done + next]] |= bits
    }

    done += 8
  }

  for bucket in buckets[done..] { tally[bucket] = (tally[bucket] | bits) + (1 << count_shift) }
  for bucket in long_buckets[done..] { tally[bucket] |= bits }
}

// Empties the tally of the blocks from `first` into the column and the counts.
simd fn drain(
  edit tally: Tally,
  first: masks.Lane64,
  edit column: [u64; bucket_count],
  edit counts: Counts,
) {
  simd512.enable()
  counts.add_all(bucket => u16(tally[bucket] >> count_shift))
  turn = (first + 63) % 64
  for bucket in 0..bucket_count {
    column[bucket] |= u64(tally[bucket] % (1 << count_shift)).rotate_left(turn)
    tally[bucket] = 0
  }
}

inline fn Chunk.bound(self, block: Int) -> Size { @start + @bounds[block] }

inline fn Chunk.end(self) -> Size { @bound(blocks_in_chunk) }

// Sets the bits that a block needs now that the bytes start..end of the text are new.
fn Chunk.cover(edit self, text: Str, block: masks.Lane64, start: Int, end: Int, edit grid: Grid) {
  (from, to) = (@bound(block), @bound(block + 1))
  if from == to { return }

  // A change in the overlap moves the text that's in it.
  covered = text[from..].first_bytes(to - from + overlap)
  changed_end = if end < to { end - from } else { covered.size }
  changed_start = min(max(start - from, 0), changed_end)
  touched = fragments.touched_by(covered, changed_start, changed_end, long_fragment_chars)
  @scripts |= fragments.scripts_of(touched)
  for fragment in fragments.of(touched) {
    grid.set_bits(fragment.bucket, @column, u64(1) << block)
    if fragment.long_bucket is some(bucket) { grid.set_bits(bucket, @column, u64(1) << block) }
  }
}

// Follows an edit that has replaced start..old_end with what's now start..new_end of `text`.
pub fn Sieve.update(edit self, text: Str, start: Size, old_end: Size, new_end: Size) {
  if @chunks.is_empty() {
    if text.size >= min_text_size { @insert_uncounted(0, text, 0, text.size) }
    return
  }

  first = @chunks.partition_point(chunk => chunk.start <= start) - 1
  last = first + @chunks[first + 1..].partition_point(chunk => chunk.start < old_end)
  end = @chunks[last].end() + new_end - old_end
  for edit chunk in @chunks[last + 1..] { chunk.start += new_end - old_end }

  edit edited = @chunks[first]
  edited.wear += new_end - start + (old_end - start) / 8
  if first == last and edited.wear <= max_wear and edited.start < end {
    edited.move_bounds(
      u32(start - edited.start),
      u32(old_end - edited.start),
      u32(new_end - edited.start),
    )
    @cover(first + 1, text, start, new_end)
  } else {
    @cover(first, text, start, new_end)
    @rebuild(text, first, last, end)
  }
}

// New text joins the block that it's in, or else the chunk's last.
simd fn Chunk.move_bounds(edit self, start: u32, old_end: u32, new_end: u32) {
  for edit bound in @bounds[..blocks_in_chunk] {
    if bound > start { bound = max(bound, old_end) - old_end + new_end }
  }

  @bounds[blocks_in_chunk] = @bounds[blocks_in_chunk] - old_end + new_end
}

// Sets the bits for the new text at start..end in each block of the first `count` chunks.
fn Sieve.cover(edit self, count: Int, text: Str, start: Int, end: Int) {
  for edit chunk in reverse @chunks[..count] {
    before_end = chunk.bounds[..blocks_in_chunk].partition_point(bound => chunk.start + bound < end)
    for block in reverse 0..before_end {
      if chunk.bound(block + 1) + overlap <= start { return }
      chunk.cover(text, block, start, end, edit @grid)
    }
  }
}

// Builds the chunks from `first` to `last` again, now that they end at `end`. If they've become
// small they take in a neighbor, since a chunk's column is the same size however short it is.
fn Sieve.rebuild(edit self, text: Str, first: Int, last: Int, end: Size) {
  is_small = end - @chunks[first].start < max_chunk_size / 4
  from = if is_small and first > 0 { first - 1 } else { first }
  to = if is_small and first == 0 and last + 1 < @chunks.size { last + 1 } else { last }
  (start, new_end) = (@chunks[from].start, if to > last { @chunks[to].end() } else { end })
  for chunk in @chunks[from..to + 1] { @grid.remove_column(chunk.column) }
  @chunks.remove_range(from, to + 1)
  @insert_uncounted(from, text, start, new_end)
}

// Passes `search` each range where a match could start, in order, until it finds one. Only places
// from `from` on are offered, and `size` is that of the text.
pub inline fn Sieve.first<Match>(
  self,
  clues: Clues,
  from: Size,
  size: Size,
  search: fn(Size, Size) -> Match?,
) -> Match? {
  if @chunks.is_empty() { return search(from, size) }

  for chunk in @chunks {
    if chunk.end() <= from or clues.scripts & ~chunk.scripts != 0 { continue }

    var blocks = u64.max_value()
    for bucket in clues.buckets[..clues.count] { blocks &= @grid.get(bucket, chunk.column) }
    while blocks != 0 {
      // Adding the lowest bit carries to the end of its run of blocks.
      carried = blocks +% (blocks & (0 -% blocks))
      start = max(chunk.bound(blocks.trailing_zeros()), from)
      end = chunk.bound(carried.trailing_zeros())
      if start < end and search(start, end) is some(found) { return found }
      blocks &= carried
    }
  }

  none
}
