// Says which blocks of a long text could have a match, so that a search needn't read the others.
//
// A block has a bit for each bucket. It's set if one of that bucket's fragments, short or long,
// lies in the block or in the `overlap` after it. An edit only sets bits, since a bit too many is
// harmless, and a chunk of blocks is built again once enough of it has changed.
part proofs/sieve

import masks
import cpu/simd512
import ./counts { Counts }
import ./chars
import ./proofs/folding { is_range }
import ./fragments {
  Bucket, Reader, bucket_count, buckets_of, codes_of, count_in, long_fragment_chars,
}
import ./grid { Grid }
import ./proofs/marks { Mark, has_mark, shows }

// A match of up to this size is found from the block that it starts in.
pub const overlap = 128

const blocks_in_chunk = 64
const min_block_size = 256
const max_chunk_size = 72 * 1024

// A text that's shorter than this is quicker to scan than to sieve.
const min_text_size = 2048

// How many bytes can be inserted in a chunk before it's built again. A deleted one counts for less.
const max_wear = 4096

// Block n is the bytes bounds[n]..bounds[n + 1] from `start`, and is bit n of each cell in the
// chunk's column of the grid.
type Chunk {
  start: Size,
  column: Size = 0,
  scripts: u64 = 0,
  wear: Int = 0,
  bounds: [u32; blocks_in_chunk + 1] = [0; blocks_in_chunk + 1],
}
  claim @bounds[0] == 0 and every later in 0..blocks_in_chunk + 1 {
    every earlier in 0..later { @bounds[earlier] <= @bounds[later] }
  }

// The chunks cover the text in order. A short text may have none, and then nothing is ruled out.
pub type Sieve {
  chunks: List<Chunk> = [],
  grid: Grid = Grid.new(),
  pub readonly text: ProofOnly<List<u8>> = proof_only([]),
}

// Each block has the bits of all that lies in it, or in the overlap after it.
pub spec fn Sieve.is_in_step(self) -> Bool {
  is_utf8(@text) and (@chunks.is_empty() or is_built_for(@chunks, @grid, @text))
}

// Past this many buckets, more would rule out little else.
const max_buckets = 24

// The buckets and scripts of some text.
pub type Marks {
  buckets: [Bucket; max_buckets] = [0; max_buckets],
  count: Size = 0,
  scripts: u64 = 0,
} where count <= max_buckets

pub spec fn Marks.has(self, mark: Mark) -> Bool {
  match mark {
    :bucket(bucket) => @buckets[..@count].has(bucket)
    :script(bit) => has_bit(@scripts, bit)
  }
}

pub fn Marks.new() -> Marks {
  claim every mark: Mark { not result.has(mark) }

  Marks {}
}

// Adds a text that has to lie within `overlap` of the start of a match.
pub fn Marks.add(edit self, text: Str) {
  claim every mark: Mark {
    if @has(mark) { (old self).has(mark) or has_mark(codes_of(text), mark) }
  }

  @scripts |= fragments.scripts_of(text)
  for fragment in fragments.of(text) {
    invariant every bucket: Bucket {
      if @has(:bucket(bucket)) or _rest.buckets().has(bucket) or _rest.long_buckets().has(bucket) {
        (old self).has(:bucket(bucket)) or has_mark(codes_of(text), :bucket(bucket))
      }
    }

    @add_bucket(fragment.bucket)
    if fragment.long_bucket is some(bucket) { @add_bucket(bucket) }
  }
}

inline fn Marks.add_bucket(edit self, bucket: Bucket) {
  claim every other: Bucket {
    if @has(:bucket(other)) { other == bucket or (old self).has(:bucket(other)) }
  }

  claim @scripts == old @scripts

  if @count < max_buckets {
    @buckets[@count] = bucket
    @count += 1
  }
}

// What a block has to have: the marks that are `needed`, and one side of each choice.
pub data Clues { needed: Marks, choices: List<(Marks, Marks)> = [] }

// The text has these within `overlap` of `at`.
pub spec fn Clues.are_shown(self, text: [u8], at: Int) -> Bool {
  @needed.are_shown(text, at)
    and every choice in @choices { choice.0.are_shown(text, at) or choice.1.are_shown(text, at) }
}

pub spec fn Marks.are_shown(self, text: [u8], at: Int) -> Bool {
  every mark: Mark {
    if @has(mark) { shows(text, at, at + overlap, mark) }
  }
}

// Returns a sieve with no chunks, which rules nothing out until it's built.
pub fn Sieve.new(text: Str) -> Sieve {
  claim result.text == text.bytes and result.is_in_step() and result.is_unbuilt()

  Sieve { text: proof_only(text.bytes) }
}

pub spec fn Sieve.is_unbuilt(self) -> Bool { @chunks.is_empty() }

pub fn Sieve.build(edit self, text: Str) {
  proved require @is_unbuilt() and @text == text.bytes
  claim @text == text.bytes and @is_in_step()

  if text.size >= min_text_size { @insert_uncounted(0, text, 0, text.size) }
}

// Also adds the text's fragments to `counts`, since one pass can do both jobs in the time of one.
pub fn Sieve.build_and_count(edit self, text: Str, edit counts: Counts) {
  proved require @is_unbuilt() and @text == text.bytes
  claim @text == text.bytes and @is_in_step()
  claim every bucket: Bucket {
    counts.of(bucket) == (old counts).of(bucket) + count_in(text, bucket)
  }

  if text.size >= min_text_size {
    @insert_chunks(0, text, 0, text.size, edit counts)
  } else {
    for fragment in fragments.of(text) {
      invariant every bucket: Bucket {
        counts.of(bucket) + _rest.buckets().count_of(bucket)
          == (old counts).of(bucket) + count_in(text, bucket)
      }

      _ = counts.increment(fragment.bucket)
    }
  }
}

// A Tally has an entry for each bucket, for 16 blocks at a time. Its lowest bit is for the block
// before those, the next 16 are for them, and the rest count their fragments. So a bucket takes
// one store, and the stores are what limits the speed.
type Tally = [u32; bucket_count]

const blocks_in_tally = 16
const count_shift = blocks_in_tally + 1

// Builds chunks for the bytes start..end of the text, and puts them before the chunk `at`.
fn Sieve.insert_chunks(edit self, at: Int, text: Str, start: Size, end: Size, edit counts: Counts) {
  proved require has_hole(@chunks, @grid, text, at, start, end)
  claim is_built_for(@chunks, @grid, text) and @text == old @text
  claim every bucket: Bucket {
    counts.of(bucket) == (old counts).of(bucket) + count_in(text.bytes[start..end], bucket)
  }

  count = (end - start).ceil_div(max_chunk_size)
  @fit_grid(@chunks.size + count)
  proof same_bits_keep_hole(@chunks, @grid, old @chunks, old @grid, text, at, start, end)

  var added = List<Chunk>(), tally: Tally = [0; bucket_count], reader = Reader.new(), from = start
  spec (kept, fitted) = (@chunks, @grid)
  for done in 0..count {
    invariant is_range(text, start, from) and from <= end and (done < count or from == end)
    invariant @grid.keeps(fitted) and is_empty(tally)
    invariant tiles(added, start, from) and are_sound(added, @grid, text)
    invariant reader.seen == codes_of(text.bytes[start..from])
    invariant every bucket: Bucket {
      counts.of(bucket) == (old counts).of(bucket) + buckets_of(reader.seen).count_of(bucket)
    }

    var chunk = Chunk.empty(text[from..].first_bytes((end - from) / (count - done)), from)
    spec grid = @grid
    chunk.fill(text, edit reader, edit tally, edit counts, edit @grid)
    proof fragments.codes_join(text, start, from, chunk.edge(blocks_in_chunk))
    proof stay_sound(added, @grid, grid, text)
    from = chunk.end()
    added.push(chunk)
  }

  proof fills_hole(kept, added, @grid, text, at, start, end)
  @chunks.replace_range(at, at, added)
}

// Does the same for text that the index has counted already, or doesn't hold. A tally counts in the
// stores that set its bits, so dropping the counts here saves having a second copy of those loops.
fn Sieve.insert_uncounted(edit self, at: Int, text: Str, start: Size, end: Size) {
  proved require has_hole(@chunks, @grid, text, at, start, end)
  claim is_built_for(@chunks, @grid, text) and @text == old @text

  var dropped = Counts.new(0)
  @insert_chunks(at, text, start, end, edit dropped)
}

// Resizes the grid if it's too narrow for this many chunks, or over twice as wide as they need.
fn Sieve.fit_grid(edit self, count: Size) {
  proved require are_placed(@chunks, @grid) and @chunks.size <= count
  claim have_same_bits(@chunks, @grid, old @chunks, old @grid) and @text == old @text

  if count <= @grid.width <= 2 * count { return }

  @grid = @grid.resized(count + @chunks.size / 4, @chunks.map(chunk => chunk.column))
  for number, edit chunk in @chunks { chunk.column = number }
}

// Divides a chunk's own text into blocks.
fn Chunk.empty(part: Str, start: Size) -> Chunk {
  claim result.start == start and result.bounds[blocks_in_chunk] == part.size
  claim result.has_long_blocks() and every bound in result.bounds { part.is_boundary(bound) }

  var bounds = [u32(0); blocks_in_chunk + 1]
  block_size = max(part.size.ceil_div(blocks_in_chunk), min_block_size)
  for block in 0..blocks_in_chunk {
    invariant bounds[0] == 0 and every later in 0..block + 1 {
      part.is_boundary(bounds[later]) and every earlier in 0..later {
        bounds[earlier] + overlap <= bounds[later] or bounds[earlier] <= bounds[later] == part.size
      }
    }

    bounds[block + 1] = u32(part.first_bytes((block + 1) * block_size).size)
  }

  Chunk { start, bounds }
}

fn Chunk.fill(
  edit self,
  text: Str,
  edit reader: Reader,
  edit tally: Tally,
  edit counts: Counts,
  edit grid: Grid,
) {
  spec own = text.bytes[old @start..(old self).edge(blocks_in_chunk)]

  proved require @is_cut_at_chars(text) and @has_long_blocks() and is_empty(tally)
  claim @is_cut_like(old self) and @covers(grid, text) and is_empty(tally)
  claim grid.keeps(old grid) and grid.is_in_use(@column) and not (old grid).is_in_use(@column)
  claim reader.seen == (old reader).seen + codes_of(own)
  claim every bucket: Bucket {
    counts.of(bucket) - buckets_of(reader.seen).count_of(bucket)
      == (old counts).of(bucket) - buckets_of((old reader).seen).count_of(bucket)
  }

  var column = [u64(0); bucket_count], scripts: u64 = 0
  spec var read = 0
  for round in 0..blocks_in_chunk / blocks_in_tally {
    invariant read == round * blocks_in_tally and is_empty(tally)
    invariant @has_noted(text, read, column, tally, read)

    first = round * blocks_in_tally
    if @bound(first) == @end() { break }

    for block in first..first + blocks_in_tally {
      invariant @has_read(text, block, reader, old reader, scripts)
      invariant @has_noted(text, block, column, tally, first)
      invariant keeps_count(counts, tally, reader, old counts, old reader)

      spec earlier = tally
      proof if block > 0 {
        fragments.codes_join(text, @start, @edge(block - 1), @edge(block))
      }

      @read_block(text, block, first, edit reader, edit tally, edit scripts)
      proof fragments.codes_join(text, @start, @edge(block), @edge(block + 1))
      proof notes_next_block(self, text, block, column, tally, earlier, first)
    }

    drain(edit tally, first, edit column, edit counts)
    spec read = first + blocks_in_tally
  }

  spec unfilled = self
  @scripts = scripts
  @column = grid.add_column(column)
  proof noted_nearly_covers(self, unfilled, grid, text, read, column, tally)

  // The last blocks overlap the next chunk.
  @cover(text, @end(), @end(), edit grid)
}

// Adds a block's fragments to the tally of the blocks from `first`. The earliest of them are in the
// overlap of the block before.
inline fn Chunk.read_block(
  self,
  text: Str,
  block: Int,
  first: Int,
  edit reader: Reader,
  edit tally: Tally,
  edit scripts: u64,
) {
  spec own = codes_of(text.bytes[@edge(block)..@edge(block + 1)])

  proved require 0 <= first <= block < min(first + blocks_in_tally, blocks_in_chunk)
  proved require @is_cut_at_chars(text)
  proved require block == 0
    or is_tail(codes_of(text.bytes[@edge(block - 1)..@edge(block)]), reader.seen)
  claim reader.seen == (old reader).seen + own and fragments.adds_scripts(scripts, old scripts, own)
  claim @has_tallied(text, block, tally, old tally, first)
  claim every bucket: Bucket {
    (tally[bucket] >> count_shift) - buckets_of(reader.seen).count_of(bucket)
      == ((old tally)[bucket] >> count_shift) - buckets_of((old reader).seen).count_of(bucket)
  }

  count = reader.read(text[@bound(block)..], @bound(block + 1) - @bound(block), edit scripts)
  bit = u32(2) << (block - first)
  shared = if block == 0 { 0 } else { min(overlap, count) }

  add_to(edit tally, reader, 0, shared, bit | (bit >> 1))
  add_to(edit tally, reader, shared, count, bit)
  proof reader_counts(reader, (old reader).seen, own, shared, count)
  proof reader_finds_block(reader, (old reader).seen, count, text, @edge(block), @edge(block + 1))
  proof if block > 0 {
    reader_finds_overlap(
      reader,
      (old reader).seen,
      count,
      text,
      @edge(block - 1),
      @edge(block),
      @edge(block + 1),
    )
  }
}

// The blocks of one tally have fewer than 2^15 fragments, so a count fits above the bits.
fn add_to(edit tally: Tally, reader: Reader, start: Size, end: Size, bits: u32) {
  proved require bits < 1 << count_shift and start <= end <= reader.buckets.size
  claim is_tallied(
    tally,
    old tally,
    reader.buckets[start..end],
    reader.long_buckets[start..end],
    bits,
  )

  buckets = reader.buckets[start..end]
  long_buckets = reader.long_buckets[start..end]
  var done: Size = 0
  while done + 8 <= buckets.size {
    invariant is_tallied(tally, old tally, buckets[..done], long_buckets[..done], bits)

    for next in 0..8 {
      invariant is_tallied(
        tally,
        old tally,
        buckets[..done + next],
        long_buckets[..done + next],
        bits,
      )

      add_fragment(edit tally, buckets[done + next], long_buckets[done + next], bits)
    }

    done += 8
  }

  for last in done..buckets.size {
    invariant is_tallied(tally, old tally, buckets[..last], long_buckets[..last], bits)

    add_fragment(edit tally, buckets[last], long_buckets[last], bits)
  }
}

inline fn add_fragment(edit tally: Tally, bucket: Bucket, long_bucket: Bucket, bits: u32) {
  proved require bits < 1 << count_shift
  claim every other: Bucket {
    is_raised(
      tally[other],
      (old tally)[other],
      Int(other == bucket),
      if other == bucket or other == long_bucket { bits } else { 0 },
    )
  }

  tally[bucket] = (tally[bucket] | bits) + (1 << count_shift)
  tally[long_bucket] |= bits
}

// Empties the tally of the blocks from `first` into the column and the counts.
simd fn drain(
  edit tally: Tally,
  first: masks.Lane64,
  edit column: [u64; bucket_count],
  edit counts: Counts,
) {
  claim is_empty(tally)
  claim every bucket: Bucket {
    counts.of(bucket) == (old counts).of(bucket) + ((old tally)[bucket] >> count_shift)
  }

  claim every bucket: Bucket {
    is_drained(column[bucket], (old column)[bucket], (old tally)[bucket], first)
  }

  simd512.enable()
  counts.add_all(bucket => u16(tally[bucket] >> count_shift))
  turn = (first + 63) % 64
  for bucket in 0..bucket_count {
    column[bucket] |= u64(tally[bucket] % (1 << count_shift)).rotate_left(turn)
    tally[bucket] = 0
  }
}

inline fn Chunk.bound(self, block: Int) -> Size { @start + @bounds[block] }

inline fn Chunk.end(self) -> Size { @bound(blocks_in_chunk) }

// Sets the bits that the blocks need now that the bytes start..end of the text are new.
fn Chunk.cover(edit self, text: Str, start: Int, end: Int, edit grid: Grid) {
  proved require @nearly_covers(grid, text, start, end) and is_range(text, start, end)
  proved require grid.is_in_use(@column)
  claim @covers(grid, text) and @includes(grid, old self, old grid)
  claim grid.keeps(old grid) and @column == old @column

  before_end = @bounds[..blocks_in_chunk].partition_point(bound => @start + bound < end)
  prove every block in 0..blocks_in_chunk { (block < before_end) == (@edge(block) < end) }
  for block in reverse 0..before_end {
    invariant @includes(grid, old self, old grid)
      and grid.keeps(old grid)
      and @column == old @column

    if @bound(block + 1) + overlap <= start { break }
    @cover_block(text, block, start, end, edit grid)
  }
}

fn Chunk.cover_block(
  edit self,
  text: Str,
  block: masks.Lane64,
  start: Int,
  end: Int,
  edit grid: Grid,
) {
  proved require @nearly_covers_block(grid, text, block, start, end) and @is_cut_at_chars(text)
  proved require is_range(text, start, end) and @edge(block) < end and grid.is_in_use(@column)
  claim @covers_block(grid, text, block) and @includes(grid, old self, old grid)
  claim grid.keeps(old grid) and @column == old @column

  (from, to) = (@bound(block), @bound(block + 1))
  if from == to { return }

  // A change in the overlap moves the text that's in it.
  covered = chars.whole_chars(text[from..], to - from + overlap)
  changed_end = if end < to { end - from } else { covered.size }
  changed_start = min(max(start - from, 0), changed_end)
  touched = fragments.touched_by(covered, changed_start, changed_end, long_fragment_chars)

  proof new_marks_are_touched(touched, text, from, from + covered.size, to, start, end)
  @set_marks(block, touched, edit grid)
}

inline fn Chunk.set_marks(edit self, block: masks.Lane64, text: Str, edit grid: Grid) {
  proved require grid.is_in_use(@column)
  claim every mark: Mark {
    if has_mark(codes_of(text), mark) { @has(grid, block, mark) }
  }

  claim @includes(grid, old self, old grid) and grid.keeps(old grid) and @column == old @column

  @scripts |= fragments.scripts_of(text)
  for fragment in fragments.of(text) {
    invariant every bucket: Bucket {
      if has_mark(codes_of(text), :bucket(bucket)) {
        has_bit(grid.cell(bucket, @column), block)
          or _rest.buckets().has(bucket)
          or _rest.long_buckets().has(bucket)
      }
    }

    grid.set_bit(fragment.bucket, @column, block)
    if fragment.long_bucket is some(bucket) { grid.set_bit(bucket, @column, block) }
  }
}

// Follows an edit that has replaced start..old_end with what's now start..new_end of `text`.
pub fn Sieve.update(edit self, text: Str, start: Size, old_end: Size, new_end: Size) {
  proved require @is_in_step() and is_edit(text, @text, start, old_end, new_end)
  claim @text == text.bytes and @is_in_step()

  @text = proof_only(text.bytes)
  if @chunks.is_empty() { return @build(text) }

  proof tiles_are_in_order(@chunks, 0, old @text.size)
  first = @chunks.partition_point(chunk => chunk.start <= start) - 1
  last = first + @chunks[first + 1..].partition_point(chunk => chunk.start < old_end)
  prove spans_edit(@chunks, first, last, start, old_end)
  end = @chunks[last].end() + new_end - old_end
  for edit chunk in @chunks[last + 1..] { chunk.start += new_end - old_end }
  prove are_shifted(@chunks, old @chunks, last + 1, new_end - old_end)
  proof others_follow_edit(
    @chunks,
    old @chunks,
    @grid,
    text,
    old @text,
    first,
    last,
    start,
    old_end,
    new_end,
  )

  spec shifted = @chunks
  edit edited = @chunks[first]
  edited.wear += new_end - start + (old_end - start) / 8
  if first == last and edited.wear <= max_wear and edited.start < end {
    edited.move_bounds(
      u32(start - edited.start),
      u32(old_end - edited.start),
      u32(new_end - edited.start),
    )
    proof chunk_follows_edit(
      edited,
      (old @chunks)[first],
      @grid,
      text,
      old @text,
      start,
      old_end,
      new_end,
    )
    prove differ_only_at(@chunks, shifted, first)
    prove tiles(@chunks, 0, text.size)
    @cover(first + 1, text, start, new_end)
  } else {
    prove differ_only_at(@chunks, shifted, first)
    @cover(first, text, start, new_end)
    @rebuild(text, first, last, end)
  }
}

// New text joins the block that it's in, or else the chunk's last.
simd fn Chunk.move_bounds(edit self, start: u32, old_end: u32, new_end: u32) {
  proved require start <= old_end <= @bounds[blocks_in_chunk] and start <= new_end
  claim @follows(old self, @start + start, @start + old_end, @start + new_end)
  claim @start == old @start
  claim @bounds[blocks_in_chunk] == (old @bounds)[blocks_in_chunk] - old_end + new_end

  for edit bound in @bounds[..blocks_in_chunk] {
    if bound > start { bound = max(bound, old_end) - old_end + new_end }
  }

  @bounds[blocks_in_chunk] = @bounds[blocks_in_chunk] - old_end + new_end
}

// Sets the bits for the new text at start..end in each block of the first `count` chunks.
fn Sieve.cover(edit self, count: Int, text: Str, start: Int, end: Int) {
  proved require 0 <= count <= @chunks.size and is_range(text, start, end)
  proved require are_placed(@chunks, @grid) and are_in_order(@chunks[..count])
  proved require every number in 0..count { @chunks[number].nearly_covers(@grid, text, start, end) }
  claim are_covered(@chunks, @grid, old @chunks, old @grid, text, 0, count) and @text == old @text

  for number in reverse 0..count {
    invariant are_covered(@chunks, @grid, old @chunks, old @grid, text, number, count)

    if @chunks[number].end() + overlap <= start {
      prove every earlier in 0..number + 1 { @chunks[earlier].covers(@grid, text) } by {
        stays_covering(@chunks[earlier], @grid, (old @chunks)[earlier], old @grid, text, start, end)
      }

      return
    }

    spec (before, grid) = (@chunks, @grid)
    @chunks[number].cover(text, start, end, edit @grid)
    proof covers_one_more(@chunks, @grid, before, grid, old @chunks, old @grid, text, number, count)
  }
}

// Builds the chunks from `first` to `last` again, now that they end at `end`. If they've become
// small they take in a neighbor, since a chunk's column is the same size however short it is.
fn Sieve.rebuild(edit self, text: Str, first: Int, last: Int, end: Size) {
  proved require are_sound_around(@chunks, @grid, text, first, last, end)
  claim is_built_for(@chunks, @grid, text) and @text == old @text

  is_small = end - @chunks[first].start < max_chunk_size / 4
  from = if is_small and first > 0 { first - 1 } else { first }
  to = if is_small and first == 0 and last + 1 < @chunks.size { last + 1 } else { last }
  (start, new_end) = (@chunks[from].start, if to > last { @chunks[to].end() } else { end })
  prove are_sound_around(@chunks, @grid, text, from, to, new_end)
  for number in from..to + 1 {
    invariant keeps_columns(@grid, old @grid, @chunks, from, number)

    @grid.remove_column(@chunks[number].column)
  }

  proof leaves_hole(@chunks, @grid, old @grid, text, from, to, new_end)
  @chunks.remove_range(from, to + 1)
  @insert_uncounted(from, text, start, new_end)
}

// A match with these clues could start at `at`.
pub spec fn Sieve.offers(self, clues: Clues, at: Int) -> Bool {
  @chunks.is_empty() or any chunk in @chunks {
    any block in 0..blocks_in_chunk {
      chunk.edge(block) <= at < chunk.edge(block + 1) and chunk.passes(@grid, block, clues)
    }
  }
}

// `blocks` are those still to be offered of the last chunk that was `seen`.
pub type Ranges {
  pub readonly sieve: read Sieve,
  pub readonly clues: read Clues,
  pub readonly from: Size,
  pub readonly size: Size,
  match_size: Size,
  seen: Size = 0,
  blocks: u64 = 0,
}
  claim are_in_order(@sieve.chunks) and has_blocks_left(@sieve, @clues, @from, @seen, @blocks)

// Yields each range where a match could start, in order. Only places from `from` on are offered,
// and `size` is that of the text.
//
// A search reads past each range by the size of a match. So a range is made several times as long
// as `match_size`, even if that takes it past `size`, and little of the text is read twice.
pub inline fn Sieve.ranges(
  self,
  clues: Clues,
  from: Size,
  size: Size,
  match_size: Size = 0,
) -> Ranges {
  proved require @is_in_step()
  claim identical(result.sieve, self) and identical(result.clues, clues)
  claim result.from == from and result.size == size

  proof if not @chunks.is_empty() { tiles_are_in_order(@chunks, 0, @text.size) }
  Ranges { sieve: self, clues, from, size, match_size }
}

pub Ranges is Iterator {
  inline fn next(edit self) -> (Size, Size)? {
    claim identical(@sieve, old @sieve) and identical(@clues, old @clues) and @size == old @size
    claim if result is some((start, end)) { old @from <= start < end and @from == end }
    claim every at in old @from..(result?.0 else @size) { not @sieve.offers(@clues, at) }

    if @sieve.chunks.is_empty() {
      return if @from < @size { (replace(edit @from, @size), @size) } else { none }
    }

    loop {
      invariant @from == old @from and has_blocks_left(@sieve, @clues, @from, @seen, @blocks)

      if @blocks == 0 {
        chunk = try @sieve.chunks.get(@seen)
        @seen += 1
        if chunk.end() > @from { @blocks = chunk.passing_blocks(@sieve.grid, @clues) }
        continue
      }

      // Adding the lowest bit carries to the end of its run of blocks.
      carried = @blocks +% (@blocks & (0 -% @blocks))
      (first, after) = (masks.first_set_bit(@blocks), masks.first_set_bit(carried))
      proof carry_clears_run(@blocks, carried, first, after)
      chunk = @sieve.chunks[@seen - 1]
      (start, end) = (max(chunk.bound(first), @from), chunk.bound(after))
      proof run_comes_next(@sieve, @clues, @from, @seen, @blocks, @blocks & carried, first, after)
      @blocks &= carried
      if start < end {
        @from = max(end, start + 4 * @match_size)
        return (start, @from)
      }
    }
  }
}

// Returns a mask of the blocks that have all of the clues.
inline fn Chunk.passing_blocks(self, grid: Grid, clues: Clues) -> u64 {
  claim every block in 0..blocks_in_chunk {
    if @passes(grid, block, clues) { has_bit(result, block) }
  }

  var blocks = @blocks_with(grid, clues.needed)
  for (one, other) in clues.choices {
    if blocks == 0 { break }
    blocks &= @blocks_with(grid, one) | @blocks_with(grid, other)
  }

  blocks
}

inline fn Chunk.blocks_with(self, grid: Grid, wanted: Marks) -> u64 {
  claim every block in 0..blocks_in_chunk {
    if @has_all(grid, block, wanted) { has_bit(result, block) }
  }

  if wanted.scripts & ~@scripts != 0 {
    spec lacking = masks.first_set_bit(wanted.scripts & ~@scripts)
    prove wanted.has(:script(masks.Lane64(lacking))) and not has_bit(@scripts, lacking)
    return 0
  }

  var blocks = u64.max_value()
  for bucket in wanted.buckets[..wanted.count] {
    prove wanted.has(:bucket(bucket))
    blocks &= grid.get(bucket, @column)
  }

  blocks
}
