// The sieve's bits, as a u64 for each bucket and column. A bucket's are side by side in a row,
// since a search reads a few buckets of every column.
import masks
import ./fragments { Bucket, bucket_count }

// Nobody is using the `vacant` columns, and their cells mean nothing.
pub type Grid { pub readonly width: Size, cells: List<u64>, vacant: List<Size> }
  claim @cells.size == bucket_count * @width
  claim every later, column in @vacant { column < @width and not @vacant[..later].has(column) }

pub spec fn Grid.cell(self, bucket: Bucket, column: Int) -> u64 {
  if 0 <= column < @width { @cells[bucket * @width + column] } else { 0 }
}

pub spec fn Grid.is_in_use(self, column: Int) -> Bool {
  0 <= column < @width and not @vacant.has(column)
}

// Each column that was in use still is, and has lost no bits.
pub spec fn Grid.keeps(self, before: Grid) -> Bool {
  every column in 0..before.width {
    if before.is_in_use(column) {
      @is_in_use(column) and every bucket: Bucket {
        every bit in 0..64 {
          if has_bit(before.cell(bucket, column), bit) { has_bit(@cell(bucket, column), bit) }
        }
      }
    }
  }
}

pub fn Grid.new() -> Grid { Grid { width: 0, cells: [], vacant: [] } }

pub inline fn Grid.get(self, bucket: Bucket, column: Size) -> u64 {
  claim if column < @width { result == @cell(bucket, column) }

  @cells[bucket * @width + column]
}

pub inline fn Grid.set_bit(edit self, bucket: Bucket, column: Size, bit: masks.Lane64) {
  proved require @is_in_use(column)
  claim has_bit(@cell(bucket, column), bit) and @keeps(old self)

  @cells[bucket * @width + column] |= u64(1) << bit
}

// Fills a vacant column, and returns its number.
pub fn Grid.add_column(edit self, filled: [u64; bucket_count]) -> Size {
  claim @is_in_use(result) and not (old self).is_in_use(result) and @keeps(old self)
  claim every bucket: Bucket { @cell(bucket, result) == filled[bucket] }

  column = @vacant.pop() else panic("the grid was made wide enough")
  for bucket, bits in filled { @cells[bucket * @width + column] = bits }

  column
}

pub fn Grid.remove_column(edit self, column: Size) {
  proved require @is_in_use(column)
  claim every other in 0..@width {
    @is_in_use(other) == ((old self).is_in_use(other) and other != column)
  }

  claim @width == old @width and every bucket: Bucket {
    every other in 0..@width { @cell(bucket, other) == (old self).cell(bucket, other) }
  }

  @vacant.push(column)
}

// Returns a grid that starts with the columns `kept`, and has vacant ones for the rest of `width`.
pub fn Grid.resized(self, width: Size, kept: [Size]) -> Grid {
  proved require kept.size <= width and every column in kept { column < @width }
  claim every number, column in kept {
    result.is_in_use(number)
      and every bucket: Bucket { result.cell(bucket, number) == @cell(bucket, column) }
  }

  var cells = List.filled(bucket_count * width, u64(0))
  if not kept.is_empty() {
    for bucket in 0..bucket_count {
      invariant every row in 0..bucket {
        every number, column in kept { cells[row * width + number] == @cell(Bucket(row), column) }
      }

      for number, column in kept {
        cells[bucket * width + number] = @get(Bucket(bucket), column)
      }
    }
  }

  Grid { width, cells, vacant: List.filled_by(width - kept.size, number => width - 1 - number) }
}
