// The sieve's bits, as a u64 for each bucket and column. A bucket's are side by side in a row,
// since a search reads a few buckets of every column.
import ./fragments { Bucket, bucket_count }

// Nobody is using the `vacant` columns, and their cells mean nothing.
pub type Grid { pub readonly width: Size, cells: List<u64>, vacant: List<Size> }

pub fn Grid.new() -> Grid { Grid { width: 0, cells: [], vacant: [] } }

pub inline fn Grid.get(self, bucket: Bucket, column: Size) -> u64 {
  @cells[bucket * @width + column]
}

pub inline fn Grid.set_bits(edit self, bucket: Bucket, column: Size, bits: u64) {
  @cells[bucket * @width + column] |= bits
}

// Fills a vacant column, and returns its number.
pub fn Grid.add_column(edit self, filled: [u64; bucket_count]) -> Size {
  column = @vacant.pop() else panic("the grid was made wide enough")
  for bucket, bits in filled { @cells[bucket * @width + column] = bits }
  column
}

pub fn Grid.remove_column(edit self, column: Size) { @vacant.push(column) }

// Returns a grid that starts with the columns `kept`, and has vacant ones for the rest of `width`.
pub fn Grid.resized(self, width: Size, kept: [Size]) -> Grid {
  var cells = List.filled(bucket_count * width, u64(0))
  if not kept.is_empty() {
    for bucket in 0..bucket_count {
      for number, column in kept {
        cells[bucket * width + number] = @get(Bucket(bucket), column)
      }
    }
  }

  Grid { width, cells, vacant: List.filled_by(width - kept.size, number => width - 1 - number) }
}
