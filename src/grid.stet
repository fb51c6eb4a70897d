// The sieve's bits, as a u64 for each row and column. A row's are side by side, since a search
// reads a few rows of every column.
import ./fragments { Bucket }

pub const row_count = 4096

pub type Row = u16 where it < row_count

pub inline fn row_of(bucket: Bucket) -> Row { bucket % row_count }

// Nobody is using the `vacant` columns, and their cells mean nothing.
pub type Grid { pub readonly width: Size, cells: List<u64>, vacant: List<Size> }

pub fn Grid.new() -> Grid { Grid { width: 0, cells: [], vacant: [] } }

pub inline fn Grid.get(self, row: Row, column: Size) -> u64 { @cells[row * @width + column] }

pub inline fn Grid.set_bits(edit self, row: Row, column: Size, bits: u64) {
  @cells[row * @width + column] |= bits
}

// Fills a vacant column, and returns its number.
pub fn Grid.add_column(edit self, rows: [u64; row_count]) -> Size {
  column = @vacant.pop() else panic("the grid was made wide enough")
  for row, bits in rows { @cells[row * @width + column] = bits }
  column
}

pub fn Grid.remove_column(edit self, column: Size) { @vacant.push(column) }

// Returns a grid that starts with the columns `kept`, and has vacant ones for the rest of `width`.
pub fn Grid.resized(self, width: Size, kept: [Size]) -> Grid {
  var cells = List.filled(row_count * width, u64(0))
  if not kept.is_empty() {
    for row in 0..row_count {
      for number, column in kept { cells[row * width + number] = @get(Row(row), column) }
    }
  }

  Grid { width, cells, vacant: List.filled_by(width - kept.size, number => width - 1 - number) }
}
