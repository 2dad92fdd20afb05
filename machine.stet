// The shape of a screen, the layout of its memory, and the timing of its beam.
//
// Memory begins with the patterns: each line of pixels from the top, with a byte for each cell that
// the line crosses. Then comes a byte of colors for each cell, row by row.
//
// Time is counted in ticks from the start of a frame, and a tick is the time that it takes to write
// one byte. The beam draws the visible lines from the top, and then rests for the blank lines.

must only panic explicitly

// A cell's width and height in pixels.
pub const cell_side = 8

// The memory of one cell: a byte of pattern for each line, and a byte of colors.
pub const cell_bytes = cell_side + 1

// These keep every address within 32 bits, and every tick within 64.
pub const max_side = 1 << 16
const max_timing = 1 << 30

pub type Side = Int where 1 <= it <= max_side
pub type CellCount = Int where 1 <= it <= max_side / cell_side

pub type Machine {
  pub readonly columns: CellCount,
  pub readonly rows: CellCount,
  pub readonly blank_lines: Int where 1 <= it <= max_timing,
  pub readonly writes_per_line: Int where 1 <= it <= max_timing,
} where blank_lines * writes_per_line >= cell_bytes

pub type BadMachine = size | timing | short_blank

BadMachine is Shown {
  fn text(self) -> Text {
    match self {
      :size =>
        "the width and height must be multiples of {cell_side}, from {cell_side} to {max_side}"
      :timing => "blank_lines and writes_per_line must be from 1 to {max_timing}"
      :short_blank => "the blank lines must leave time to write a cell's {cell_bytes} bytes"
    }
  }
}

// The width and height are in pixels. The default timing is close to a ZX Spectrum's.
pub fn Machine.new(
  width: Int,
  height: Int,
  blank_lines: Int = 120,
  writes_per_line: Int = 14,
) -> Machine fails BadMachine {
  claim succeeds
    == ([width, height].all(side => 8 <= side <= 65_536 and side % 8 == 0)
      and [blank_lines, writes_per_line].all(count => 1 <= count <= 1 << 30)
      and blank_lines * writes_per_line >= 9)
  claim if succeeds {
    result.width() == width
      and result.height() == height
      and result.blank_lines == blank_lines
      and result.writes_per_line == writes_per_line
  }

  if not (is_whole_cells(width) and is_whole_cells(height)) { fail :size }
  if not (1 <= blank_lines <= max_timing and 1 <= writes_per_line <= max_timing) { fail :timing }

  // The bottom row can only be written during the blank lines, so it would never be served.
  if blank_lines * writes_per_line < cell_bytes { fail :short_blank }
  Machine { columns: width / cell_side, rows: height / cell_side, blank_lines, writes_per_line }
}

fn is_whole_cells(pixels: Int) -> Bool { 1 <= pixels <= max_side and pixels % cell_side == 0 }

pub fn Machine.width(self) -> Side { @columns * cell_side }
pub fn Machine.height(self) -> Side { @rows * cell_side }
pub fn Machine.cell_count(self) -> Size { @columns * @rows }
pub fn Machine.memory_size(self) -> Size { @cell_count() * cell_bytes }
pub fn Machine.frame_ticks(self) -> Int { (@height() + @blank_lines) * @writes_per_line }

// The address of the eight pixels that a column of cells has on line y.
pub fn Machine.pattern_address(self, column: Int, y: Int) -> Size {
  require 0 <= column < @columns, 0 <= y < @height()

  claim result < @memory_size() and @row_of(result) == y / cell_side
  claim @column_of(result) == column and @part_of(result) == y % cell_side

  y * @columns + column
}

pub fn Machine.colors_address(self, column: Int, row: Int) -> Size {
  require 0 <= column < @columns, 0 <= row < @rows

  claim result < @memory_size() and @row_of(result) == row
  claim @column_of(result) == column and @part_of(result) == cell_side

  (@height() + row) * @columns + column
}

// The first tick at which the beam has finished with a row of cells.
pub fn Machine.tick_after_row(self, row: Int) -> Int {
  require 0 <= row < @rows

  (row + 1) * cell_side * @writes_per_line
}

// The row of cells that an address belongs to.
pub spec fn Machine.row_of(self, address: Int) -> Int {
  line = address / @columns
  if line < @rows * cell_side { line / cell_side } else { line - @rows * cell_side }
}

pub spec fn Machine.column_of(self, address: Int) -> Int { address % @columns }

// The cell that an address belongs to, counting row by row.
pub spec fn Machine.cell_of(self, address: Int) -> Int {
  claim if 0 <= address < @memory_size() { 0 <= result < @cell_count() }

  @row_of(address) * @columns + @column_of(address)
}

// Which of its cell's bytes an address is: a line of the pattern, or after those, the colors.
pub spec fn Machine.part_of(self, address: Int) -> Int {
  line = address / @columns
  if line < @rows * cell_side { line % cell_side } else { cell_side }
}

// The beam has left the address's row of cells for good in this frame, and the frame hasn't ended.
pub spec fn Machine.is_behind_beam(self, address: Int, tick: Int) -> Bool {
  0 <= address < @columns * @rows * cell_bytes
    and tick >= (@row_of(address) + 1) * cell_side * @writes_per_line
    and tick < (@rows * cell_side + @blank_lines) * @writes_per_line
}
