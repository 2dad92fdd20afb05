// What video memory holds for one cell.

must only panic explicitly

import ./machine { cell_bytes, cell_side }
import ./palette { ColorIndex }

// The pattern has a bit for each pixel, line by line from its highest bit, and a 1 shows the ink.
pub data Cell { pattern: u64 = 0, ink: ColorIndex = 0, paper: ColorIndex = 0 }

// A number of bytes to write for one cell.
pub type Cost = Int where 0 <= it <= cell_bytes

pub fn Cell.pattern_byte(self, line: Int) -> u8 {
  require 0 <= line < cell_side

  u8.wrap(@pattern >> (56 - 8 * line))
}

pub fn Cell.colors_byte(self) -> u8 { (@paper << 4) | @ink }

// The color of a pixel, counting line by line from the top left.
pub spec fn Cell.color_at(self, at: Int) -> ColorIndex {
  if has_bit(@pattern, 63 - at) { @ink } else { @paper }
}

pub spec fn Cell.looks_like(self, other: Cell) -> Bool {
  every at in 0..cell_side * cell_side { @color_at(at) == other.color_at(at) }
}

// One of the cell's bytes, numbered as by `Machine.part_of`.
pub spec fn Cell.byte(self, part: Int) -> u8 {
  if 0 <= part < cell_side { @pattern_byte(part) } else { @colors_byte() }
}

// The same picture, with the ink and the paper swapped.
pub fn Cell.inverted(self) -> Cell { Cell { pattern: ~@pattern, ink: @paper, paper: @ink } }

// Only the bytes that differ have to be written.
pub fn Cell.cost_from(self, before: Cell) -> Cost {
  claim result == @lines_differing(before, cell_side) + Int(@colors_byte() != before.colors_byte())

  var cost = Int(@colors_byte() != before.colors_byte())
  for line in 0..cell_side {
    cost += Int(@pattern_byte(line) != before.pattern_byte(line))
  }

  cost
}

// How many of the first lines of two patterns differ.
pub spec fn Cell.lines_differing(self, other: Cell, lines: Int) -> Int {
  range_list(0, lines)
    .count(line => 0 <= line < cell_side and @pattern_byte(line) != other.pattern_byte(line))
}

// Of the ways to store a cell's picture, returns one that takes the fewest writes.
pub fn cheapest_form(wanted: Cell, current: Cell) -> Cell {
  claim result.looks_like(wanted)

  // With the same ink and paper, any pattern will do.
  if wanted.pattern == 0 or wanted.ink == wanted.paper {
    return Cell { ..current, ink: wanted.paper, paper: wanted.paper }
  }

  if ~wanted.pattern == 0 {
    return Cell { ..current, ink: wanted.ink, paper: wanted.ink }
  }

  inverted = wanted.inverted()
  if inverted.cost_from(current) < wanted.cost_from(current) { inverted } else { wanted }
}
