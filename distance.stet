// How different two colors look, and tables that give a color's distance from a whole palette.
//
// A distance is the difference in red, plus twice that in green, plus that in blue. The differences
// aren't squared, because squares favor compromises: a cell of tree and sky would come out gray.

must only panic explicitly

import ./cell { Cell }
import ./palette { Color, Palette, max_colors }

// From black to white. A whole cell of these still adds up to less than 2^16.
pub const max_distance = 4 * 255

pub type Distance = u16 where it <= max_distance

pub spec fn distance(a: Color, b: Color) -> Int {
  opaque

  claim 0 <= result <= max_distance and (result == 0) == (a == b)

  channel_distance(level_of(a, 16), level_of(b, 16))
    + 2 * channel_distance(level_of(a, 8), level_of(b, 8))
    + channel_distance(level_of(a, 0), level_of(b, 0))
}

spec fn level_of(color: Color, shift: Int) -> Int { (color >> shift) % 256 }
spec fn channel_distance(a: Int, b: Int) -> Int { max(a - b, b - a) }

// The distances from one color to each of a palette's.
pub type Distances = [Distance; max_colors]

// For each level of a channel, how far that is from the same channel of each of the palette's
// colors.
type ChannelTable = [[u8; max_colors]; 256]

pub type Tables {
  pub readonly palette: Palette,
  red: ChannelTable,
  green: ChannelTable,
  blue: ChannelTable,
}
  claim is_table_of(@red, @palette, 16)
    and is_table_of(@green, @palette, 8)
    and is_table_of(@blue, @palette, 0)

spec fn is_table_of(table: ChannelTable, palette: Palette, shift: Int) -> Bool {
  every level in 0..256 {
    every index in 0..max_colors {
      table[level][index] == channel_distance(level, level_of(palette.color(u8(index)), shift))
    }
  }
}

pub fn Tables.new(palette: Palette) -> Tables {
  claim result.palette == palette

  Tables {
    palette,
    red: channel_table(palette, 16),
    green: channel_table(palette, 8),
    blue: channel_table(palette, 0),
  }
}

inline fn channel_table(palette: Palette, shift: Int) -> ChannelTable {
  proved require shift is 0 | 8 | 16
  claim is_table_of(result, palette, shift)

  var table: ChannelTable = [[0; max_colors]; 256]
  for level in 0..256 {
    for index in 0..max_colors {
      table[level][index] = u8((level - Int(u8.wrap(palette.color(u8(index)) >> shift))).abs())
    }
  }

  table
}

pub inline fn Tables.distances(self, color: Color) -> Distances {
  claim every k in 0..max_colors { result[k] == distance(color, @palette.color(u8(k))) }

  red = @red[u8.wrap(color >> 16)]
  green = @green[u8.wrap(color >> 8)]
  blue = @blue[u8.wrap(color)]
  var sums: Distances = [0; max_colors]
  for k in 0..max_colors { sums[k] = u16(red[k]) + 2 * u16(green[k]) + u16(blue[k]) }
  sums
}

// The sum of the distances between two cells' pixels.
pub fn Tables.difference(self, a: Cell, b: Cell) -> u16 {
  claim never panics

  proof four_parts_make_a_cell(a.pattern, b.pattern)
  var total = 0
  for (color, places) in [(a.ink, a.pattern), (a.paper, ~a.pattern)] {
    distances = @distances(@palette.color(color))
    total += (places & b.pattern).count_ones() * Int(distances[b.ink])
    total += (places & ~b.pattern).count_ones() * Int(distances[b.paper])
  }

  u16.of(total) else panic("each of the 64 pixels is counted once")
}

proof fn four_parts_make_a_cell(a: u64, b: u64) {
  claim (a & b).count_ones()
      + (a & ~b).count_ones()
      + (~a & b).count_ones()
      + (~a & ~b).count_ones()
    == 64

  prove (a & b).count_ones() + (a & ~b).count_ones() == a.count_ones() by bits
  prove (~a & b).count_ones() + (~a & ~b).count_ones() == (~a).count_ones() by bits
  prove a.count_ones() + (~a).count_ones() == 64 by bits
}
