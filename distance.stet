// How different two colors look, and tables that give a color's distance from a whole palette.

must only panic explicitly

import ./cell { Cell }
import ./palette { Color, ColorIndex, Palette, max_colors }

// The eye is most sensitive to green, and least to blue.
const red_weight = 3
const green_weight = 4
const blue_weight = 2

// Squared differences are divided by this, so that a distance fits in 16 bits.
const scale = 16

type Part = u16 where it <= 16_257

// The distances from one color to each of a palette's.
pub type Distances = [u16; max_colors]

// For each level of a channel, that channel's part of the distance to each of the palette's colors.
type ChannelTable = [[Part; max_colors]; 256]

pub type Tables { palette: Palette, red: ChannelTable, green: ChannelTable, blue: ChannelTable }

pub fn Tables.new(palette: Palette) -> Tables {
  Tables {
    palette,
    red: channel_table(palette, 16, red_weight),
    green: channel_table(palette, 8, green_weight),
    blue: channel_table(palette, 0, blue_weight),
  }
}

inline fn channel_table(palette: Palette, shift: Int, weight: Int) -> ChannelTable {
  var table: ChannelTable = [[0; max_colors]; 256]
  for level in 0..256 {
    for index in 0..max_colors {
      difference = (level - Int(u8.wrap(palette.color(u8(index)) >> shift))).abs()

      // Rounding up keeps 0 for equal levels alone, which is what makes an exact fit win.
      table[level][index] = u16((weight * difference * difference).ceil_div(scale))
    }
  }

  table
}

pub inline fn Tables.distances(self, color: Color) -> Distances {
  red = @red[u8.wrap(color >> 16)]
  green = @green[u8.wrap(color >> 8)]
  blue = @blue[u8.wrap(color)]
  var sums: Distances = [0; max_colors]
  for index in 0..max_colors { sums[index] = red[index] + green[index] + blue[index] }
  sums
}

// The sum of the distances between two cells' pixels.
pub fn Tables.difference(self, a: Cell, b: Cell) -> Size {
  var total: Size = 0
  for (color, places) in [(a.ink, a.pattern), (a.paper, ~a.pattern)] {
    distances = @distances(@palette.color(color))
    total += (places & b.pattern).count_ones() * Int(distances[b.ink])
    total += (places & ~b.pattern).count_ones() * Int(distances[b.paper])
  }

  total
}
