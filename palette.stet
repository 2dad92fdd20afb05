// The colors that a screen can show.

must only panic explicitly

// A cell names each of its two colors with four bits.
pub const max_colors = 16

// A color as 0xRRGGBB.
pub type Color = u32 where it <= 0xff_ffff
pub type ColorIndex = u8 where it < max_colors

// A short palette is filled up with its first color, so that every index has a meaning.
pub type Palette { colors: [Color; max_colors], pub readonly size: Int where 1 <= it <= max_colors }
  claim every spare in @size..max_colors { @colors[spare] == @colors[0] }

pub data BadPalette { size: Int }

BadPalette is Shown {
  fn text(self) -> Text {
    "a palette has from 1 to {max_colors} colors, and not {@size}"
  }
}

pub fn Palette.new(colors: [Color]) -> Palette fails BadPalette {
  claim succeeds == (1 <= colors.size <= 16)
  claim if succeeds {
    result.size == colors.size and every index, color in colors { result.color(u8(index)) == color }
  }

  if not 1 <= colors.size <= max_colors { fail BadPalette { size: colors.size } }
  var filled: [Color; max_colors] = [colors[0]; max_colors]
  for index, color in colors { filled[index] = color }
  Palette { colors: filled, size: colors.size }
}

// The 16 colors of a PC's text screen, from black to white.
pub fn Palette.cga() -> Palette {
  Palette {
    colors: [
      0x000000, 0x0000aa, 0x00aa00, 0x00aaaa, 0xaa0000, 0xaa00aa, 0xaa5500, 0xaaaaaa,
      0x555555, 0x5555ff, 0x55ff55, 0x55ffff, 0xff5555, 0xff55ff, 0xffff55, 0xffffff,
    ],
    size: max_colors,
  }
}

pub fn Palette.color(self, index: ColorIndex) -> Color { @colors[index] }

pub fn rgb(red: u8, green: u8, blue: u8) -> Color {
  (u32(red) << 16) | (u32(green) << 8) | u32(blue)
}
