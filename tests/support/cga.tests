// Names for the CGA palette's colors. In every test, such a name stands for 0xRRGGBB.

import /twocolor { Color, ColorIndex, Palette }

pub const black: Color = 0x000000
pub const blue: Color = 0x0000aa
pub const green: Color = 0x00aa00
pub const red: Color = 0xaa0000
pub const brown: Color = 0xaa5500
pub const light_gray: Color = 0xaaaaaa
pub const dark_gray: Color = 0x555555
pub const sky: Color = 0x55ffff
pub const yellow: Color = 0xffff55
pub const white: Color = 0xffffff

// This isn't in the palette. It's as near to black as to green.
pub const dark_green: Color = 0x005500

pub fn index_of(color: Color) -> ColorIndex {
  colors = List.filled_by(16, index => Palette.cga().color(u8(index)))
  u8(colors.find(color) else panic("the color is one of the palette's"))
}
