// Names for the CGA palette's colors. In every test, such a name stands for 0xRRGGBB.

import /twocolor { Color }

pub const black: Color = 0x000000
pub const blue: Color = 0x0000aa
pub const green: Color = 0x00aa00
pub const red: Color = 0xaa0000
pub const light_gray: Color = 0xaaaaaa
pub const dark_gray: Color = 0x555555
pub const yellow: Color = 0xffff55
pub const white: Color = 0xffffff
