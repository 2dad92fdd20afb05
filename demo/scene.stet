// The demo's animation. Hardly any of its colors are in the screen's palette.

import twocolor { Color, Frame, Machine, rgb }
import ./walker

pub const width = 160
pub const height = 96
pub const frames = 180

pub const palette: List<Color> = [
  0x101018, 0x3868c8, 0x60a0e8, 0xa8d8f8, 0xf8f8f8, 0x185828, 0x309038, 0x78c048,
  0x684020, 0xb88850, 0xe02828, 0xf8c898, 0xf8e040, 0x283078, 0x788898, 0xf08830,
]

const horizon = 72
const clothes = 0xe83020
const skin = 0xffcc99

const body = [
  "...rrrr...",
  "..rrrrrrr.",
  "..ssssss..",
  "..ssssrs..",
  "..ssssss..",
  "...ssss...",
  "..rrrrrr..",
  ".rrrrrrrr.",
  "rr.rrrr.rr",
  "ss.rrrr.ss",
  "...rrrr...",
  "...rrrr...",
]

const strides = [
  ["...rrrr...", "..rr..rr..", ".rr....rr.", ".rrr...rrr"],
  ["...rrrr...", "....rr....", "....rr....", "....rrr..."],
]

pub fn draw(machine: Machine, time: Size, importance: u8) -> Frame {
  var frame = Frame.new(machine, 0)
  for y in 0..height {
    for x in 0..width { frame.set(x, y, backdrop(x, y)) }
  }

  disc(edit frame, 136, 14, 8, 0xffe450)
  for (x, y, radius) in [(10, 22, 5), (18, 19, 7), (27, 22, 5)] {
    disc(edit frame, x + time / 3, y, radius, 0xf4f6ff)
  }

  tree(edit frame, 52, 52, 17)
  tree(edit frame, 112, 57, 12)
  for y, line in body.list() + strides[time / 5 % 2].list() {
    for x, letter in line.bytes {
      // The clothes count for more than the skin, so they lead in a cell that has both.
      if letter == 'r' { frame.set(time - 10 + x, 60 + y, clothes, importance) }
      if letter == 's' { frame.set(time - 10 + x, 60 + y, skin, importance / 20) }
    }
  }

  walker.draw(edit frame, time, importance)
  frame
}

fn backdrop(x: Int, y: Int) -> Color {
  if y >= horizon + 8 {
    return if (x * 7 + y * y * 3) % 23 == 0 { 0x388c34 } else { 0x70bc4c }
  }

  if y >= horizon {
    return if (x * 5 + y * 11) % 19 == 0 { 0x705030 } else { 0xc09058 }
  }

  // The sky pales toward the horizon, in bands that are too fine for the palette.
  band = (y + (x + y) % 2 * 2) / 2
  rgb(u8(52 + 3 * band), u8(104 + 3 * band), u8(204 + band))
}

fn disc(edit frame: Frame, center_x: Int, center_y: Int, radius: Int, color: Color) {
  for y in -radius..=radius {
    for x in -radius..=radius {
      if x * x + y * y <= radius * radius + radius / 2 {
        frame.set(center_x + x, center_y + y, color)
      }
    }
  }
}

fn tree(edit frame: Frame, center_x: Int, center_y: Int, radius: Int) {
  for y in center_y..horizon {
    for x in center_x - 2..center_x + 3 { frame.set(x, y, 0x603c1c) }
  }

  disc(edit frame, center_x, center_y, radius, 0x288434)
  disc(edit frame, center_x - radius / 4, center_y - radius / 3, radius / 3, 0x68b444)
}
