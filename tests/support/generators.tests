// Random sources that the tests of several rules draw from.

import random
import /twocolor { Color, Frame, rgb }
import ./model { Dot }
import ./scenes { square_sprite }
import ./setup { Setup }

// With few levels in each channel, colors are often equal, equally near, or as far as can be.
pub fn coarse_color(edit rng: random.Rng) -> Color {
  levels: [u8; 5] = [0, 0x40, 0x80, 0xc0, 0xff]
  rgb(levels[rng.below(5)], levels[rng.below(5)], levels[rng.below(5)])
}

// Draws the pixels from a few colors, or from many.
pub fn random_dots(edit rng: random.Rng) -> List<Dot> {
  kinds = List.filled_by(1 << rng.below(7), _ => Dot {
    color: u32(rng.below(1 << 24)),
    importance: u8(rng.below(1 << rng.below(9))),
  })

  List.filled_by(64, _ => kinds[rng.below(kinds.size)])
}

// Sprinkles two colors over some cells. They're mostly the palette's, and often cover the cell.
pub fn scribble(edit frame: Frame, setup: Setup, edit rng: random.Rng) {
  for _ in 0..rng.below(2 * setup.columns * setup.rows) {
    (left, top) = (8 * rng.below(setup.columns), 8 * rng.below(setup.rows))
    pair: List<Color> = List.filled_by(2, _ => {
      if rng.below(4) == 0 {
        u32(rng.below(1 << 24))
      } else {
        setup.colors[rng.below(setup.colors.size)]
      }
    })

    importance = u8(rng.below(1 << rng.below(9)))
    sparseness = if rng.below(2) == 0 { 1 } else { 1 + rng.below(30) }
    for at in 0..64 {
      if rng.below(sparseness) == 0 {
        frame.set(left + at % 8, top + at / 8, pair[rng.below(2)], importance)
      }
    }
  }
}

// Draws a square of one color, with an outline of another, somewhere on the frame or partly off it.
pub fn stamp(edit frame: Frame, paints: [Color], importance: u8, edit rng: random.Rng) {
  (inside, outline) = (paints[rng.below(paints.size)], paints[rng.below(paints.size)])
  side = 1 + rng.below(12)
  (x, y) = (rng.below(frame.width) - side / 2, rng.below(frame.height) - side / 2)
  frame.draw(square_sprite(side, inside, inside), x, y, importance, outline: outline)
}

pub fn stamp_some(edit frame: Frame, paints: [Color], edit rng: random.Rng) {
  for _ in 0..rng.below(4) {
    importance = u8(rng.below(2 << rng.below(8)))
    stamp(edit frame, paints, importance, edit rng)
  }
}
