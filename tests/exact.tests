// Rule 4: a cell of two colors comes out exactly, and a character's two own colors both show.

import /cell { Cell }
import /twocolor { Palette }
import ./support/cga { green }
import ./support/model { Dot }
import ./support/pictures { colors_after, fitted, one_cell_animator }
import ./support/scenes { Square, dots_of, exactly, scene }
import ./support/setup { Colors }

test "every pair of the palette's colors can be shown exactly" {
  palette = Palette.cga()
  for a in 0..16 {
    for b in 0..16 {
      cell = fitted(dots_of([(63, palette.color(u8(a)), 255), (1, palette.color(u8(b)), 0)]))
      expect model.looks(cell) == List.filled(63, a) + [b]
    }
  }
}

test "colors that are one level apart are told apart" {
  palette = Palette.new([0x000001, 0x000002, 0x000003])
  dots = dots_of([(63, 0x000003, 255), (1, 0x000002, 0)])
  expect model.looks(fitted(dots, Cell {}, palette)) == List.filled(63, 2) + [1]
}

test "two colors that fit come out exactly" (
  colors: Colors,
  shape: Cell,
  current: Cell,
  importance: [u8; 64],
  steadiness: u8,
) {
  wanted = model.looks(shape).map(index => colors[index % colors.size])
  dots = List.filled_by(64, at => Dot { color: wanted[at], importance: importance[at] })
  palette = Palette.new(colors)
  expect model.looks(fitted(dots, current, palette, steadiness))
      .map(index => palette.color(u8(index)))
    == wanted
}

test "one pixel doesn't recolor scenery that's as near to its color as to another" {
  (scenery, shown, color) =
    each((u32(0x00ff00), green, u32(0x55ff55)), (0xff00ff, 0xaa00aa, 0xff55ff))
  var animator = one_cell_animator(steadiness: each(u8(12), 0, 255))
  _ = animator.step(scene(scenery))
  speck = Square { left: 3, top: 3, side: 1, color, importance: 100 }
  expect colors_after(edit animator, scene(scenery, [speck])) == exactly(shown, [speck])
}
