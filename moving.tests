// Moves characters over plain scenery as a caller would, and looks at every picture.

import ./tests/support/cga { black, dark_gray, green, light_gray, red, yellow }
import ./tests/support/pictures { colors_after, one_cell_animator }
import ./tests/support/scenes { Square, exactly, scene }
import ./twocolor { Animator, Color, Machine, Palette }

// An animator of one cell that has been given just the scenery, at each of three steadinesses.
fn animator_on(scenery: Color) -> Animator {
  var animator = one_cell_animator(steadiness: each(u8(12), 0, 255))
  _ = animator.step(scene(scenery))
  animator
}

test "a gray character doesn't wear away as it walks or hops" {
  var animator = animator_on(dark_gray)
  importance = each(u8(255), 1)
  for left in each([0, 1, 2, 3, 4], [0, 4, 0, 4, 0]) {
    square = Square { left, top: 2, side: 4, color: 0x808080, importance }
    expect colors_after(edit animator, scene(dark_gray, [square]))
      == exactly(dark_gray, [Square { ..square, color: light_gray }])
  }
}

test "a yellow character doesn't wear away on green" {
  var animator = animator_on(green)
  importance = each(u8(255), 1)
  for left in 0..=4 {
    square = Square { left, top: 2, side: 4, color: 0xc8c800, importance }
    expect colors_after(edit animator, scene(green, [square]))
      == exactly(green, [Square { ..square, color: yellow }])
  }
}

test "a character with a third color doesn't wear away" {
  var animator = animator_on(dark_gray)
  for left in 0..=4 {
    square = Square { left, top: 2, side: 4, color: 0x808080, importance: 255 }
    corner = Square { ..square, side: 1, color: red }
    expect colors_after(edit animator, scene(dark_gray, [square, corner])) == exactly(dark_gray, [
      Square { ..square, color: light_gray },
      Square { ..corner, color: dark_gray },
    ])
  }
}

test "a character doesn't smear on scenery that's as near to its color as to another" {
  var animator = animator_on(0x005500)
  for left in 0..=6 {
    square = Square { left, top: 3, side: 2, color: green, importance: 100 }
    expect colors_after(edit animator, scene(0x005500, [square])) == exactly(black, [square])
  }
}

test "one pixel doesn't recolor scenery that's as near to its color as to another" {
  (scenery, shown, color) =
    each((u32(0x00ff00), green, u32(0x55ff55)), (0xff00ff, 0xaa00aa, 0xff55ff))
  var animator = animator_on(scenery)
  speck = Square { left: 3, top: 3, side: 1, color, importance: 100 }
  expect colors_after(edit animator, scene(scenery, [speck])) == exactly(shown, [speck])
}

// Steps a screen of three cells from plain white through these grays, with a character in the
// middle one. It then leaves, and this returns the colors that are shown.
fn after_fade(levels: [Int], steadiness: u8) -> Set<Color> {
  machine = Machine.new(24, 8)
  var animator = Animator.new(machine, Palette.cga(), 27, steadiness), gray: Color = 0xffffff
  character = Square { left: 10, top: 2, side: 4, color: red, importance: 100 }
  _ = animator.step(scene(gray, cells: 3))
  for level in levels {
    gray = u32(level) * 0x010101
    _ = animator.step(scene(gray, [character], cells: 3))
  }

  Set.of(colors_after(edit animator, scene(gray, cells: 3)))
}

test "a character leaves no footprint on a fade of two frames" {
  expect after_fade([0xaa, 0x7e], steadiness: 12) == Set.of([light_gray])
  expect after_fade([0xaa, 0x7e], steadiness: 0) == Set.of([dark_gray])
}

test "a character leaves no footprint on a slow fade" {
  levels = List.filled_by(26, at => 0xfb - 5 * at)
  expect levels.last() == 0x7e
  expect after_fade(levels, steadiness: 12) == Set.of([light_gray])
}

test "a fade that comes back to its start looks as it did, and is followed again from there" {
  var animator = one_cell_animator()
  character = Square { left: 2, top: 2, side: 4, color: red, importance: 100 }
  expect colors_after(edit animator, scene(0x7e7e7e)) == exactly(dark_gray)
  _ = colors_after(edit animator, scene(light_gray, [character]))
  expect colors_after(edit animator, scene(0x7e7e7e)) == exactly(dark_gray)

  // With no character, steadiness would have kept light gray all along.
  expect colors_after(edit animator, scene(0x7f7f7f)) == exactly(light_gray)
}
