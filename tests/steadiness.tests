// What steadiness keeps as it is, to limit flicker, and where it gives way.

import ./support/cga { black, dark_gray, green, light_gray }
import ./support/pictures { colors_after, one_cell_animator }
import ./support/scenes { Square, exactly, halves, scene }

test "steadiness can keep an old shape after a cut" {
  shape = halves(0, dark_gray, light_gray)
  (steadiness, expected) = each((12, exactly(black, shape)), (0, exactly(light_gray)))
  var animator = one_cell_animator(u8(steadiness))
  _ = animator.step(scene(black, shape))
  expect colors_after(edit animator, scene(0x808080)) == expected
}

test "two pairs are compared only on the pixels for which they differ" {
  var animator = one_cell_animator()
  _ = animator.step(scene(0x10a020))

  // Over the whole cell, staying all green would be only 8% worse.
  speck = Square { left: 3, top: 3, side: 1, color: dark_gray }
  expect colors_after(edit animator, scene(0x10a020, [speck])) == exactly(green, [speck])
}

test "steadiness can hide a faint character in a cell with three own colors" {
  (importance, is_shown) = each((9, false), (10, true))
  speck = Square { left: 3, top: 3, side: 1, color: black }
  character = Square { left: 4, top: 4, side: 4, color: 0x808080, importance: u8(importance) }
  var animator = one_cell_animator()
  expect colors_after(edit animator, scene(dark_gray, [speck])) == exactly(dark_gray, [speck])
  shown = if is_shown { Square { ..character, color: light_gray } } else { speck }
  expect colors_after(edit animator, scene(dark_gray, [speck, character]))
    == exactly(dark_gray, [shown])
}
