// Rule 12: a character doesn't wear away or smear as it moves.

import /twocolor { Animator, Color }
import ./support/cga { black, dark_gray, green, light_gray, red, yellow }
import ./support/pictures { colors_after, one_cell_animator }
import ./support/scenes { Square, exactly, scene }

// An animator of one cell that has been given just the scenery, at each of three steadinesses.
fn animator_on(scenery: Color) -> Animator {
  var animator = one_cell_animator(steadiness: each(u8(12), 0, 255))
  _ = animator.step(scene(scenery))
  animator
}

test "a gray character doesn't wear away as it walks or hops" {
  var animator = animator_on(dark_gray)
  importance = each(u8(255), 1)
  for left in each([0, 1, 2, 3, 4], [0, 4, 0, 4, 0]) {
    square = Square { left, top: 2, side: 4, color: 0x808080, importance }
    expect colors_after(edit animator, scene(dark_gray, [square]))
      == exactly(dark_gray, [Square { ..square, color: light_gray }])
  }
}

test "a yellow character doesn't wear away on green" {
  var animator = animator_on(green)
  importance = each(u8(255), 1)
  for left in 0..=4 {
    square = Square { left, top: 2, side: 4, color: 0xc8c800, importance }
    expect colors_after(edit animator, scene(green, [square]))
      == exactly(green, [Square { ..square, color: yellow }])
  }
}

test "a character with a third color doesn't wear away" {
  var animator = animator_on(dark_gray)
  for left in 0..=4 {
    square = Square { left, top: 2, side: 4, color: 0x808080, importance: 255 }
    corner = Square { ..square, side: 1, color: red }
    expect colors_after(edit animator, scene(dark_gray, [square, corner])) == exactly(dark_gray, [
      Square { ..square, color: light_gray },
      Square { ..corner, color: dark_gray },
    ])
  }
}

test "a character doesn't smear on scenery that's as near to its color as to another" {
  var animator = animator_on(0x005500)
  for left in 0..=6 {
    square = Square { left, top: 3, side: 2, color: green, importance: 100 }
    expect colors_after(edit animator, scene(0x005500, [square])) == exactly(black, [square])
  }
}
