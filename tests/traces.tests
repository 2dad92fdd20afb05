// Rule 8: a character leaves no trace, on still scenery or on a fade.

import /twocolor { Color, Frame }
import ./support/cga { black, dark_gray, light_gray, red, white }
import ./support/pictures { colors_after, one_cell_animator }
import ./support/scenes { Square, exactly, scene }

const character = Square { left: 2, top: 2, side: 4, color: red, importance: 100 }

test "a snowflake leaves a lasting mark, unless it's a character" {
  (importance, left_behind) = each((0, dark_gray), (1, black))
  flake = Square { left: 3, top: 3, side: 1, color: white, importance: u8(importance) }
  var animator = one_cell_animator()
  expect colors_after(edit animator, scene(0x2c2c2c)) == exactly(black)
  expect colors_after(edit animator, scene(0x2c2c2c, [flake])) == exactly(dark_gray, [flake])
  expect colors_after(edit animator, scene(0x2c2c2c)) == exactly(left_behind)
}

// What a cell shows after plain white, these frames, and then plain 7e7e7e. That's a little nearer
// to dark gray, so it only ends light gray if the fade was followed through that color.
fn end_of_fade(frames: [Frame]) -> List<Color> {
  var animator = one_cell_animator()
  for frame in [scene(white)] + frames { _ = animator.step(frame) }
  colors_after(edit animator, scene(0x7e7e7e))
}

test "a fade passes over a frame whose scenery is mixed" {
  speck = Square { left: 0, top: 0, side: 1, color: 0xababab }
  expect end_of_fade([scene(light_gray, [character])]) == exactly(light_gray)
  expect end_of_fade([scene(light_gray, [character, speck])]) == exactly(dark_gray)
}

test "a fade passes over a frame whose scenery is wholly hidden" {
  hidden = scene(light_gray, [Square { ..character, left: 0, top: 0, side: 8 }])
  expect end_of_fade([scene(light_gray, [character]), hidden]) == exactly(light_gray)
  expect end_of_fade([hidden]) == exactly(dark_gray)
}
