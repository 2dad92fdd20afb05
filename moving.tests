// Moves characters over plain scenery as a caller would, and looks at every picture.

import ./twocolor { Animator, Color, Frame, Machine, Palette }

const black: Color = 0x000000
const green: Color = 0x00aa00
const red: Color = 0xaa0000
const dark_gray: Color = 0x555555
const light_gray: Color = 0xaaaaaa
const yellow: Color = 0xffff55

data Square { left: Int, top: Int, side: Int, color: Color, importance: u8 = 0 }

fn scene(machine: Machine, scenery: Color, squares: [Square] = []) -> Frame {
  var frame = Frame.new(machine, scenery)
  for square in squares {
    for y in square.top..square.top + square.side {
      for x in square.left..square.left + square.side {
        frame.set(x, y, square.color, square.importance)
      }
    }
  }

  frame
}

// An animator of one cell that has been given just the scenery, at each of three steadinesses.
fn animator_on(scenery: Color) -> Animator {
  var animator = Animator.new(Machine.new(8, 8), Palette.cga(), 9, each(u8(12), 0, 255))
  _ = animator.step(scene(animator.machine, scenery))
  animator
}

fn picture_of(edit animator: Animator, scenery: Color, squares: [Square]) -> List<Color> {
  _ = animator.step(scene(animator.machine, scenery, squares))
  animator.hold().shown.colors(Palette.cga())
}

// The colors of a cell in which these squares come out exactly.
fn exactly(scenery: Color, squares: [Square]) -> List<Color> {
  frame = scene(Machine.new(8, 8), scenery, squares)
  List.filled_by(64, at => frame.color(at % 8, at / 8))
}

test "a gray character doesn't wear away as it walks or hops" {
  var animator = animator_on(dark_gray)
  importance = each(u8(255), 1)
  for left in each([0, 1, 2, 3, 4], [0, 4, 0, 4, 0]) {
    square = Square { left, top: 2, side: 4, color: 0x808080, importance }
    expect picture_of(edit animator, dark_gray, [square])
      == exactly(dark_gray, [Square { ..square, color: light_gray }])
  }
}

test "a yellow character doesn't wear away on green" {
  var animator = animator_on(green)
  importance = each(u8(255), 1)
  for left in 0..=4 {
    square = Square { left, top: 2, side: 4, color: 0xc8c800, importance }
    expect picture_of(edit animator, green, [square])
      == exactly(green, [Square { ..square, color: yellow }])
  }
}

test "a character with a third color doesn't wear away" {
  var animator = animator_on(dark_gray)
  for left in 0..=4 {
    square = Square { left, top: 2, side: 4, color: 0x808080, importance: 255 }
    corner = Square { ..square, side: 1, color: red }
    expect picture_of(edit animator, dark_gray, [square, corner]) == exactly(dark_gray, [
      Square { ..square, color: light_gray },
      Square { ..corner, color: dark_gray },
    ])
  }
}

test "a character doesn't smear on scenery that's as near to its color as to another" {
  var animator = animator_on(0x005500)
  for left in 0..=6 {
    square = Square { left, top: 3, side: 2, color: green, importance: 100 }
    expect picture_of(edit animator, 0x005500, [square]) == exactly(black, [square])
  }
}

test "one pixel doesn't recolor scenery that's as near to its color as to another" {
  (scenery, shown, color) =
    each((u32(0x00ff00), green, u32(0x55ff55)), (0xff00ff, 0xaa00aa, 0xff55ff))
  var animator = animator_on(scenery)
  speck = Square { left: 3, top: 3, side: 1, color, importance: 100 }
  expect picture_of(edit animator, scenery, [speck]) == exactly(shown, [speck])
}

// Steps a screen of three cells from plain white through these grays, with a character in the
// middle one. It then leaves, and this returns the colors that are shown.
fn after_fade(levels: [Int], steadiness: u8) -> Set<Color> {
  machine = Machine.new(24, 8)
  var animator = Animator.new(machine, Palette.cga(), 27, steadiness), gray: Color = 0xffffff
  character = Square { left: 10, top: 2, side: 4, color: red, importance: 100 }
  _ = animator.step(scene(machine, gray))
  for level in levels {
    gray = u32(level) * 0x010101
    _ = animator.step(scene(machine, gray, [character]))
  }

  Set.of(picture_of(edit animator, gray, []))
}

test "a character leaves no footprint on a fade of two frames" {
  expect after_fade([0xaa, 0x7e], steadiness: 12) == Set.of([light_gray])
  expect after_fade([0xaa, 0x7e], steadiness: 0) == Set.of([dark_gray])
}

test "a character leaves no footprint on a slow fade" {
  levels = List.filled_by(26, at => 0xfb - 5 * at)
  expect levels.last() == 0x7e
  expect after_fade(levels, steadiness: 12) == Set.of([light_gray])
}

test "a fade that comes back to its start looks as it did, and is followed again from there" {
  var animator = Animator.new(Machine.new(8, 8), Palette.cga(), 9)
  character = Square { left: 2, top: 2, side: 4, color: red, importance: 100 }
  expect picture_of(edit animator, 0x7e7e7e, []) == exactly(dark_gray, [])
  _ = picture_of(edit animator, light_gray, [character])
  expect picture_of(edit animator, 0x7e7e7e, []) == exactly(dark_gray, [])

  // With no character, steadiness would have kept light gray all along.
  expect picture_of(edit animator, 0x7f7f7f, []) == exactly(light_gray, [])
}
