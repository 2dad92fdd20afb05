// What steadiness keeps as it is, to limit flicker, and where it gives way.

import random
import /cell { Cell }
import /twocolor { Animator, Frame, Machine, Palette }
import ./support/cga { black, brown, dark_gray, dark_green, green, index_of, light_gray, red }
import ./support/generators { random_dots }
import ./support/model { Dot }
import ./support/pictures { colors_after, fitted, one_cell_animator, runs_of }
import ./support/scenes { Run, Square, dots_of, exactly, halves, scene }
import ./support/setup { Colors }

test "by default, a cell keeps a color that's up to 12% worse than the best" {
  machine = Machine.new(8, 8)
  var animator = Animator.new(machine, Palette.new([0, 212, 0xff0000]), 9)
  var source = Frame.new(machine, 0)
  source.set(0, 0, 0xff0000)
  _ = animator.step(source)

  // This blue is 112 from black and 100 from the other, or else 113 and 99.
  (level, is_kept) = each((112, true), (113, false))
  source = Frame.new(machine, u32(level))
  source.set(0, 0, 0xff0000)
  expect animator.step(source).writes.is_empty() == is_kept
}

fn gray(level: u8) -> List<Dot> { dots_of([(32, u32(level) * 0x010101, 0)]) }

test "a shade that wavers between two colors doesn't flicker" {
  palette = Palette.new([0x000000, 0xffffff, 0xff0000])

  // The other half of the cell decides whether it's the pair or the pattern that could change.
  other_half = dots_of([(32, each(u32(0xff0000), 0xffffff), 0)])
  dark = fitted(gray(120) + other_half, Cell {}, palette)
  expect fitted(gray(130) + other_half, dark, palette, steadiness: 0) != dark
  expect fitted(gray(130) + other_half, dark, palette, steadiness: 25) == dark
  expect model.looks(fitted(gray(150) + other_half, dark, palette, steadiness: 25))[0] == 1
}

test "steadiness can keep an old shape after a cut" {
  shape = halves(0, dark_gray, light_gray)
  (steadiness, expected) = each((12, exactly(black, shape)), (0, exactly(light_gray)))
  var animator = one_cell_animator(u8(steadiness))
  _ = animator.step(scene(black, shape))
  expect colors_after(edit animator, scene(0x808080)) == expected
}

test "two pairs are compared only on the pixels for which they differ" {
  var animator = one_cell_animator()
  _ = animator.step(scene(0x10a020))

  // Over the whole cell, staying all green would be only 8% worse.
  speck = Square { left: 3, top: 3, side: 1, color: dark_gray }
  expect colors_after(edit animator, scene(0x10a020, [speck])) == exactly(green, [speck])
}

test "scenery that no color fits well doesn't widen the margin for the rest of its cell" {
  murky: Run = (62, 0x409040, 0)
  passing = fitted(dots_of([murky, (2, red, 20)]))
  expect model.looks(passing)[63] == index_of(red)
  after = fitted(dots_of([murky, (2, brown, 0)]), passing, steadiness: 255)
  expect model.looks(after)[63] == index_of(brown)
}

test "steadiness can hide a faint character in a cell with three own colors" {
  (importance, is_shown) = each((9, false), (10, true))
  speck = Square { left: 3, top: 3, side: 1, color: black }
  character = Square { left: 4, top: 4, side: 4, color: 0x808080, importance: u8(importance) }
  var animator = one_cell_animator()
  expect colors_after(edit animator, scene(dark_gray, [speck])) == exactly(dark_gray, [speck])
  shown = if is_shown { Square { ..character, color: light_gray } } else { speck }
  expect colors_after(edit animator, scene(dark_gray, [speck, character]))
    == exactly(dark_gray, [shown])
}

test "beside a character, a tie between the colors of a kept pair goes to the earlier one" {
  (ink, paper) = each((black, green), (green, black))
  current = Cell { pattern: 0xaaaa_aaaa_aaaa_aaaa, ink: index_of(ink), paper: index_of(paper) }
  dots = dots_of([(32, green, 100), (29, dark_green, 0), (2, black, 0), (1, red, 0)])
  expect runs_of(model.looks(fitted(dots, current))) == [(32, green), (32, black)]
}

test "steadiness agrees with the model" (colors: Colors, seed: u32, steadiness: u8) {
  var rng = random.new(seed), dots = random_dots(edit rng)
  var current = Cell { pattern: rng.next(), ink: u8(rng.below(16)), paper: u8(rng.below(16)) }

  // The source drifts, so that the cell's pair is often nearly the best.
  for _ in 0..4 {
    next = fitted(dots, current, Palette.new(colors), steadiness)
    expect model.looks(next) == model.fit(dots, colors, current, steadiness)
    expect (next == current) == (model.looks(next) == model.looks(current))
    current = next
    for edit dot in dots { dot.color ^= u32(rng.below(1 << 24)) & 0x3f1f3f }
  }
}
