// Rule 8: a character leaves no trace, on still scenery or on a fade.

import random
import /twocolor { Animator, Color, ColorIndex, Frame, Machine, Palette, rgb }
import ./support/cga { black, brown, dark_gray, light_gray, red, sky, white }
import ./support/generators { coarse_color, stamp }
import ./support/pictures {
  colors_after, one_cell_animator, picture_after, picture_of, shown_after,
}
import ./support/rig { Rig }
import ./support/scenes { Run, Square, exactly, scene }
import ./support/setup { Colors }

const character = Square { left: 2, top: 2, side: 4, color: red, importance: 100 }

test "the tree doesn't turn red when the character leaves" {
  trunk: List<Run> = [(12, brown, 0), (12, black, 0)]
  open_sky: List<Run> = [(40, sky, 0)]
  visited_sky: List<Run> = [(8, red, 100), (32, sky, 0)]
  sources = [open_sky + trunk, visited_sky + trunk, open_sky + trunk]
  expect shown_after(sources, steadiness: each(u8(12), 0, 255)) == [(40, sky), (24, black)]
}

// Walks a red character right across a plain wall of one cell, and returns what's then shown.
fn wall_after_walk(color: Color) -> List<Color> {
  var frames = List<Frame>()
  for x in -1..=8 {
    var frame = scene(color)
    for y in 0..8 { frame.set(x, y, red, importance: 100) }
    frames.push(frame)
  }

  picture_of(frames).colors(Palette.cga())
}

test "a character leaves no copy of itself on a brown that's nearly as close to its red" {
  expect wall_after_walk(0x8b2c13) == exactly(brown)
}

test "a character leaves no red trail on a dark wall that steadiness had kept black" {
  expect wall_after_walk(0x580000) == exactly(black)
}

test "a snowflake leaves a lasting mark, unless it's a character" {
  (importance, left_behind) = each((0, dark_gray), (1, black))
  flake = Square { left: 3, top: 3, side: 1, color: white, importance: u8(importance) }
  var animator = one_cell_animator()
  expect colors_after(edit animator, scene(0x2c2c2c)) == exactly(black)
  expect colors_after(edit animator, scene(0x2c2c2c, [flake])) == exactly(dark_gray, [flake])
  expect colors_after(edit animator, scene(0x2c2c2c)) == exactly(left_behind)
}

// Steps a screen of three cells from plain white through these grays, with a character in the
// middle one. It then leaves, and this returns the colors that are shown.
fn row_after_fade(levels: [Int], steadiness: u8) -> Set<Color> {
  machine = Machine.new(24, 8)
  var animator = Animator.new(machine, Palette.cga(), 27, steadiness), gray: Color = 0xffffff
  _ = animator.step(scene(gray, cells: 3))
  for level in levels {
    gray = u32(level) * 0x010101
    _ = animator.step(scene(gray, [Square { ..character, left: 10 }], cells: 3))
  }

  Set.of(colors_after(edit animator, scene(gray, cells: 3)))
}

test "a character leaves no footprint on a fade of two frames" {
  expect row_after_fade([0xaa, 0x7e], steadiness: 12) == Set.of([light_gray])
  expect row_after_fade([0xaa, 0x7e], steadiness: 0) == Set.of([dark_gray])
}

test "a character leaves no footprint on a slow fade" {
  levels = List.filled_by(26, at => 0xfb - 5 * at)
  expect levels.last() == 0x7e
  expect row_after_fade(levels, steadiness: 12) == Set.of([light_gray])
}

test "a fade that comes back to its start looks as it did, and is followed again from there" {
  var animator = one_cell_animator()
  expect colors_after(edit animator, scene(0x7e7e7e)) == exactly(dark_gray)
  _ = colors_after(edit animator, scene(light_gray, [character]))
  expect colors_after(edit animator, scene(0x7e7e7e)) == exactly(dark_gray)

  // With no character, steadiness would have kept light gray all along.
  expect colors_after(edit animator, scene(0x7f7f7f)) == exactly(light_gray)
}

// What a cell shows after plain white, these frames, and then plain 7e7e7e. That's a little nearer
// to dark gray, so it only ends light gray if the fade was followed through that color.
fn end_of_fade(frames: [Frame]) -> List<Color> {
  var animator = one_cell_animator()
  for frame in [scene(white)] + frames { _ = animator.step(frame) }
  colors_after(edit animator, scene(0x7e7e7e))
}

test "a fade passes over a frame whose scenery is mixed" {
  speck = Square { left: 0, top: 0, side: 1, color: 0xababab }
  expect end_of_fade([scene(light_gray, [character])]) == exactly(light_gray)
  expect end_of_fade([scene(light_gray, [character, speck])]) == exactly(dark_gray)
}

test "a fade passes over a frame whose scenery is wholly hidden" {
  hidden = scene(light_gray, [Square { ..character, left: 0, top: 0, side: 8 }])
  expect end_of_fade([scene(light_gray, [character]), hidden]) == exactly(light_gray)
  expect end_of_fade([hidden]) == exactly(dark_gray)
}

// The rule's claim leaves out scenery that changes while a character is in front of it.
test "any scenery looks the same whether or not characters have passed" (
  seed: u32,
  steadiness: u8,
) {
  has_outlines = each(false, true)
  var rng = random.new(seed)
  palette = Palette.new(List.filled_by(1 + rng.below(16), _ => coarse_color(edit rng)))
  paints = List.filled_by(4, _ => coarse_color(edit rng))
  var visited = one_cell_animator(steadiness, palette), alone = copy visited
  var scenery = scene(palette.color(0))
  for _ in 0..8 {
    if rng.below(2) == 0 {
      paint = paints[rng.below(paints.size)]
      for _ in 0..1 << rng.below(9) { scenery.set(rng.below(8), rng.below(8), paint) }
    }

    for _ in 0..rng.below(3) {
      var frame = copy scenery
      color = palette.color(u8(rng.below(palette.size)))
      for _ in 0..1 << rng.below(9) {
        frame.set(rng.below(8), rng.below(8), color, u8(1 + rng.below(255)))
      }

      if has_outlines { stamp(edit frame, paints, u8(1 + rng.below(255)), edit rng) }
      _ = visited.step(frame)
    }

    expect picture_after(edit visited, [scenery]).pixels
      == picture_after(edit alone, [scenery]).pixels
  }
}

fn blend(a: Color, b: Color, percent_of_a: Int) -> Color {
  levels = [16, 8, 0].map(shift => {
    (from_a, from_b) = (Int(u8.wrap(a >> shift)), Int(u8.wrap(b >> shift)))
    u8((from_a * percent_of_a + from_b * (100 - percent_of_a)) / 100)
  })

  rgb(levels[0], levels[1], levels[2])
}

// A few colors, and paints that are mostly about halfway between two, where steadiness decides.
fn colors_and_shades(edit rng: random.Rng) -> (Colors, List<Color>) {
  colors: Colors = List.filled_by(2 + rng.below(4), _ => coarse_color(edit rng))
  shades: List<Color> = List.filled_by(5, _ => {
    (a, b) = (colors[rng.below(colors.size)], colors[rng.below(colors.size)])
    if rng.below(3) == 0 { a } else { blend(a, b, 40 + rng.below(21)) }
  })

  (colors, shades)
}

// A cell of one paint. If it may be mixed, its first few pixels often have another.
fn wall(paints: [Color], may_be_mixed: Bool, edit rng: random.Rng) -> Frame {
  var frame = scene(paints[rng.below(paints.size)])
  if may_be_mixed and rng.below(2) == 0 {
    paint = paints[rng.below(paints.size)]
    for at in 0..1 + rng.below(32) { frame.set(at % 8, at / 8, paint) }
  }

  frame
}

// Covers a cell's first few pixels, or its last few, with a character.
fn covered(scenery: Frame, count: Int, paints: [Color], edit rng: random.Rng) -> Frame {
  var frame = copy scenery
  (start, importance) = (if rng.below(4) == 0 { 64 - count } else { 0 }, u8(1 + rng.below(255)))
  for at in start..start + count {
    frame.set(at % 8, at / 8, paints[rng.below(paints.size)], importance)
  }

  frame
}

test "any plain scenery looks as if no character had come, however often it changes" (seed: u32) {
  var rng = random.new(seed)
  (colors, shades) = colors_and_shades(edit rng)
  steadiness = each(u8(0), 12, 50, 255)
  var visited = one_cell_animator(steadiness, Palette.new(colors))
  var alone = copy visited
  var color_before = colors[0]
  var picture_before = List<ColorIndex>.filled(64, 0)
  for _ in 0..40 {
    scenery = wall(shades, false, edit rng)
    unvisited = picture_after(edit alone, [scenery]).pixels
    if rng.below(3) > 0 {
      _ = visited.step(covered(scenery, 1 + rng.below(63), shades, edit rng))
      continue
    }

    picture = picture_after(edit visited, [scenery]).pixels
    expect picture == if scenery.color(0, 0) == color_before { picture_before } else { unvisited }
    (color_before, picture_before) = (scenery.color(0, 0), picture)
  }
}

// The character often hides all of the scenery, or just the part that keeps it from being plain.
test "any scenery that changes once behind a character looks as if none had come" (seed: u32) {
  var rng = random.new(seed)
  (colors, shades) = colors_and_shades(edit rng)
  steadiness = each(u8(0), 12, 50, 255)
  var visited = one_cell_animator(steadiness, Palette.new(colors))
  var alone = copy visited, before = scene(colors[0])
  for _ in 0..12 {
    after = wall(shades, true, edit rng)
    for scenery in [before, copy after] {
      for _ in 0..rng.below(3) {
        _ = visited.step(covered(scenery, min(1 + rng.below(80), 64), shades, edit rng))
      }
    }

    expect picture_after(edit visited, [after]).pixels == picture_after(edit alone, [after]).pixels
    before = after
  }
}

test "any scenery that changes behind a character is fitted as the model fits it" (seed: u32) {
  set_time_limit(120s)
  var rng = random.new(seed)
  (colors, shades) = colors_and_shades(edit rng)
  var rig = Rig.of_one_cell(colors, steadiness: 50)
  for _ in 0..20 {
    var frame = wall(shades, true, edit rng)
    if rng.below(3) > 0 {
      frame = covered(frame, min(1 + rng.below(80), 64), shades, edit rng)
    }

    step = rig.step(frame)
    rig.check_rules(step)
    expect step.postponed == 0
  }
}
