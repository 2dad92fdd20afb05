// Rule 10: what drawing a sprite does to a frame, and which pixels become its outline.

import random
import /twocolor { Color, Frame, Machine, Sprite }
import ./support/cga { black, blue, green, red, yellow }
import ./support/model { Dot }
import ./support/scenes { dots_by_line, outline_map, scene, sprite_of, square_sprite }

// Each pixel that's no longer green scenery, as its position, its color and its importance.
fn changes(frame: Frame) -> List<(Int, Int, Color, u8)> {
  var found = List<(Int, Int, Color, u8)>()
  for y, line in dots_by_line(frame) {
    for x, dot in line {
      if dot != Dot { color: green, importance: 0 } {
        found.push((x, y, dot.color, dot.importance))
      }
    }
  }

  found
}

fn with_red_clear_blue(x: Int, y: Int, mirrored: Bool = false) -> Frame {
  sprite = Sprite.from_rgba(3, 1, [0xaa, 0, 0, 255, 0xff, 0xff, 0xff, 127, 0, 0, 0xaa, 128])
  var frame = scene(green)
  frame.draw(sprite, x, y, 100, mirrored)
  frame
}

test "a sprite's clear pixels change nothing" {
  expect changes(with_red_clear_blue(2, 0)) == [(2, 0, red, 100), (4, 0, blue, 100)]
}

test "a sprite is mirrored within its rectangle" {
  expect changes(with_red_clear_blue(2, 0, mirrored: true)) == [(2, 0, blue, 100), (4, 0, red, 100)]
}

test "what's off the frame is ignored" {
  expect changes(with_red_clear_blue(-2, 0)) == [(0, 0, blue, 100)]
}

test "no position is too far away" {
  far = each(Int.min_value(), Int.max_value())
  (x, y) = each((far, 0), (0, far), (far, Int.min_value()), (far, Int.max_value()))
  expect changes(with_red_clear_blue(x, y, mirrored: each(false, true))).is_empty()
}

test "an edge goes around a hole, but not its corners, and is mirrored with the sprite" {
  var lines = List.filled(7, List<Color?>.filled(8, yellow)), frame = scene(green)
  lines[3][3] = none
  frame.draw(sprite_of(lines), 0, 0, 100, mirrored: true, outline: black)
  expect outline_map(frame) == [
    "oooooooo",
    "o......o",
    "o...o..o",
    "o..o.o.o",
    "o...o..o",
    "o......o",
    "oooooooo",
    "........",
  ]

  expect [frame.color(2, 3), frame.color(3, 3), frame.color(4, 3)] == [yellow, black, green]
}

test "a cut's border makes an edge" {
  var frame = scene(green)
  frame.draw(square_sprite(16).cut(5, 5, 4, 3), 1, 0, 100, outline: black)
  expect outline_map(frame, lines: 4) == [".oooo...", ".o..o...", ".oooo...", "........"]
}

test "setting or drawing over an outline pixel replaces it wholly" {
  var frame = scene(green)
  frame.draw(square_sprite(8), 0, 0, 100, outline: black)
  frame.set(1, 0, black, importance: 100)
  frame.draw(sprite_of([[black, none, black]]), 3, 0, 100)
  frame.draw(square_sprite(1), 7, 0, 0, outline: black)
  expect outline_map(frame, lines: 1) == ["o.o.o.o."]
}

test "any sprites are drawn as the model draws them" (seed: u32) {
  var rng = random.new(seed), frame = Frame.new(Machine.new(24, 16), green)
  var expected = dots_by_line(frame)
  for _ in 0..6 {
    (width, height) = (1 + rng.below(2 << rng.below(5)), 1 + rng.below(2 << rng.below(5)))
    lines = List.filled_by(height, _ => List<Color?>.filled_by(width, _ => {
      if rng.below(5) == 0 { none } else { u32(rng.below(1 << 24)) }
    }))

    (x, y) = (rng.below(25 + width) - width, rng.below(17 + height) - height)
    (importance, mirrored) = (u8(rng.below(1 << rng.below(9))), rng.below(2) == 0)
    outline: Color? = if rng.below(3) == 0 { none } else { u32(rng.below(1 << 24)) }
    frame.draw(sprite_of(lines), x, y, importance, mirrored, outline)
    model.draw(edit expected, lines, x, y, importance, mirrored, outline)
    expect dots_by_line(frame) == expected
  }
}
