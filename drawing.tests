// Draws sprites as a caller would, and looks at the frames and the pictures.

import random
import ./plain { Dot }
import ./twocolor { Color, Frame, Machine, Sprite }

const blue: Color = 0x0000aa
const green: Color = 0x00aa00
const red: Color = 0xaa0000

fn grass() -> Frame { Frame.new(Machine.new(8, 8), green) }

fn sprite_of(lines: [List<Color?>]) -> Sprite {
  var bytes = List<u8>()
  for line in lines {
    for paint in line {
      bytes.put_be32(if paint is some(color) { color * 256 + 255 } else { 0 })
    }
  }

  Sprite.from_rgba(lines[0].size, lines.size, bytes)
}

fn dots_of(frame: Frame) -> List<List<Dot>> {
  List.filled_by(frame.height, y => List.filled_by(frame.width, x => Dot {
    color: frame.color(x, y),
    importance: frame.importance(x, y),
  }))
}

// Each pixel that's no longer grass, as its position, its color and its importance.
fn changes(frame: Frame) -> List<(Int, Int, Color, u8)> {
  var found = List<(Int, Int, Color, u8)>()
  for y, line in dots_of(frame) {
    for x, dot in line {
      if dot != Dot { color: green, importance: 0 } {
        found.push((x, y, dot.color, dot.importance))
      }
    }
  }

  found
}

fn with_red_clear_blue(x: Int, y: Int, mirrored: Bool = false) -> Frame {
  sprite = Sprite.from_rgba(3, 1, [0xaa, 0, 0, 255, 0xff, 0xff, 0xff, 127, 0, 0, 0xaa, 128])
  var frame = grass()
  frame.draw(sprite, x, y, 100, mirrored)
  frame
}

test "a sprite's clear pixels change nothing" {
  expect changes(with_red_clear_blue(2, 0)) == [(2, 0, red, 100), (4, 0, blue, 100)]
}

test "a sprite is mirrored within its rectangle" {
  expect changes(with_red_clear_blue(2, 0, mirrored: true)) == [(2, 0, blue, 100), (4, 0, red, 100)]
}

test "what's off the frame is ignored" {
  expect changes(with_red_clear_blue(-2, 0)) == [(0, 0, blue, 100)]
}

test "no position is too far away" {
  far = each(Int.min_value(), Int.max_value())
  (x, y) = each((far, 0), (0, far), (far, Int.min_value()), (far, Int.max_value()))
  expect changes(with_red_clear_blue(x, y, mirrored: each(false, true))).is_empty()
}

test "any sprites are drawn as the plain version draws them" (seed: u32) {
  var rng = random.new(seed), frame = Frame.new(Machine.new(24, 16), green)
  var expected = dots_of(frame)
  for _ in 0..6 {
    (width, height) = (1 + rng.below(2 << rng.below(5)), 1 + rng.below(2 << rng.below(5)))
    lines = List.filled_by(height, _ => List<Color?>.filled_by(width, _ => {
      if rng.below(5) == 0 { none } else { u32(rng.below(1 << 24)) }
    }))

    (x, y) = (rng.below(25 + width) - width, rng.below(17 + height) - height)
    (importance, mirrored) = (u8(rng.below(1 << rng.below(9))), rng.below(2) == 0)
    frame.draw(sprite_of(lines), x, y, importance, mirrored)
    plain.draw(edit expected, lines, x, y, importance, mirrored)
    expect dots_of(frame) == expected
  }
}
