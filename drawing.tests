// Draws sprites as a caller would, and looks at the frames and the pictures.

import random
import ./tests/support/cga { black, blue, green, red, white, yellow }
import ./tests/support/model { Dot }
import ./tests/support/pictures { one_cell_animator, picture_after, picture_of }
import ./tests/support/scenes { dot_at, sprite_of, square_sprite }
import ./twocolor { Color, Frame, Machine, Picture, Sprite }

fn grass() -> Frame { Frame.new(Machine.new(8, 8), green) }

fn dots_by_line(frame: Frame) -> List<List<Dot>> {
  List.filled_by(frame.height, y => List.filled_by(frame.width, x => dot_at(frame, x, y)))
}

// Each pixel that's no longer grass, as its position, its color and its importance.
fn changes(frame: Frame) -> List<(Int, Int, Color, u8)> {
  var found = List<(Int, Int, Color, u8)>()
  for y, line in dots_by_line(frame) {
    for x, dot in line {
      if dot != Dot { color: green, importance: 0 } {
        found.push((x, y, dot.color, dot.importance))
      }
    }
  }

  found
}

fn with_red_clear_blue(x: Int, y: Int, mirrored: Bool = false) -> Frame {
  sprite = Sprite.from_rgba(3, 1, [0xaa, 0, 0, 255, 0xff, 0xff, 0xff, 127, 0, 0, 0xaa, 128])
  var frame = grass()
  frame.draw(sprite, x, y, 100, mirrored)
  frame
}

test "a sprite's clear pixels change nothing" {
  expect changes(with_red_clear_blue(2, 0)) == [(2, 0, red, 100), (4, 0, blue, 100)]
}

test "a sprite is mirrored within its rectangle" {
  expect changes(with_red_clear_blue(2, 0, mirrored: true)) == [(2, 0, blue, 100), (4, 0, red, 100)]
}

test "what's off the frame is ignored" {
  expect changes(with_red_clear_blue(-2, 0)) == [(0, 0, blue, 100)]
}

test "no position is too far away" {
  far = each(Int.min_value(), Int.max_value())
  (x, y) = each((far, 0), (0, far), (far, Int.min_value()), (far, Int.max_value()))
  expect changes(with_red_clear_blue(x, y, mirrored: each(false, true))).is_empty()
}

// The first lines of a frame, with an o for each outline pixel.
fn outline_map(frame: Frame, lines: Size = 8) -> List<Text> {
  dots_by_line(frame)[..lines]
    .map(line => line.map(dot => if dot.is_outline { "o" } else { "." }).join(""))
}

test "an edge goes around a hole, but not its corners, and is mirrored with the sprite" {
  var lines = List.filled(7, List<Color?>.filled(8, yellow)), frame = grass()
  lines[3][3] = none
  frame.draw(sprite_of(lines), 0, 0, 100, mirrored: true, outline: black)
  expect outline_map(frame) == [
    "oooooooo",
    "o......o",
    "o...o..o",
    "o..o.o.o",
    "o...o..o",
    "o......o",
    "oooooooo",
    "........",
  ]

  expect [frame.color(2, 3), frame.color(3, 3), frame.color(4, 3)] == [yellow, black, green]
}

test "a cut's border makes an edge" {
  var frame = grass()
  frame.draw(square_sprite(16).cut(5, 5, 4, 3), 1, 0, 100, outline: black)
  expect outline_map(frame, lines: 4) == [".oooo...", ".o..o...", ".oooo...", "........"]
}

test "setting or drawing over an outline pixel replaces it wholly" {
  var frame = grass()
  frame.draw(square_sprite(8), 0, 0, 100, outline: black)
  frame.set(1, 0, black, importance: 100)
  frame.draw(sprite_of([[black, none, black]]), 3, 0, 100)
  frame.draw(square_sprite(1), 7, 0, 0, outline: black)
  expect outline_map(frame, lines: 1) == ["o.o.o.o."]
}

test "any sprites are drawn as the model draws them" (seed: u32) {
  var rng = random.new(seed), frame = Frame.new(Machine.new(24, 16), green)
  var expected = dots_by_line(frame)
  for _ in 0..6 {
    (width, height) = (1 + rng.below(2 << rng.below(5)), 1 + rng.below(2 << rng.below(5)))
    lines = List.filled_by(height, _ => List<Color?>.filled_by(width, _ => {
      if rng.below(5) == 0 { none } else { u32(rng.below(1 << 24)) }
    }))

    (x, y) = (rng.below(25 + width) - width, rng.below(17 + height) - height)
    (importance, mirrored) = (u8(rng.below(1 << rng.below(9))), rng.below(2) == 0)
    outline: Color? = if rng.below(3) == 0 { none } else { u32(rng.below(1 << 24)) }
    frame.draw(sprite_of(lines), x, y, importance, mirrored, outline)
    model.draw(edit expected, lines, x, y, importance, mirrored, outline)
    expect dots_by_line(frame) == expected
  }
}

// A cell's lines, with a letter for each of the CGA colors that are used here. Black is #, and
// green is a dot.
fn in_letters(picture: Picture) -> List<Text> {
  letters = "#b.?r?????????yw"
  picture.pixels.chunks(8).map(line => line.map(index => "{Char(letters[index])}").join(""))
}

fn lines_of(count: Size, line: Str) -> List<Text> { List<Text>.filled(count, line) }

test "an outline keeps the shape of a sprite that would melt" {
  var frame = grass()
  frame.draw(square_sprite(6, yellow, blue), 1, 1, 100)
  expect in_letters(picture_of([frame])) == [
    "........",
    "........",
    "........",
    "........",
    ".bbbbbb.",
    ".bbbbbb.",
    ".bbbbbb.",
    "........",
  ]

  frame.draw(square_sprite(6, yellow, blue), 1, 1, 100, outline: black)
  expect in_letters(picture_of([frame])) == [
    "........",
    ".######.",
    ".#....#.",
    ".#....#.",
    ".######.",
    ".######.",
    ".######.",
    "........",
  ]
}

test "the screen's border makes no edge, and a painted outline isn't one" {
  var frame = grass(), animator = one_cell_animator()
  frame.draw(square_sprite(16), 2, -4, 100, outline: black)
  expect outline_map(frame) == lines_of(8, "..o.....")
  expect in_letters(picture_after(edit animator, [frame])) == lines_of(8, "..#.....")
  for y in 0..8 { frame.set(2, y, black, importance: 100) }
  expect in_letters(picture_after(edit animator, [frame])) == lines_of(8, "...yyyyy")
}

test "an outline holds in a cell with no scenery, unless its importance is 0" {
  var frame = grass()
  frame.draw(square_sprite(16, white, red), 0, -4, 100, outline: black)
  expect in_letters(picture_of([frame])) == lines_of(4, "#wwwwwww") + lines_of(4, "########")
  frame = grass()
  frame.draw(square_sprite(16, white, red), 0, -4, 0, outline: black)
  expect outline_map(frame) == lines_of(8, "........") and frame.color(0, 0) == black
  expect in_letters(picture_of([frame])) == lines_of(4, "rwwwwwww") + lines_of(4, "rrrrrrrr")
}

// A black outline of importance 1, and a red one.
fn two_squares(scenery: Color, red_importance: u8) -> Frame {
  var frame = Frame.new(Machine.new(8, 8), scenery)
  frame.draw(square_sprite(2), 0, 0, 1, outline: black)
  frame.draw(square_sprite(2), 4, 4, red_importance, outline: red)
  frame
}

test "only outlines vote, and the first color wins a tie" {
  (importance, lead) = each((u8(2), "rr"), (1, "##"))
  var frame = two_squares(green, importance)
  frame.set(7, 7, white, importance: 255)
  expect in_letters(picture_of([frame])) == [
    "{lead}......",
    "{lead}......",
    "........",
    "........",
    "....{lead}..",
    "....{lead}..",
    "........",
    "........",
  ]
}

test "an outline that loses the vote keeps its color in a cell of two colors" {
  expect in_letters(picture_of([two_squares(red, 2)]))
    == lines_of(2, "##rrrrrr") + lines_of(6, "rrrrrrrr")
}

test "steadiness doesn't keep an outline from its own color, and it leaves no trace" {
  var frame = grass(), animator = one_cell_animator(steadiness: 255)
  frame.draw(square_sprite(2), 0, 0, 100, outline: 0x005500)
  _ = animator.step(grass())
  expect in_letters(picture_after(edit animator, [frame]))
    == lines_of(2, "##......") + lines_of(6, "........")
  expect in_letters(picture_after(edit animator, [grass()])) == lines_of(8, "........")
}

test "an outline doesn't turn the tree red, or take the tree's color where that ties with its own" {
  var frame = grass()
  frame.draw(square_sprite(2), 0, 0, 1, outline: 0x005500)
  frame.draw(square_sprite(16, white, white), 4, -4, 100, outline: red)
  expect in_letters(picture_of([frame])) == lines_of(2, "rr..r...") + lines_of(6, "....r...")
}
