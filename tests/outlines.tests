// Rule 9: an outline never breaks on the screen.

import /twocolor { Color, Frame, Machine, Picture }
import ./support/cga { black, blue, green, red, white, yellow }
import ./support/pictures { one_cell_animator, picture_after, picture_of }
import ./support/scenes { outline_map, scene, square_sprite }

// A cell's lines, with a letter for each of the CGA colors that are used here. Black is #, and
// green is a dot.
fn in_letters(picture: Picture) -> List<Text> {
  letters = "#b.?r?????????yw"
  picture.pixels.chunks(8).map(line => line.map(index => "{Char(letters[index])}").join(""))
}

fn lines_of(count: Size, line: Str) -> List<Text> { List<Text>.filled(count, line) }

test "an outline keeps the shape of a sprite that would melt" {
  var frame = scene(green)
  frame.draw(square_sprite(6, yellow, blue), 1, 1, 100)
  expect in_letters(picture_of([frame])) == [
    "........",
    "........",
    "........",
    "........",
    ".bbbbbb.",
    ".bbbbbb.",
    ".bbbbbb.",
    "........",
  ]

  frame.draw(square_sprite(6, yellow, blue), 1, 1, 100, outline: black)
  expect in_letters(picture_of([frame])) == [
    "........",
    ".######.",
    ".#....#.",
    ".#....#.",
    ".######.",
    ".######.",
    ".######.",
    "........",
  ]
}

test "the screen's border makes no edge, and a painted outline isn't one" {
  var frame = scene(green), animator = one_cell_animator()
  frame.draw(square_sprite(16), 2, -4, 100, outline: black)
  expect outline_map(frame) == lines_of(8, "..o.....")
  expect in_letters(picture_after(edit animator, [frame])) == lines_of(8, "..#.....")
  for y in 0..8 { frame.set(2, y, black, importance: 100) }
  expect in_letters(picture_after(edit animator, [frame])) == lines_of(8, "...yyyyy")
}

test "an outline holds in a cell with no scenery, unless its importance is 0" {
  var frame = scene(green)
  frame.draw(square_sprite(16, white, red), 0, -4, 100, outline: black)
  expect in_letters(picture_of([frame])) == lines_of(4, "#wwwwwww") + lines_of(4, "########")
  frame = scene(green)
  frame.draw(square_sprite(16, white, red), 0, -4, 0, outline: black)
  expect outline_map(frame) == lines_of(8, "........") and frame.color(0, 0) == black
  expect in_letters(picture_of([frame])) == lines_of(4, "rwwwwwww") + lines_of(4, "rrrrrrrr")
}

// A black outline of importance 1, and a red one.
fn two_squares(scenery: Color, red_importance: u8) -> Frame {
  var frame = Frame.new(Machine.new(8, 8), scenery)
  frame.draw(square_sprite(2), 0, 0, 1, outline: black)
  frame.draw(square_sprite(2), 4, 4, red_importance, outline: red)
  frame
}

test "only outlines vote, and the first color wins a tie" {
  (importance, lead) = each((u8(2), "rr"), (1, "##"))
  var frame = two_squares(green, importance)
  frame.set(7, 7, white, importance: 255)
  expect in_letters(picture_of([frame])) == [
    "{lead}......",
    "{lead}......",
    "........",
    "........",
    "....{lead}..",
    "....{lead}..",
    "........",
    "........",
  ]
}

test "an outline that loses the vote keeps its color in a cell of two colors" {
  expect in_letters(picture_of([two_squares(red, 2)]))
    == lines_of(2, "##rrrrrr") + lines_of(6, "rrrrrrrr")
}

test "steadiness doesn't keep an outline from its own color, and it leaves no trace" {
  var frame = scene(green), animator = one_cell_animator(steadiness: 255)
  frame.draw(square_sprite(2), 0, 0, 100, outline: 0x005500)
  _ = animator.step(scene(green))
  expect in_letters(picture_after(edit animator, [frame]))
    == lines_of(2, "##......") + lines_of(6, "........")
  expect in_letters(picture_after(edit animator, [scene(green)])) == lines_of(8, "........")
}

test "an outline doesn't turn the tree red, or take the tree's color where that ties with its own" {
  var frame = scene(green)
  frame.draw(square_sprite(2), 0, 0, 1, outline: 0x005500)
  frame.draw(square_sprite(16, white, white), 4, -4, 100, outline: red)
  expect in_letters(picture_of([frame])) == lines_of(2, "rr..r...") + lines_of(6, "....r...")
}
