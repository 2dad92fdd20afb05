import ./tests/support/cga { blue, red }

fn red_clear_blue() -> Sprite {
  Sprite.from_rgba(3, 1, [0xaa, 0, 0, 255, 0xff, 0xff, 0xff, 127, 0, 0, 0xaa, 128])
}

test "alpha from 128 up is solid, and below that is clear" {
  expect red_clear_blue().pixels == [red, none, blue]
}

test "a sprite is read line by line" {
  sprite = Sprite.from_rgba(3, 2, List.filled_by(24, i => u8(0x80 + i)))
  expect sprite.width == 3 and sprite.height == 2
  expect sprite.color(2, 0) == 0x88898a and sprite.color(0, 1) == 0x8c8d8e
}

test "a sprite's sides are from 1 to 65,536" {
  bytes = List.filled(4 * 65_536, u8(0))
  expect Sprite.from_rgba(65_536, 1, bytes).width == Sprite.from_rgba(1, 65_536, bytes).height
  side = each(0, -1, 65_537, Int.min_value(), Int.max_value())
  expect Sprite.from_rgba(side, 1, []) fails :sides(_, 1)
  expect Sprite.from_rgba(1, side, []) fails :sides(1, _)
}

test "a sprite is read from exactly four bytes a pixel" {
  expect Sprite.from_rgba(3, 1, List.filled(each(0, 9, 11, 13), u8(0))) fails :bytes(_, 12)
}

test "a cut keeps clear and solid pixels" {
  expect red_clear_blue().cut(1, 0, 2, 1).pixels == [none, blue]
}

test "a cut is a sprite like any other" {
  sheet = Sprite.from_rgba(5, 4, List.filled_by(20, i => i).flat_map(i => [0, 0, u8(i), 255]))
  pose = sheet.cut(2, 1, 3, 2)
  expect pose == Sprite { width: 3, height: 2, pixels: [7, 8, 9, 12, 13, 14] }
  expect pose.cut(1, 1, 2, 1).pixels == [13, 14]
  expect sheet.cut(0, 0, 5, 4) == sheet
}

test "a cut that's empty or not wholly inside is refused" {
  (x, y, width, height) = each(
    (2, 0, 2, 1),
    (0, 0, 1, 2),
    (0, 1, 1, 1),
    (-1, 0, 2, 1),
    (0, -1, 1, 1),
    (0, 0, 0, 1),
    (0, 0, 1, 0),
    (2, 1, -1, -1),
  )
  expect red_clear_blue().cut(x, y, width, height) fails BadCut { .. }
}

test "a cut's numbers don't overflow" {
  (start, side) =
    (each(Int.min_value(), 1, Int.max_value()), each(Int.min_value(), Int.max_value()))
  expect red_clear_blue().cut(start, 0, side, 1) fails BadCut { .. }
  expect red_clear_blue().cut(0, start, 1, side) fails BadCut { .. }
}
