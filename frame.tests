test "a frame keeps each pixel's color and importance" (color: Color, importance: u8) {
  var frame = Frame.new(Machine.new(16, 8), 0x123456)
  frame.set(15, 7, color, importance)
  expect frame.color(15, 7) == color and frame.importance(15, 7) == importance
  expect frame.color(14, 7) == 0x123456 and frame.importance(14, 7) == 0
}

test "drawing past the edge changes nothing" {
  var frame = Frame.new(Machine.new(16, 8), 0)
  (x, y) = each((-1, 1), (16, 0), (0, -1), (0, 8), (Int.max_value(), Int.min_value()))
  frame.set(x, y, 0xffffff)
  expect frame.pixels.all(value => value == 0)
}

test "a frame is read from exactly a screenful of bytes" {
  machine = Machine.new(16, 8)
  bytes = List.filled_by(384, i => u8.wrap(i))
  frame = Frame.from_rgb(machine, bytes)
  expect frame.color(0, 0) == 0x000102 and frame.color(1, 1) == 0x333435
  expect Frame.from_rgb(machine, bytes[1..]) fails BadFrame { size: 383, expected: 384 }
}

test "reading a cell says whether a color or an importance changed" {
  var frame = Frame.new(Machine.new(16, 16), 0), patch = Patch.new(0)
  frame.set(9, 15, 0, importance: 1)
  expect not frame.read_cell(0, 1, edit patch) and not frame.read_cell(1, 0, edit patch)
  expect frame.read_cell(1, 1, edit patch) and patch.pixels[57] == pixel(0, 1)
  expect not frame.read_cell(1, 1, edit patch)
  frame.set(8, 8, 1)
  expect frame.read_cell(1, 1, edit patch) and patch.pixels[0] == pixel(1, 0)
}

test "becoming or ceasing to be an outline pixel is a change" {
  var frame = Frame.new(Machine.new(24, 16), 0), patch = Patch.new(0)
  frame.set(9, 15, 0, importance: 1)
  _ = frame.read_cell(1, 1, edit patch)
  frame.draw(Sprite.from_rgba(1, 1, [0, 0, 0, 255]), 9, 15, 1, outline: 0)
  expect frame.read_cell(1, 1, edit patch) and patch.outline == 1 << 57
  expect not frame.read_cell(1, 1, edit patch)
  frame.set(9, 15, 0, importance: 1)
  expect frame.read_cell(1, 1, edit patch) and patch.outline == 0
}
