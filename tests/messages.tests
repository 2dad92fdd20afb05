// Reads each failure's message as a caller would, from the call that fails. No two numbers in a
// message are equal, so one can't stand in for another.

import /twocolor { Animator, Color, Frame, Machine, Palette, Sprite, VideoUnit, Write }

fn message_of<T, E: Shown>(call: fn() -> T fails E) -> Text? {
  _ = call() catch problem { return "{problem}" }
  none
}

test "WrongSize gives the frame's width and then its height" {
  var animator = Animator.new(Machine.new(8, each(8, 24)), Palette.cga(), 9)
  expect message_of(() => animator.step(Frame.new(Machine.new(16, 8), 0)))
    == "a frame of 16 by 8 pixels isn't the size of the screen"
}

test "SmallAllowance gives the allowance and what a cell takes" {
  allowance = each(5, -1)
  expect message_of(() => Animator.new(Machine.new(8, 8), Palette.cga(), allowance))
    == "the allowance is {allowance} bytes, but one cell can take 9"
}

test "BadFrame gives the bytes that are needed and those that came" {
  expect message_of(() => Frame.from_rgb(Machine.new(16, 8), List.filled(100, u8(0))))
    == "the frame needs 384 bytes, and not 100"
}

test "BadSprite gives the limits and the sides, or the bytes that are needed and those that came" {
  expect message_of(() => Sprite.from_rgba(0, 7, []))
    == "a sprite's sides are from 1 to 65536, and not 0 by 7"
  expect message_of(() => Sprite.from_rgba(3, 1, List.filled(9, u8(0))))
    == "the sprite needs 12 bytes, and not 9"
}

test "BadCut gives the rectangle, and says that it's empty or gives the sprite's size" {
  sheet = Sprite.from_rgba(6, 5, List.filled(120, u8(0)))
  expect message_of(() => sheet.cut(4, 1, 3, 2))
    == "a cut of 3 by 2 pixels at (4, 1) isn't wholly inside a sprite of 6 by 5"
  (width, height) = each((0, 2), (2, 0), (-3, 2))
  expect message_of(() => sheet.cut(4, 1, width, height))
    == "a cut of {width} by {height} pixels at (4, 1) is empty"
}

test "BadPanel gives the rectangle, its fault and the screen's size in cells" {
  var animator = Animator.new(Machine.new(48, 40), Palette.cga(), 9)
  expect message_of(() => animator.set_panel(4, 1, 3, 2))
    == "a panel of 3 by 2 cells at column 4, row 1 isn't wholly on a screen of 6 by 5 cells"
  (width, height) = each((0, 2), (2, 0), (-3, 2))
  size = "{width} by {height}"
  expect message_of(() => animator.set_panel(4, 1, width, height))
    == "a panel of {size} cells at column 4, row 1 is empty, on a screen of 6 by 5 cells"
}

test "BadPalette gives the limits and the size" {
  size = each(0, 17)
  expect message_of(() => Palette.new(List<Color>.filled(size, 0)))
    == "a palette has from 1 to 16 colors, and not {size}"
}

test "BadMachine gives the limit that was broken" {
  (width, height) = each((0, 8), (8, 0), (-8, 8), (12, 8))
  expect message_of(() => Machine.new(width, height))
    == "the width and height must be multiples of 8, from 8 to 65536"
  expect message_of(() => Machine.new(8, 8, blank_lines: 0))
    == "blank_lines and writes_per_line must be from 1 to 1073741824"
  expect message_of(() => Machine.new(8, 8, blank_lines: 4, writes_per_line: 2))
    == "the blank lines must leave time to write a cell's 9 bytes"
}

test "BadWrite gives the write's position and its fault" {
  var unit = VideoUnit.new(Machine.new(8, 8))
  at = each(1, 2)
  good = List.filled_by(at, i => Write { tick: 10 + i, address: 5, value: 7 })
  expect message_of(() => unit.scan(good + [Write { tick: 10, address: 5, value: 7 }]))
    == "write {at} isn't later than the one before it"
  expect message_of(() => unit.scan(good + [Write { tick: 9999, address: 5, value: 7 }]))
    == "write {at} has a tick that's outside the frame"
  expect message_of(() => unit.scan(good + [Write { tick: 20, address: 9, value: 7 }]))
    == "write {at} has an address that's outside video memory"
}

// The number that follows some words, if the message has them.
fn number_after(words: Str, message: Str) -> Int? {
  rest = try message.cut_text(words).1
  (try rest.words().first()).trim_suffix(",").to_int()
}

// Whether a number is all that a message asks for.
fn obeys(number: Int, message: Str) -> Bool {
  number >= (number_after("from ", message) else Int.min_value())
    and number <= (number_after(" to ", message) else Int.max_value())
    and number % (number_after("multiples of ", message) else 1) == 0
}

test "any number that's refused breaks a limit that its message gives" (offset: i8) {
  number = each(0, 1 << 16, 1 << 30) + Int(offset) * each(1, 8)
  messages = [
    message_of(() => Machine.new(number, 8)),
    message_of(() => Machine.new(8, number)),
    message_of(() => Machine.new(8, 8, blank_lines: number)),
    message_of(() => Machine.new(8, 8, writes_per_line: number)),
    message_of(() => Sprite.from_rgba(number, 1, List.filled(4 * number.clamp(0, 1 << 16), u8(0)))),
    if 0 <= number < 200 {
      message_of(() => Palette.new(List<Color>.filled(number, 0)))
    } else {
      none
    },
  ]

  for refusal in messages {
    if refusal is some(message) { expect not obeys(number, message) }
  }
}
