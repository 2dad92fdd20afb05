// The animator's calls themselves. The rules are tested in tests/, with a file for each subject.

import ./tests/support/cga { black, green, index_of, red }

test "a frame is written behind the beam, and shown in the next step" {
  machine = Machine.new(16, 8)
  var animator = Animator.new(machine, Palette.cga(), allowance: Int.max_value())
  var source = Frame.new(machine, black)
  source.set(9, 2, 0xb00008)
  first = animator.step(source)
  expect first.writes == [
    Write { tick: 112, address: 5, value: 0b0100_0000 },
    Write { tick: 113, address: 17, value: 0x04 },
  ]

  expect first.postponed == 0 and first.shown.pixels.all(index => index == index_of(black))
  second = animator.hold()
  expect second.writes.is_empty()
  expect second.shown.at(9, 2) == index_of(red)
    and second.shown.pixels.count(index => index == index_of(black)) == 127
}

test "a source of the palette's first color needs no writes, and a black one does" {
  machine = Machine.new(8, 8)
  palette = Palette.new([0xffffff, 0x000000])
  var animator = Animator.new(machine, palette, 9)
  (color, writes) = each((u32(0xffffff), 0), (0x000000, 1))
  expect animator.step(Frame.new(machine, color)).writes.size == writes
}

test "an allowance has to cover a whole cell" {
  allowance = each(Int.min_value(), 0, 8)
  expect Animator.new(Machine.new(8, 8), Palette.cga(), allowance) fails SmallAllowance { .. }
}

test "a frame of another shape is refused, and no time passes" {
  machine = Machine.new(160, 8)
  var animator = Animator.new(machine, Palette.cga(), 9)
  _ = animator.step(Frame.new(machine, green))
  expect animator.step(Frame.new(Machine.new(8, 160), red)) fails WrongSize {
    width: 8,
    height: 160,
  }

  expect animator.hold().postponed == 2
}
