const black = 0
const green = 2
const red = 4

fn filled(machine: Machine, index: ColorIndex) -> Frame {
  Frame.new(machine, Palette.cga().color(index))
}

test "a frame is written behind the beam, and shown in the next step" {
  machine = Machine.new(16, 8)
  var animator = Animator.new(machine, Palette.cga(), allowance: Int.max_value())
  var source = filled(machine, black)
  source.set(9, 2, 0xb00008)
  first = animator.step(source)
  expect first.writes == [
    Write { tick: 112, address: 5, value: 0b0100_0000 },
    Write { tick: 113, address: 17, value: 0x04 },
  ]

  expect first.postponed == 0 and first.shown.pixels.all(index => index == black)
  second = animator.hold()
  expect second.writes.is_empty()
  expect second.shown.at(9, 2) == red and second.shown.pixels.count(index => index == black) == 127
}

test "a source of the palette's first color needs no writes, and a black one does" {
  machine = Machine.new(8, 8)
  palette = Palette.new([0xffffff, 0x000000])
  var animator = Animator.new(machine, palette, 9)
  (color, writes) = each((u32(0xffffff), 0), (0x000000, 1))
  expect animator.step(Frame.new(machine, color)).writes.size == writes
}

test "postponed cells catch up while the source is held" {
  machine = Machine.new(32, 40)
  var animator = Animator.new(machine, Palette.cga(), 9)
  expect animator.step(filled(machine, green)).postponed == 11
  expect animator.priority(0, 0) == 0
  before = animator.priority(3, 4)
  expect animator.hold().postponed == 2 and animator.priority(3, 4) > before > 0
  expect animator.hold().postponed == 0 and animator.priority(3, 4) == 0
  expect animator.hold().shown.pixels.all(index => index == green)
}

test "a character is drawn before the scenery" {
  machine = Machine.new(32, 40)
  var animator = Animator.new(machine, Palette.cga(), 9), source = filled(machine, green)
  source.set(30, 38, 0xaa0000, importance: 30)
  _ = animator.step(source)
  expect animator.hold().shown.at(30, 38) == red
}

test "an allowance has to cover a whole cell" {
  allowance = each(Int.min_value(), 0, 8)
  expect Animator.new(Machine.new(8, 8), Palette.cga(), allowance) fails SmallAllowance { .. }
}

test "a frame of another shape is refused, and no time passes" {
  machine = Machine.new(160, 8)
  var animator = Animator.new(machine, Palette.cga(), 9)
  _ = animator.step(filled(machine, green))
  expect animator.step(filled(Machine.new(8, 160), red)) fails WrongSize { width: 8, height: 160 }
  expect animator.hold().postponed == 2
}
