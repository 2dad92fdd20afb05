import ./tests/support/cga { black, green, index_of, red }

test "a frame is written behind the beam, and shown in the next step" {
  machine = Machine.new(16, 8)
  var animator = Animator.new(machine, Palette.cga(), allowance: Int.max_value())
  var source = Frame.new(machine, black)
  source.set(9, 2, 0xb00008)
  first = animator.step(source)
  expect first.writes == [
    Write { tick: 112, address: 5, value: 0b0100_0000 },
    Write { tick: 113, address: 17, value: 0x04 },
  ]

  expect first.postponed == 0 and first.shown.pixels.all(index => index == index_of(black))
  second = animator.hold()
  expect second.writes.is_empty()
  expect second.shown.at(9, 2) == index_of(red)
    and second.shown.pixels.count(index => index == index_of(black)) == 127
}

test "a source of the palette's first color needs no writes, and a black one does" {
  machine = Machine.new(8, 8)
  palette = Palette.new([0xffffff, 0x000000])
  var animator = Animator.new(machine, palette, 9)
  (color, writes) = each((u32(0xffffff), 0), (0x000000, 1))
  expect animator.step(Frame.new(machine, color)).writes.size == writes
}

test "postponed cells catch up while the source is held" {
  machine = Machine.new(32, 40)
  var animator = Animator.new(machine, Palette.cga(), 9)
  expect animator.step(Frame.new(machine, green)).postponed == 11
  expect animator.priority(0, 0) == 0
  before = animator.priority(3, 4)
  expect animator.hold().postponed == 2 and animator.priority(3, 4) > before > 0
  expect animator.hold().postponed == 0 and animator.priority(3, 4) == 0
  expect animator.hold().shown.pixels.all(index => index == index_of(green))
}

test "a character is drawn before the scenery" {
  machine = Machine.new(32, 40)
  var animator = Animator.new(machine, Palette.cga(), 9), source = Frame.new(machine, green)
  source.set(30, 38, red, importance: 30)
  _ = animator.step(source)
  expect animator.hold().shown.at(30, 38) == index_of(red)
}

test "a faint speck is shown in the end, beside a character that takes the whole allowance" {
  machine = Machine.new(16, 8)
  colors: List<Color> = [0x000000, 0xffffff, 0x000001, 0xfffffe]
  var animator = Animator.new(machine, Palette.new(colors), 9), source = Frame.new(machine, 0)
  source.set(8, 0, colors[2])

  // Half of the character's pixels change between dark and light in each frame, which gives it a
  // priority of 3,073. The speck's is t + t * t after t frames.
  for t in 1..=55 {
    for at in 0..64 {
      index = if t % 2 == 0 { at % 2 } else { 2 + at / 4 % 2 }
      source.set(at % 8, at / 8, colors[index], importance: 255)
    }

    expect animator.step(source).postponed == 1
    expect animator.priority(1, 0) == if t < 55 { t + t * t } else { 0 }
  }

  expect animator.hold().shown.at(8, 0) == 2
}

test "an allowance has to cover a whole cell" {
  allowance = each(Int.min_value(), 0, 8)
  expect Animator.new(Machine.new(8, 8), Palette.cga(), allowance) fails SmallAllowance { .. }
}

test "a frame of another shape is refused, and no time passes" {
  machine = Machine.new(160, 8)
  var animator = Animator.new(machine, Palette.cga(), 9)
  _ = animator.step(Frame.new(machine, green))
  expect animator.step(Frame.new(Machine.new(8, 160), red)) fails WrongSize {
    width: 8,
    height: 160,
  }

  expect animator.hold().postponed == 2
}
