// Rules 2 and 3: which cells are written within the allowance, and which are postponed.
// backlog.tests tries the queue alone, with no frames.

import random
import /twocolor { Animator, Color, Frame, Machine, Palette }
import ./support/cga { black, green, index_of, red, white }
import ./support/generators { scribble, stamp_some }
import ./support/rig { Rig }
import ./support/scenes { halves, scene }
import ./support/setup { Setup }

test "postponed cells catch up while the source is held" {
  machine = Machine.new(32, 40)
  var animator = Animator.new(machine, Palette.cga(), 9)
  expect animator.step(Frame.new(machine, green)).postponed == 11
  expect animator.priority(0, 0) == 0
  before = animator.priority(3, 4)
  expect animator.hold().postponed == 2 and animator.priority(3, 4) > before > 0
  expect animator.hold().postponed == 0 and animator.priority(3, 4) == 0
  expect animator.hold().shown.pixels.all(index => index == index_of(green))
}

test "unused bytes aren't carried over" {
  var animator = Animator.new(Machine.new(24, 8), Palette.cga(), 17)
  source = scene(black, [0, 1, 2].flat_map(column => halves(column, white, black)), cells: 3)
  steps = [animator.step(source), animator.hold(), animator.hold()]
  expect steps.map(step => (step.writes.size, step.postponed)) == [(9, 2), (9, 1), (9, 0)]
}

test "a character is drawn before the scenery" {
  machine = Machine.new(32, 40)
  var animator = Animator.new(machine, Palette.cga(), 9), source = Frame.new(machine, green)
  source.set(30, 38, red, importance: 30)
  _ = animator.step(source)
  expect animator.hold().shown.at(30, 38) == index_of(red)
}

test "a faint speck is shown in the end, beside a character that takes the whole allowance" {
  machine = Machine.new(16, 8)
  colors: List<Color> = [0x000000, 0xffffff, 0x000001, 0xfffffe]
  var animator = Animator.new(machine, Palette.new(colors), 9), source = Frame.new(machine, 0)
  source.set(8, 0, colors[2])

  // Half of the character's pixels change between dark and light in each frame, which gives it a
  // priority of 3,073. The speck's is t + t * t after t frames.
  for t in 1..=55 {
    for at in 0..64 {
      index = if t % 2 == 0 { at % 2 } else { 2 + at / 4 % 2 }
      source.set(at % 8, at / 8, colors[index], importance: 255)
    }

    expect animator.step(source).postponed == 1
    expect animator.priority(1, 0) == if t < 55 { t + t * t } else { 0 }
  }

  expect animator.hold().shown.at(8, 0) == 2
}

// The claims would let an animator serve just one cell in each frame, or in more bytes than it
// needs.
test "any animation is served in the model's order, and as cheaply" (setup: Setup, seed: u32) {
  set_time_limit(120s)
  (has_outlines, has_panels) = each((false, false), (true, false), (true, true))
  var rig = Rig.new(setup), rng = random.new(seed), frame = rig.blank_frame()
  for _ in 0..10 {
    if rng.below(4) > 0 { scribble(edit frame, setup, edit rng) }
    if has_outlines { stamp_some(edit frame, setup.colors, edit rng) }
    if has_panels { rig.change_panel(edit rng) }
    step = rig.step(frame)
    rig.check_order(step)
  }
}
