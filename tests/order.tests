// Rules 2 and 3: which cells are written within the allowance, and which are postponed.

import /twocolor { Animator, Machine, Palette }
import ./support/cga { black, white }
import ./support/scenes { halves, scene }

test "unused bytes aren't carried over" {
  var animator = Animator.new(Machine.new(24, 8), Palette.cga(), 17)
  source = scene(black, [0, 1, 2].flat_map(column => halves(column, white, black)), cells: 3)
  steps = [animator.step(source), animator.hold(), animator.hold()]
  expect steps.map(step => (step.writes.size, step.postponed)) == [(9, 2), (9, 1), (9, 0)]
}
