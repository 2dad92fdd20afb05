// Plays random animations through the package as a caller would, and checks the rules in NOTES.md
// against a screen that's simulated a tick at a time.

import random
import ./support/generators { scribble, stamp_some }
import ./support/rig { Rig }
import ./support/setup { Setup }

test "any animation keeps every rule" (setup: Setup, seed: u32) {
  set_time_limit(120s)
  (has_outlines, has_panels) = each((false, false), (true, false), (true, true))
  var rig = Rig.new(setup), rng = random.new(seed), frame = rig.blank_frame()

  // Once the animation stops, a frame for each cell is enough to catch up.
  moving_frames = 6
  last = moving_frames + setup.columns * setup.rows - 1
  for number in 0..=last {
    if number < moving_frames {
      scribble(edit frame, setup, edit rng)
      if has_outlines { stamp_some(edit frame, setup.colors, edit rng) }
    }

    if has_panels { rig.change_panel(edit rng) }
    step = if number < moving_frames or number % 2 == 0 { rig.step(frame) } else { rig.hold() }
    rig.check_rules(step)
    if number == last { expect step.postponed == 0 }
  }
}
