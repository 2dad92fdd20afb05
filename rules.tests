// Plays random animations through the package as a caller would, and checks the rules in NOTES.md
// against a screen that's simulated a tick at a time.

import random
import ./tests/support/generators { coarse_color, scribble, stamp_some }
import ./tests/support/model { Dot }
import ./tests/support/pictures { picture_of }
import ./tests/support/rig { Rig }
import ./tests/support/scenes { frame_of }
import ./tests/support/setup { Colors, Setup }
import ./twocolor { Color, Palette }

test "any animation keeps every rule" (setup: Setup, seed: u32) {
  set_time_limit(120s)
  (has_outlines, has_panels) = each((false, false), (true, false), (true, true))
  var rig = Rig.new(setup), rng = random.new(seed), frame = rig.blank_frame()

  // Once the animation stops, a frame for each cell is enough to catch up.
  moving_frames = 6
  last = moving_frames + setup.columns * setup.rows - 1
  for number in 0..=last {
    if number < moving_frames {
      scribble(edit frame, setup, edit rng)
      if has_outlines { stamp_some(edit frame, setup.colors, edit rng) }
    }

    if has_panels { rig.change_panel(edit rng) }
    step = if number < moving_frames or number % 2 == 0 { rig.step(frame) } else { rig.hold() }
    rig.check_rules(step)
    if number == last { expect step.postponed == 0 }
  }
}

// The claims would let an animator serve just one cell in each frame, or in more bytes than it
// needs.
test "any animation is served in the model's order, and as cheaply" (setup: Setup, seed: u32) {
  set_time_limit(120s)
  (has_outlines, has_panels) = each((false, false), (true, false), (true, true))
  var rig = Rig.new(setup), rng = random.new(seed), frame = rig.blank_frame()
  for _ in 0..10 {
    if rng.below(4) > 0 { scribble(edit frame, setup, edit rng) }
    if has_outlines { stamp_some(edit frame, setup.colors, edit rng) }
    if has_panels { rig.change_panel(edit rng) }
    step = rig.step(frame)
    rig.check_order(step)
  }
}

// A cell with a character of up to four of these colors, in front of scenery of up to three.
fn character_and_scenery(colors: [Color], edit rng: random.Rng) -> List<Dot> {
  character = List.filled_by(1 + rng.below(4), _ => Dot {
    color: colors[rng.below(colors.size)],
    importance: u8(1 + rng.below((2 << rng.below(8)) - 1)),
  })

  scenery = List.filled_by(1 + rng.below(3), _ => Dot {
    color: colors[rng.below(colors.size)],
    importance: 0,
  })

  // The scenery is often near its limit of 8 pixels, and its later colors are often just specks.
  count = if rng.below(2) == 0 { 6 + rng.below(5) } else { rng.below(65) }
  var dots = List.filled_by(64, at => {
    if at >= count { return character[rng.below(character.size)] }
    scenery[if rng.below(4) == 0 { rng.below(scenery.size) } else { 0 }]
  })

  rng.shuffle(edit dots)
  dots
}

test "any character leaves the scenery its nearest or main colors, whatever was shown before" (
  seed: u32,
  steadiness: u8,
) {
  has_outlines = each(false, true)
  var rng = random.new(seed)
  colors: Colors = List.filled_by(1 + rng.below(16), _ => coarse_color(edit rng))
  var rig = Rig.of_one_cell(colors, steadiness), frame = rig.blank_frame()

  // All the frames are drawn in the same few colors, so that the cell's old pair is often tempting.
  paints: List<Color> = List.filled_by(5, _ => {
    if rng.below(2) == 0 { coarse_color(edit rng) } else { colors[rng.below(colors.size)] }
  })

  for _ in 0..8 {
    for at, dot in character_and_scenery(paints, edit rng) {
      frame.set(at % 8, at / 8, dot.color, dot.importance)
    }

    if has_outlines { stamp_some(edit frame, paints, edit rng) }
    step = rig.step(frame)
    rig.check_rules(step)
    expect step.postponed == 0
  }
}

// The colors that a new screen of one cell shows for these pixels, with no steadiness.
fn shown_colors(dots: [Dot], colors: [Color]) -> List<Color> {
  palette = Palette.new(colors)
  picture_of([frame_of(dots)], steadiness: 0, palette: palette).colors(palette)
}

// Fills the rest of a cell with a character that has more of its lead than of its second color.
fn with_character(scenery: [Color], lead: Color, second: Color, edit rng: random.Rng) -> List<Dot> {
  size = 64 - scenery.size
  (seconds, importance) = (rng.below(size.ceil_div(2)), u8(1 + rng.below(255)))
  scenery.map(color => Dot { color, importance: 0 }) + List.filled_by(size, at => Dot {
    color: if at < seconds { second } else { lead },
    importance,
  })
}

test "any character keeps two colors that are as near to its scenery as any others" (seed: u32) {
  var rng = random.new(seed)
  colors = List.filled_by(1 + rng.below(16), _ => coarse_color(edit rng))
  (lead, second) = (colors[rng.below(colors.size)], colors[rng.below(colors.size)])
  paints = List
      .filled_by(20, _ => coarse_color(edit rng))
      .filter(
        paint => model.nearest_colors(paint, colors).any(color => color == lead or color == second)
      )
    + [lead]
  scenery = List.filled_by(rng.below(1 << rng.below(7)), _ => paints[rng.below(paints.size)])
  dots = with_character(scenery, lead, second, edit rng)
  for at, color in shown_colors(dots, colors) {
    expect model.nearest_colors(dots[at].color, colors).has(color)
  }
}

// From 8 to 63 pixels of one paint, but for up to 7 specks that are less than half of them.
fn speckled(paint: Color, colors: [Color], edit rng: random.Rng) -> List<Color> {
  size = 8 + rng.below(56)
  specks = rng.below(min(8, size.ceil_div(2)))
  List.filled_by(size, at => if at < specks { colors[rng.below(colors.size)] } else { paint })
}

test "no specks recolor the rest of any scenery" (seed: u32) {
  var rng = random.new(seed)
  colors = List.filled_by(1 + rng.below(16), _ => coarse_color(edit rng))
  (lead, second) = (colors[rng.below(colors.size)], colors[rng.below(colors.size)])
  paint = coarse_color(edit rng)
  scenery = speckled(paint, colors, edit rng)
  shown = shown_colors(with_character(scenery, lead, second, edit rng), colors)
  for at, color in scenery {
    if color == paint { expect model.nearest_colors(paint, colors).has(shown[at]) }
  }
}

test "no specks cost a character more than painting them out would cost the scenery" (seed: u32) {
  var rng = random.new(seed)
  colors = List.filled_by(1 + rng.below(16), _ => coarse_color(edit rng))
  (lead, second) = (colors[rng.below(colors.size)], colors[rng.below(colors.size)])

  // Without its specks, the cell would be exact.
  paint = if rng.below(2) == 0 { lead } else { second }
  scenery = speckled(paint, colors, edit rng)
  dots = with_character(scenery, lead, second, edit rng)
  var error = 0
  for at, color in shown_colors(dots, colors) { error += model.distance(dots[at].color, color) }
  expect error <= scenery.sum(color => model.distance(color, paint))
}
