// Plays random animations through the package as a caller would, and checks the rules in NOTES.md
// against a screen that's simulated a tick at a time.

import random
import ./tests/support/generators { coarse_color, scribble, stamp, stamp_some }
import ./tests/support/model { Dot }
import ./tests/support/pictures { one_cell_animator, picture_after, picture_of }
import ./tests/support/rig { Rig }
import ./tests/support/scenes { frame_of, scene }
import ./tests/support/setup { Colors, Setup }
import ./twocolor { Color, ColorIndex, Frame, Palette, rgb }

test "any animation keeps every rule" (setup: Setup, seed: u32) {
  set_time_limit(120s)
  (has_outlines, has_panels) = each((false, false), (true, false), (true, true))
  var rig = Rig.new(setup), rng = random.new(seed), frame = rig.blank_frame()

  // Once the animation stops, a frame for each cell is enough to catch up.
  moving_frames = 6
  last = moving_frames + setup.columns * setup.rows - 1
  for number in 0..=last {
    if number < moving_frames {
      scribble(edit frame, setup, edit rng)
      if has_outlines { stamp_some(edit frame, setup.colors, edit rng) }
    }

    if has_panels { rig.change_panel(edit rng) }
    step = if number < moving_frames or number % 2 == 0 { rig.step(frame) } else { rig.hold() }
    rig.check_rules(step)
    if number == last { expect step.postponed == 0 }
  }
}

// The claims would let an animator serve just one cell in each frame, or in more bytes than it
// needs.
test "any animation is served in the model's order, and as cheaply" (setup: Setup, seed: u32) {
  set_time_limit(120s)
  (has_outlines, has_panels) = each((false, false), (true, false), (true, true))
  var rig = Rig.new(setup), rng = random.new(seed), frame = rig.blank_frame()
  for _ in 0..10 {
    if rng.below(4) > 0 { scribble(edit frame, setup, edit rng) }
    if has_outlines { stamp_some(edit frame, setup.colors, edit rng) }
    if has_panels { rig.change_panel(edit rng) }
    step = rig.step(frame)
    rig.check_order(step)
  }
}

// A cell with a character of up to four of these colors, in front of scenery of up to three.
fn character_and_scenery(colors: [Color], edit rng: random.Rng) -> List<Dot> {
  character = List.filled_by(1 + rng.below(4), _ => Dot {
    color: colors[rng.below(colors.size)],
    importance: u8(1 + rng.below((2 << rng.below(8)) - 1)),
  })

  scenery = List.filled_by(1 + rng.below(3), _ => Dot {
    color: colors[rng.below(colors.size)],
    importance: 0,
  })

  // The scenery is often near its limit of 8 pixels, and its later colors are often just specks.
  count = if rng.below(2) == 0 { 6 + rng.below(5) } else { rng.below(65) }
  var dots = List.filled_by(64, at => {
    if at >= count { return character[rng.below(character.size)] }
    scenery[if rng.below(4) == 0 { rng.below(scenery.size) } else { 0 }]
  })

  rng.shuffle(edit dots)
  dots
}

test "any character leaves the scenery its nearest or main colors, whatever was shown before" (
  seed: u32,
  steadiness: u8,
) {
  has_outlines = each(false, true)
  var rng = random.new(seed)
  colors: Colors = List.filled_by(1 + rng.below(16), _ => coarse_color(edit rng))
  var rig = Rig.of_one_cell(colors, steadiness), frame = rig.blank_frame()

  // All the frames are drawn in the same few colors, so that the cell's old pair is often tempting.
  paints: List<Color> = List.filled_by(5, _ => {
    if rng.below(2) == 0 { coarse_color(edit rng) } else { colors[rng.below(colors.size)] }
  })

  for _ in 0..8 {
    for at, dot in character_and_scenery(paints, edit rng) {
      frame.set(at % 8, at / 8, dot.color, dot.importance)
    }

    if has_outlines { stamp_some(edit frame, paints, edit rng) }
    step = rig.step(frame)
    rig.check_rules(step)
    expect step.postponed == 0
  }
}

// The colors that a new screen of one cell shows for these pixels, with no steadiness.
fn shown_colors(dots: [Dot], colors: [Color]) -> List<Color> {
  palette = Palette.new(colors)
  picture_of([frame_of(dots)], steadiness: 0, palette: palette).colors(palette)
}

// Fills the rest of a cell with a character that has more of its lead than of its second color.
fn with_character(scenery: [Color], lead: Color, second: Color, edit rng: random.Rng) -> List<Dot> {
  size = 64 - scenery.size
  (seconds, importance) = (rng.below(size.ceil_div(2)), u8(1 + rng.below(255)))
  scenery.map(color => Dot { color, importance: 0 }) + List.filled_by(size, at => Dot {
    color: if at < seconds { second } else { lead },
    importance,
  })
}

test "any character keeps two colors that are as near to its scenery as any others" (seed: u32) {
  var rng = random.new(seed)
  colors = List.filled_by(1 + rng.below(16), _ => coarse_color(edit rng))
  (lead, second) = (colors[rng.below(colors.size)], colors[rng.below(colors.size)])
  paints = List
      .filled_by(20, _ => coarse_color(edit rng))
      .filter(
        paint => model.nearest_colors(paint, colors).any(color => color == lead or color == second)
      )
    + [lead]
  scenery = List.filled_by(rng.below(1 << rng.below(7)), _ => paints[rng.below(paints.size)])
  dots = with_character(scenery, lead, second, edit rng)
  for at, color in shown_colors(dots, colors) {
    expect model.nearest_colors(dots[at].color, colors).has(color)
  }
}

// From 8 to 63 pixels of one paint, but for up to 7 specks that are less than half of them.
fn speckled(paint: Color, colors: [Color], edit rng: random.Rng) -> List<Color> {
  size = 8 + rng.below(56)
  specks = rng.below(min(8, size.ceil_div(2)))
  List.filled_by(size, at => if at < specks { colors[rng.below(colors.size)] } else { paint })
}

test "no specks recolor the rest of any scenery" (seed: u32) {
  var rng = random.new(seed)
  colors = List.filled_by(1 + rng.below(16), _ => coarse_color(edit rng))
  (lead, second) = (colors[rng.below(colors.size)], colors[rng.below(colors.size)])
  paint = coarse_color(edit rng)
  scenery = speckled(paint, colors, edit rng)
  shown = shown_colors(with_character(scenery, lead, second, edit rng), colors)
  for at, color in scenery {
    if color == paint { expect model.nearest_colors(paint, colors).has(shown[at]) }
  }
}

test "no specks cost a character more than painting them out would cost the scenery" (seed: u32) {
  var rng = random.new(seed)
  colors = List.filled_by(1 + rng.below(16), _ => coarse_color(edit rng))
  (lead, second) = (colors[rng.below(colors.size)], colors[rng.below(colors.size)])

  // Without its specks, the cell would be exact.
  paint = if rng.below(2) == 0 { lead } else { second }
  scenery = speckled(paint, colors, edit rng)
  dots = with_character(scenery, lead, second, edit rng)
  var error = 0
  for at, color in shown_colors(dots, colors) { error += model.distance(dots[at].color, color) }
  expect error <= scenery.sum(color => model.distance(color, paint))
}

// Rule 8. Its claim leaves out scenery that changes while a character is in front of it.
test "any scenery looks the same whether or not characters have passed" (
  seed: u32,
  steadiness: u8,
) {
  has_outlines = each(false, true)
  var rng = random.new(seed)
  palette = Palette.new(List.filled_by(1 + rng.below(16), _ => coarse_color(edit rng)))
  paints = List.filled_by(4, _ => coarse_color(edit rng))
  var visited = one_cell_animator(steadiness, palette), alone = copy visited
  var scenery = scene(palette.color(0))
  for _ in 0..8 {
    if rng.below(2) == 0 {
      paint = paints[rng.below(paints.size)]
      for _ in 0..1 << rng.below(9) { scenery.set(rng.below(8), rng.below(8), paint) }
    }

    for _ in 0..rng.below(3) {
      var frame = copy scenery
      color = palette.color(u8(rng.below(palette.size)))
      for _ in 0..1 << rng.below(9) {
        frame.set(rng.below(8), rng.below(8), color, u8(1 + rng.below(255)))
      }

      if has_outlines { stamp(edit frame, paints, u8(1 + rng.below(255)), edit rng) }
      _ = visited.step(frame)
    }

    expect picture_after(edit visited, [scenery]).pixels
      == picture_after(edit alone, [scenery]).pixels
  }
}

fn blend(a: Color, b: Color, percent_of_a: Int) -> Color {
  levels = [16, 8, 0].map(shift => {
    (from_a, from_b) = (Int(u8.wrap(a >> shift)), Int(u8.wrap(b >> shift)))
    u8((from_a * percent_of_a + from_b * (100 - percent_of_a)) / 100)
  })

  rgb(levels[0], levels[1], levels[2])
}

// A few colors, and paints that are mostly about halfway between two, where steadiness decides.
fn colors_and_shades(edit rng: random.Rng) -> (Colors, List<Color>) {
  colors: Colors = List.filled_by(2 + rng.below(4), _ => coarse_color(edit rng))
  shades: List<Color> = List.filled_by(5, _ => {
    (a, b) = (colors[rng.below(colors.size)], colors[rng.below(colors.size)])
    if rng.below(3) == 0 { a } else { blend(a, b, 40 + rng.below(21)) }
  })

  (colors, shades)
}

// A cell of one paint. If it may be mixed, its first few pixels often have another.
fn wall(paints: [Color], may_be_mixed: Bool, edit rng: random.Rng) -> Frame {
  var frame = scene(paints[rng.below(paints.size)])
  if may_be_mixed and rng.below(2) == 0 {
    paint = paints[rng.below(paints.size)]
    for at in 0..1 + rng.below(32) { frame.set(at % 8, at / 8, paint) }
  }

  frame
}

// Covers a cell's first few pixels, or its last few, with a character.
fn covered(scenery: Frame, count: Int, paints: [Color], edit rng: random.Rng) -> Frame {
  var frame = copy scenery
  (start, importance) = (if rng.below(4) == 0 { 64 - count } else { 0 }, u8(1 + rng.below(255)))
  for at in start..start + count {
    frame.set(at % 8, at / 8, paints[rng.below(paints.size)], importance)
  }

  frame
}

// Rule 8, for fades.
test "any plain scenery looks as if no character had come, however often it changes" (seed: u32) {
  var rng = random.new(seed)
  (colors, shades) = colors_and_shades(edit rng)
  steadiness = each(u8(0), 12, 50, 255)
  var visited = one_cell_animator(steadiness, Palette.new(colors))
  var alone = copy visited
  var color_before = colors[0]
  var picture_before = List<ColorIndex>.filled(64, 0)
  for _ in 0..40 {
    scenery = wall(shades, false, edit rng)
    unvisited = picture_after(edit alone, [scenery]).pixels
    if rng.below(3) > 0 {
      _ = visited.step(covered(scenery, 1 + rng.below(63), shades, edit rng))
      continue
    }

    picture = picture_after(edit visited, [scenery]).pixels
    expect picture == if scenery.color(0, 0) == color_before { picture_before } else { unvisited }
    (color_before, picture_before) = (scenery.color(0, 0), picture)
  }
}

// The character often hides all of the scenery, or just the part that keeps it from being plain.
test "any scenery that changes once behind a character looks as if none had come" (seed: u32) {
  var rng = random.new(seed)
  (colors, shades) = colors_and_shades(edit rng)
  steadiness = each(u8(0), 12, 50, 255)
  var visited = one_cell_animator(steadiness, Palette.new(colors))
  var alone = copy visited, before = scene(colors[0])
  for _ in 0..12 {
    after = wall(shades, true, edit rng)
    for scenery in [before, copy after] {
      for _ in 0..rng.below(3) {
        _ = visited.step(covered(scenery, min(1 + rng.below(80), 64), shades, edit rng))
      }
    }

    expect picture_after(edit visited, [after]).pixels == picture_after(edit alone, [after]).pixels
    before = after
  }
}

test "any scenery that changes behind a character is fitted as the model fits it" (seed: u32) {
  set_time_limit(120s)
  var rng = random.new(seed)
  (colors, shades) = colors_and_shades(edit rng)
  var rig = Rig.of_one_cell(colors, steadiness: 50)
  for _ in 0..20 {
    var frame = wall(shades, true, edit rng)
    if rng.below(3) > 0 {
      frame = covered(frame, min(1 + rng.below(80), 64), shades, edit rng)
    }

    step = rig.step(frame)
    rig.check_rules(step)
    expect step.postponed == 0
  }
}
