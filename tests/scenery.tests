// Rule 7: what scenery may show beside a character, and what that leaves for the character.

import random
import /cell { Cell }
import /twocolor { Color, Palette }
import ./support/cga { black, blue, brown, dark_gray, dark_green, green, red, sky, white, yellow }
import ./support/generators { coarse_color, stamp_some }
import ./support/model { Dot }
import ./support/pictures { fitted, picture_of, shown_after }
import ./support/rig { Rig }
import ./support/scenes { Run, dots_of, frame_of }
import ./support/setup { Colors }

// The tree doesn't turn red.

test "a character's second color doesn't turn the tree red" {
  expect shown_after([[(4, white, 100), (32, red, 5), (28, green, 0)]]) == [(4, white), (60, green)]
  expect shown_after([[(24, white, 100), (22, red, 100), (18, green, 0)]])
    == [(24, white), (40, green)]
}

test "a character of two colors doesn't turn the tree red" {
  importance = each(u8(20), 255)
  source: List<Run> = [(46, green, 0), (10, red, importance), (8, white, importance)]
  expect shown_after([source], steadiness: 0) == [(46, green), (10, red), (8, green)]
}

test "the tree doesn't turn brown as a compromise with the character's second color" {
  source: List<Run> = [(4, white, 100), (26, brown, 5), (18, red, 5), (16, green, 0)]
  expect shown_after([source], steadiness: 0) == [(4, white), (60, green)]
}

test "the edge of a tree doesn't borrow the character's red, though it's nearer than the sky" {
  source: List<Run> = [(44, sky, 0), (10, brown, 0), (10, red, 20)]
  expect shown_after([source], steadiness: 0) == [(54, sky), (10, red)]
}

test "steadiness doesn't leave a character's colors on the tree" {
  before: List<Run> = [(32, white, 100), (32, red, 100)]
  expect shown_after([before, [(24, white, 100), (22, red, 100), (18, green, 0)]], steadiness: 255)
    == [(24, white), (40, green)]
}

test "the tree gets its color back while an important character is still in the cell" {
  before: List<Run> = [(44, sky, 0), (20, 0xd02020, 255)]
  after: List<Run> = [(44, green, 0), (20, 0xd02020, 255)]
  expect shown_after([before, after], steadiness: 25) == [(44, green), (20, red)]
}

test "a character keeps both its colors if one of them is the scenery's" {
  expect shown_after([[(30, black, 100), (14, yellow, 100), (20, black, 0)]])
    == [(30, black), (14, yellow), (20, black)]
}

// The rule begins at 8 pixels of scenery.

test "eight pixels of scenery keep their color" {
  expect shown_after([[(32, white, 100), (24, red, 100), (8, green, 0)]])
    == [(32, white), (32, green)]
}

test "seven pixels of scenery aren't worth a character's second color" {
  expect shown_after([[(32, white, 100), (25, red, 100), (7, green, 0)]])
    == [(32, white), (32, red)]
}

// Which colors are main.

test "one red berry doesn't turn the tree red" {
  expect shown_after([[(24, white, 100), (22, red, 100), (17, green, 0), (1, red, 0)]])
    == [(24, white), (40, green)]
}

test "two gray specks don't turn the sky and the ground gray" {
  expect shown_after([[(8, red, 100), (28, sky, 0), (26, brown, 0), (2, dark_gray, 0)]])
    == [(8, red), (56, sky)]
}

test "one gray star doesn't turn a character's face gray" {
  expect shown_after([[(30, black, 100), (24, yellow, 100), (9, black, 0), (1, dark_gray, 0)]])
    == [(30, black), (24, yellow), (10, black)]
}

test "a speck shows the scenery's main color, even if that's as far from it as can be" {
  source: List<Run> = [(8, red, 100), (55, white, 0), (1, black, 0)]
  expect shown_after([source], steadiness: 0) == [(8, red), (56, white)]
}

test "colors that tie for the most scenery are both main colors" {
  second = each(red, green)
  expect shown_after([[(24, white, 100), (20, second, 100), (10, green, 0), (10, red, 0)]])
    == [(24, white), (40, second)]
}

test "two colors that aren't main can be the pair, if each pixel of scenery is nearest to one" {
  // Black is as near to each dark color as green or red is, so it's the only main color.
  dark_red: Color = 0x550000
  source: List<Run> = [(24, green, 100), (10, dark_green, 0), (20, red, 100), (10, dark_red, 0)]
  expect shown_after([source], steadiness: 0) == [(34, green), (30, red)]
}

// When the lead can be a main color.

test "the lead can be the main color if seven pixels would borrow it" {
  expect shown_after([[(24, red, 100), (20, white, 100), (13, red, 0), (7, green, 0)]])
    == [(24, red), (20, white), (20, red)]
}

test "the lead isn't the main color if eight pixels would borrow it" {
  scenery: List<Run> = [(12, red, 0), (5, green, 0), (3, blue, 0)]
  character: List<Run> = [(24, red, 100), (20, white, 100)]
  expect shown_after([character + scenery]) == [(24, red), (20, green), (12, red), (8, green)]
}

test "a speck borrows the lead if that's the scenery's main color" {
  before: List<Run> = [(30, red, 100), (26, white, 100), (8, red, 0)]
  after: List<Run> = [(30, red, 100), (26, white, 100), (7, red, 0), (1, green, 0)]
  expect shown_after([before, after], steadiness: each(u8(0), 12, 255))
    == [(30, red), (26, white), (8, red)]
}

test "the tree doesn't borrow the lead color, though other scenery has it" {
  before: List<Run> = [(24, red, 100), (20, white, 100), (20, red, 0)]
  after: List<Run> = [(24, red, 100), (20, white, 100), (12, red, 0), (8, green, 0)]
  expect shown_after([before, after], steadiness: each(u8(0), 12, 255))
    == [(24, red), (20, green), (12, red), (8, green)]
}

test "a copy of the lead is left out with it" {
  palette = Palette.new([red, white, green, red])
  dots = dots_of([(24, red, 100), (12, red, 0), (20, white, 100), (8, green, 0)])
  expect model.looks(fitted(dots, Cell {}, palette)) == List.filled(36, 0) + List.filled(28, 2)
}

test "a pixel that ties with a lead that's left out still counts for its other color" {
  // Green has 6 pixels, and red has only 5.
  dots = dots_of([(50, black, 100), (6, dark_green, 0), (5, red, 0), (3, sky, 0)])
  palette = Palette.new([black, red, green, sky])
  expect model.looks(fitted(dots, Cell {}, palette))[56..] == List.filled(8, 2)
}

// Scenery that has two nearest colors.

test "scenery that's equally near two colors may show either" {
  second = each(black, green)
  source: List<Run> = [(32, white, 100), (24, second, 100), (8, dark_green, 0)]
  expect shown_after([source], steadiness: 0) == [(32, white), (32, second)]
}

test "a character keeps its white on scenery that's as near to its lead as to another color" {
  lead = each(green, black)
  expect shown_after([[(20, lead, 100), (12, white, 100), (32, dark_green, 0)]])
    == [(20, lead), (12, white), (32, lead)]
}

test "a sliver of scenery shows the lead if that ties for its nearest color" {
  lead = each(green, black)
  expect shown_after([[(45, lead, 100), (12, white, 100), (7, dark_green, 0)]])
    == [(45, lead), (12, white), (7, lead)]
}

// Random characters and scenery.

// A cell with a character of up to four of these colors, in front of scenery of up to three.
fn character_and_scenery(colors: [Color], edit rng: random.Rng) -> List<Dot> {
  character = List.filled_by(1 + rng.below(4), _ => Dot {
    color: colors[rng.below(colors.size)],
    importance: u8(1 + rng.below((2 << rng.below(8)) - 1)),
  })

  scenery = List.filled_by(1 + rng.below(3), _ => Dot {
    color: colors[rng.below(colors.size)],
    importance: 0,
  })

  // The scenery is often near its limit of 8 pixels, and its later colors are often just specks.
  count = if rng.below(2) == 0 { 6 + rng.below(5) } else { rng.below(65) }
  var dots = List.filled_by(64, at => {
    if at >= count { return character[rng.below(character.size)] }
    scenery[if rng.below(4) == 0 { rng.below(scenery.size) } else { 0 }]
  })

  rng.shuffle(edit dots)
  dots
}

test "any character leaves the scenery its nearest or main colors, whatever was shown before" (
  seed: u32,
  steadiness: u8,
) {
  has_outlines = each(false, true)
  var rng = random.new(seed)
  colors: Colors = List.filled_by(1 + rng.below(16), _ => coarse_color(edit rng))
  var rig = Rig.of_one_cell(colors, steadiness), frame = rig.blank_frame()

  // All the frames are drawn in the same few colors, so that the cell's old pair is often tempting.
  paints: List<Color> = List.filled_by(5, _ => {
    if rng.below(2) == 0 { coarse_color(edit rng) } else { colors[rng.below(colors.size)] }
  })

  for _ in 0..8 {
    for at, dot in character_and_scenery(paints, edit rng) {
      frame.set(at % 8, at / 8, dot.color, dot.importance)
    }

    if has_outlines { stamp_some(edit frame, paints, edit rng) }
    step = rig.step(frame)
    rig.check_rules(step)
    expect step.postponed == 0
  }
}

// The colors that a new screen of one cell shows for these pixels, with no steadiness.
fn shown_colors(dots: [Dot], colors: [Color]) -> List<Color> {
  palette = Palette.new(colors)
  picture_of([frame_of(dots)], steadiness: 0, palette: palette).colors(palette)
}

// Fills the rest of a cell with a character that has more of its lead than of its second color.
fn with_character(scenery: [Color], lead: Color, second: Color, edit rng: random.Rng) -> List<Dot> {
  size = 64 - scenery.size
  (seconds, importance) = (rng.below(size.ceil_div(2)), u8(1 + rng.below(255)))
  scenery.map(color => Dot { color, importance: 0 }) + List.filled_by(size, at => Dot {
    color: if at < seconds { second } else { lead },
    importance,
  })
}

test "any character keeps two colors that are as near to its scenery as any others" (seed: u32) {
  var rng = random.new(seed)
  colors = List.filled_by(1 + rng.below(16), _ => coarse_color(edit rng))
  (lead, second) = (colors[rng.below(colors.size)], colors[rng.below(colors.size)])
  paints = List
      .filled_by(20, _ => coarse_color(edit rng))
      .filter(
        paint => model.nearest_colors(paint, colors).any(color => color == lead or color == second)
      )
    + [lead]
  scenery = List.filled_by(rng.below(1 << rng.below(7)), _ => paints[rng.below(paints.size)])
  dots = with_character(scenery, lead, second, edit rng)
  for at, color in shown_colors(dots, colors) {
    expect model.nearest_colors(dots[at].color, colors).has(color)
  }
}

// From 8 to 63 pixels of one paint, but for up to 7 specks that are less than half of them.
fn speckled(paint: Color, colors: [Color], edit rng: random.Rng) -> List<Color> {
  size = 8 + rng.below(56)
  specks = rng.below(min(8, size.ceil_div(2)))
  List.filled_by(size, at => if at < specks { colors[rng.below(colors.size)] } else { paint })
}

test "no specks recolor the rest of any scenery" (seed: u32) {
  var rng = random.new(seed)
  colors = List.filled_by(1 + rng.below(16), _ => coarse_color(edit rng))
  (lead, second) = (colors[rng.below(colors.size)], colors[rng.below(colors.size)])
  paint = coarse_color(edit rng)
  scenery = speckled(paint, colors, edit rng)
  shown = shown_colors(with_character(scenery, lead, second, edit rng), colors)
  for at, color in scenery {
    if color == paint { expect model.nearest_colors(paint, colors).has(shown[at]) }
  }
}

test "no specks cost a character more than painting them out would cost the scenery" (seed: u32) {
  var rng = random.new(seed)
  colors = List.filled_by(1 + rng.below(16), _ => coarse_color(edit rng))
  (lead, second) = (colors[rng.below(colors.size)], colors[rng.below(colors.size)])

  // Without its specks, the cell would be exact.
  paint = if rng.below(2) == 0 { lead } else { second }
  scenery = speckled(paint, colors, edit rng)
  dots = with_character(scenery, lead, second, edit rng)
  var error = 0
  for at, color in shown_colors(dots, colors) { error += model.distance(dots[at].color, color) }
  expect error <= scenery.sum(color => model.distance(color, paint))
}
