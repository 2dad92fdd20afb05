import random
import ./frame { Frame }
import ./machine { Machine }
import ./palette { Color, Palette }
import ./tests/support/model { Dot }

type Colors = List<Color> where 1 <= it.size <= 16

const black = 0
const green = 2
const red = 4
const sky = 11

fn fitted(
  dots: [Dot],
  current: Cell = Cell {},
  palette: Palette = Palette.cga(),
  steadiness: u8 = 0,
) -> Cell {
  var frame = Frame.new(Machine.new(8, 8), 0), patch = Patch.new(0)
  for at, dot in dots { frame.set(at % 8, at / 8, dot.color, dot.importance) }
  _ = frame.read_cell(0, 0, edit patch)
  var fitter = Fitter.new(Tables.new(palette), steadiness)
  fitter.fit(patch, current)
}

fn dots_of(index: ColorIndex, count: Size, importance: u8 = 0) -> List<Dot> {
  List.filled(count, Dot { color: Palette.cga().color(index), importance })
}

// Draws the pixels from a few colors, or from many.
fn random_dots(edit rng: random.Rng) -> List<Dot> {
  kinds = List.filled_by(1 << rng.below(7), _ => Dot {
    color: u32(rng.below(1 << 24)),
    importance: u8(rng.below(1 << rng.below(9))),
  })

  List.filled_by(cell_pixels, _ => kinds[rng.below(kinds.size)])
}

test "a cell gets the pair with the least error" (colors: Colors, seed: u32) {
  var rng = random.new(seed)
  dots = random_dots(edit rng)
  errors = model.errors(dots, colors)
  (a, b) = errors.best_pair()
  nearer = errors.distances.map(row => if row[b] < row[a] { b } else { a })
  expect model.looks(fitted(dots, Cell {}, Palette.new(colors)))
    == (model.own_looks(dots, colors) else nearer)
}

test "every pair of the palette's colors can be shown exactly" {
  for a in 0..max_colors {
    for b in 0..max_colors {
      cell = fitted(dots_of(u8(a), 63, importance: 255) + dots_of(u8(b), 1))
      expect model.looks(cell) == List.filled(63, a) + [b]
    }
  }
}

test "two colors that fit come out exactly" (
  colors: Colors,
  shape: Cell,
  current: Cell,
  importance: [u8; 64],
  steadiness: u8,
) {
  wanted = model.looks(shape).map(index => colors[index % colors.size])
  dots = List.filled_by(cell_pixels, at => Dot { color: wanted[at], importance: importance[at] })
  palette = Palette.new(colors)
  expect model.looks(fitted(dots, current, palette, steadiness))
      .map(index => palette.color(u8(index)))
    == wanted
}

test "colors that are one level apart are told apart" {
  palette = Palette.new([0x000001, 0x000002, 0x000003])
  dots = List.filled(63, Dot { color: 3, importance: 255 }) + [Dot { color: 2, importance: 0 }]
  expect model.looks(fitted(dots, Cell {}, palette)) == List.filled(63, 2) + [1]
}

test "the largest errors don't overflow" {
  dots = List.filled(cell_pixels, Dot { color: 0xffffff, importance: 255 })
  expect model.looks(fitted(dots, Cell {}, Palette.new([0, 0, 0x010101]))) == List.filled(64, 2)
}

test "a character keeps its color in front of a tree only if it's important" {
  scenery = dots_of(green, 30) + dots_of(sky, 30)
  expect not model.looks(fitted(scenery + dots_of(red, 4))).has(red)
  expect model.looks(fitted(scenery + dots_of(red, 4, importance: 20)))[60..]
    .all(index => index == red)
}

test "a cell of one color takes one write" {
  current = Cell { pattern: 0x0102_0304_0506_0708, ink: red, paper: green }
  index = each(u8(black), red, sky)
  expect fitted(dots_of(index, 64), current) == Cell { ..current, ink: index, paper: index }
}

test "a recolored shape keeps its pattern" {
  pattern = each(u64(0xffff_ffff), 0xffff_ffff_0000_0000)
  cell = fitted(dots_of(red, 32) + dots_of(sky, 32), Cell { pattern, ink: green, paper: black })
  expect cell.pattern == pattern
    and model.looks(cell) == List.filled(32, red) + List.filled(32, sky)
}

test "steadiness agrees with the model" (colors: Colors, seed: u32, steadiness: u8) {
  var rng = random.new(seed), dots = random_dots(edit rng)
  var current = Cell { pattern: rng.next(), ink: u8(rng.below(16)), paper: u8(rng.below(16)) }

  // The source drifts, so that the cell's pair is often nearly the best.
  for _ in 0..4 {
    next = fitted(dots, current, Palette.new(colors), steadiness)
    expect model.looks(next) == model.fit(dots, colors, current, steadiness)
    expect (next == current) == (model.looks(next) == model.looks(current))
    current = next
    for edit dot in dots { dot.color ^= u32(rng.below(1 << 24)) & 0x3f1f3f }
  }
}

test "plain scenery looks the same by the short way" (
  colors: Colors,
  color: Color,
  current: Cell,
  steadiness: u8,
) {
  palette = Palette.new(colors)
  expect model.looks(Fitter.new(Tables.new(palette), steadiness).fit_plain(color, current))
    == model.looks(
      fitted(List.filled(64, Dot { color, importance: 0 }), current, palette, steadiness)
    )
}

fn gray(level: u8) -> List<Dot> {
  List.filled(32, Dot { color: u32(level) * 0x010101, importance: 0 })
}

test "a shade that wavers between two colors doesn't flicker" {
  palette = Palette.new([0x000000, 0xffffff, 0xff0000])

  // The other half of the cell decides whether it's the pair or the pattern that could change.
  other_half = List.filled(32, Dot { color: each(u32(0xff0000), 0xffffff), importance: 0 })
  dark = fitted(gray(120) + other_half, Cell {}, palette)
  expect fitted(gray(130) + other_half, dark, palette, steadiness: 0) != dark
  expect fitted(gray(130) + other_half, dark, palette, steadiness: 25) == dark
  expect model.looks(fitted(gray(150) + other_half, dark, palette, steadiness: 25))[0] == 1
}

test "beside a character, a tie between the colors of a kept pair goes to the earlier one" {
  (ink, paper) = each((u8(black), u8(green)), (green, black))
  current = Cell { pattern: 0xaaaa_aaaa_aaaa_aaaa, ink, paper }
  between = List.filled(29, Dot { color: 0x005500, importance: 0 })
  dots = dots_of(green, 32, importance: 100) + between + dots_of(black, 2) + dots_of(red, 1)
  expect model.looks(fitted(dots, current)) == List.filled(32, green) + List.filled(32, black)
}

test "a character of two colors doesn't turn the tree red" {
  importance = each(u8(20), 255)
  character = dots_of(red, 10, importance) + dots_of(15, 8, importance)
  looks = model.looks(fitted(dots_of(green, 46) + character))
  expect looks[..56] == List.filled(46, green) + List.filled(10, red)
}

test "the tree gets its color back while an important character is still in the cell" {
  character = List.filled(20, Dot { color: 0xd02020, importance: 255 })
  before = fitted(dots_of(sky, 44) + character)
  after = fitted(dots_of(green, 44) + character, before, steadiness: 25)
  expect model.looks(after) == List.filled(44, green) + List.filled(20, red)
}

test "the edge of a tree doesn't borrow the character's red, though it's nearer than the sky" {
  looks = model.looks(fitted(dots_of(sky, 44) + dots_of(6, 10) + dots_of(red, 10, importance: 20)))
  expect looks == List.filled(54, sky) + List.filled(10, red)
}

test "no specks of a character's color stay behind in a cell that can't be exact" {
  murky = List.filled(62, Dot { color: 0x409040, importance: 0 })
  passing = fitted(murky + dots_of(red, 2, importance: 20))
  expect model.looks(passing)[63] == red
  expect model.looks(fitted(murky + dots_of(6, 2), passing, steadiness: 255))[63] == 6
}

test "the tree doesn't turn brown as a compromise with the character's second color" {
  character = dots_of(15, 4, importance: 100) + dots_of(6, 26, 5) + dots_of(red, 18, 5)
  looks = model.looks(fitted(character + dots_of(green, 16)))
  expect looks == List.filled(4, 15) + List.filled(60, green)
}

test "scenery that's equally near two colors may show either" {
  second = each(u8(black), green)
  between = List.filled(8, Dot { color: 0x005500, importance: 0 })
  looks = model.looks(fitted(dots_of(15, 32, importance: 100) + dots_of(second, 24, 100) + between))
  expect looks == List.filled(32, 15) + List.filled(32, Int(second))
}

test "a speck shows the scenery's main color, even if that's as far from it as can be" {
  character = dots_of(red, 8, importance: 100)
  looks = model.looks(fitted(character + dots_of(15, 55) + dots_of(black, 1)))
  expect looks == List.filled(8, red) + List.filled(56, 15)
}

test "two colors that aren't main can be the pair, if each pixel of scenery is nearest to one" {
  // Black is as near to each of these as green or red is, so it's the only main color.
  dark_green = List.filled(10, Dot { color: 0x005500, importance: 0 })
  dark_red = List.filled(10, Dot { color: 0x550000, importance: 0 })
  looks =
    model.looks(fitted(dots_of(green, 24, 100) + dark_green + dots_of(red, 20, 100) + dark_red))
  expect looks == List.filled(34, green) + List.filled(30, red)
}

test "a copy of the lead is left out with it" {
  palette = Palette.new([0xaa0000, 0xffffff, 0x00aa00, 0xaa0000])
  dots = dots_of(red, 24, 100) + dots_of(red, 12) + dots_of(15, 20, 100) + dots_of(green, 8)
  expect model.looks(fitted(dots, Cell {}, palette)) == List.filled(36, 0) + List.filled(28, 2)
}

test "a pixel that ties with a lead that's left out still counts for its other color" {
  // Green has these 6 pixels, and red has only 5.
  dark_green = List.filled(6, Dot { color: 0x005500, importance: 0 })
  scenery = dark_green + dots_of(red, 5) + dots_of(sky, 3)
  palette = Palette.new([0x000000, 0xaa0000, 0x00aa00, 0x55ffff])
  looks = model.looks(fitted(dots_of(black, 50, importance: 100) + scenery, Cell {}, palette))
  expect looks[56..] == List.filled(8, 2)
}
