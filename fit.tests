import random
import ./palette { Color, Palette }
import ./tests/support/cga { black, brown, dark_green, green, index_of, red, sky, white }
import ./tests/support/generators { random_dots }
import ./tests/support/model { Dot }
import ./tests/support/pictures { fitted, runs_of, shown_after }
import ./tests/support/scenes { Run, dots_of }
import ./tests/support/setup { Colors }

test "a cell gets the pair with the least error" (colors: Colors, seed: u32) {
  var rng = random.new(seed)
  dots = random_dots(edit rng)
  errors = model.errors(dots, colors)
  (a, b) = errors.best_pair()
  nearer = errors.distances.map(row => if row[b] < row[a] { b } else { a })
  expect model.looks(fitted(dots, Cell {}, Palette.new(colors)))
    == (model.own_looks(dots, colors) else nearer)
}

test "every pair of the palette's colors can be shown exactly" {
  palette = Palette.cga()
  for a in 0..16 {
    for b in 0..16 {
      cell = fitted(dots_of([(63, palette.color(u8(a)), 255), (1, palette.color(u8(b)), 0)]))
      expect model.looks(cell) == List.filled(63, a) + [b]
    }
  }
}

test "two colors that fit come out exactly" (
  colors: Colors,
  shape: Cell,
  current: Cell,
  importance: [u8; 64],
  steadiness: u8,
) {
  wanted = model.looks(shape).map(index => colors[index % colors.size])
  dots = List.filled_by(64, at => Dot { color: wanted[at], importance: importance[at] })
  palette = Palette.new(colors)
  expect model.looks(fitted(dots, current, palette, steadiness))
      .map(index => palette.color(u8(index)))
    == wanted
}

test "colors that are one level apart are told apart" {
  palette = Palette.new([0x000001, 0x000002, 0x000003])
  dots = dots_of([(63, 0x000003, 255), (1, 0x000002, 0)])
  expect model.looks(fitted(dots, Cell {}, palette)) == List.filled(63, 2) + [1]
}

test "the largest errors don't overflow" {
  dots = dots_of([(64, white, 255)])
  expect model.looks(fitted(dots, Cell {}, Palette.new([0, 0, 0x010101]))) == List.filled(64, 2)
}

test "a character keeps its color in front of a tree only if it's important" {
  scenery: List<Run> = [(30, green, 0), (30, sky, 0)]
  for importance in [u8(0), 20] {
    character: List<Run> = [(4, red, importance)]
    shown = shown_after([scenery + character], steadiness: 0)
    expect if importance == 0 { shown.all(run => run.1 != red) } else { shown.last() == (4, red) }
  }
}

test "a cell of one color takes one write" {
  current = Cell { pattern: 0x0102_0304_0506_0708, ink: index_of(red), paper: index_of(green) }
  color = each(black, red, sky)
  expect fitted(dots_of([(64, color, 0)]), current)
    == Cell { ..current, ink: index_of(color), paper: index_of(color) }
}

test "a recolored shape keeps its pattern" {
  pattern = each(u64(0xffff_ffff), 0xffff_ffff_0000_0000)
  current = Cell { pattern, ink: index_of(green), paper: index_of(black) }
  cell = fitted(dots_of([(32, red, 0), (32, sky, 0)]), current)
  expect cell.pattern == pattern and runs_of(model.looks(cell)) == [(32, red), (32, sky)]
}

test "steadiness agrees with the model" (colors: Colors, seed: u32, steadiness: u8) {
  var rng = random.new(seed), dots = random_dots(edit rng)
  var current = Cell { pattern: rng.next(), ink: u8(rng.below(16)), paper: u8(rng.below(16)) }

  // The source drifts, so that the cell's pair is often nearly the best.
  for _ in 0..4 {
    next = fitted(dots, current, Palette.new(colors), steadiness)
    expect model.looks(next) == model.fit(dots, colors, current, steadiness)
    expect (next == current) == (model.looks(next) == model.looks(current))
    current = next
    for edit dot in dots { dot.color ^= u32(rng.below(1 << 24)) & 0x3f1f3f }
  }
}

test "plain scenery looks the same by the short way" (
  colors: Colors,
  color: Color,
  current: Cell,
  steadiness: u8,
) {
  palette = Palette.new(colors)
  expect model.looks(Fitter.new(Tables.new(palette), steadiness).fit_plain(color, current))
    == model.looks(fitted(dots_of([(64, color, 0)]), current, palette, steadiness))
}

fn gray(level: u8) -> List<Dot> { dots_of([(32, u32(level) * 0x010101, 0)]) }

test "a shade that wavers between two colors doesn't flicker" {
  palette = Palette.new([0x000000, 0xffffff, 0xff0000])

  // The other half of the cell decides whether it's the pair or the pattern that could change.
  other_half = dots_of([(32, each(u32(0xff0000), 0xffffff), 0)])
  dark = fitted(gray(120) + other_half, Cell {}, palette)
  expect fitted(gray(130) + other_half, dark, palette, steadiness: 0) != dark
  expect fitted(gray(130) + other_half, dark, palette, steadiness: 25) == dark
  expect model.looks(fitted(gray(150) + other_half, dark, palette, steadiness: 25))[0] == 1
}

test "beside a character, a tie between the colors of a kept pair goes to the earlier one" {
  (ink, paper) = each((black, green), (green, black))
  current = Cell { pattern: 0xaaaa_aaaa_aaaa_aaaa, ink: index_of(ink), paper: index_of(paper) }
  dots = dots_of([(32, green, 100), (29, dark_green, 0), (2, black, 0), (1, red, 0)])
  expect runs_of(model.looks(fitted(dots, current))) == [(32, green), (32, black)]
}

test "no specks of a character's color stay behind in a cell that can't be exact" {
  murky: Run = (62, 0x409040, 0)
  passing = fitted(dots_of([murky, (2, red, 20)]))
  expect model.looks(passing)[63] == index_of(red)
  after = fitted(dots_of([murky, (2, brown, 0)]), passing, steadiness: 255)
  expect model.looks(after)[63] == index_of(brown)
}
