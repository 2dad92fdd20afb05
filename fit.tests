// The fitter's own details. The rules about colors are tested in tests/.

import ./palette { Color, Palette }
import ./tests/support/cga { black, green, index_of, red, sky }
import ./tests/support/model
import ./tests/support/pictures { fitted, runs_of }
import ./tests/support/scenes { dots_of }
import ./tests/support/setup { Colors }

test "a cell of one color takes one write" {
  current = Cell { pattern: 0x0102_0304_0506_0708, ink: index_of(red), paper: index_of(green) }
  color = each(black, red, sky)
  expect fitted(dots_of([(64, color, 0)]), current)
    == Cell { ..current, ink: index_of(color), paper: index_of(color) }
}

test "a recolored shape keeps its pattern" {
  pattern = each(u64(0xffff_ffff), 0xffff_ffff_0000_0000)
  current = Cell { pattern, ink: index_of(green), paper: index_of(black) }
  cell = fitted(dots_of([(32, red, 0), (32, sky, 0)]), current)
  expect cell.pattern == pattern and runs_of(model.looks(cell)) == [(32, red), (32, sky)]
}

test "plain scenery looks the same by the short way" (
  colors: Colors,
  color: Color,
  current: Cell,
  steadiness: u8,
) {
  palette = Palette.new(colors)
  expect model.looks(Fitter.new(Tables.new(palette), steadiness).fit_plain(color, current))
    == model.looks(fitted(dots_of([(64, color, 0)]), current, palette, steadiness))
}
