// What a frame's loops have done so far, and the lemmas that find a pixel's bit among the outlines.

part of frame

// The pixels before (x, y), line by line, have been drawn, and the rest are as they were.
spec fn Frame.is_drawn_up_to(self, before: Frame, drawing: Drawing, x: Int, y: Int) -> Bool {
  @width == before.width and @height == before.height and every row in 0..@height {
    every column in 0..@width {
      drawn = if row < y or (row == y and column < x) { drawing.at(column, row) } else { none }
      @at(column, row) == (drawn else before.at(column, row))
    }
  }
}

// The first few lines of the pixels are a cell's.
spec fn Frame.has_lines(
  self,
  column: Int,
  row: Int,
  pixels: [Pixel; cell_pixels],
  lines: Int,
) -> Bool {
  every at, each in pixels {
    (x, y) = (column * cell_side + at % cell_side, row * cell_side + at / cell_side)
    at >= lines * cell_side or @pixels.get(y * @width + x) == each
  }
}

proof fn Frame.has_own_bit(self, x: Size, y: Size) {
  require x < @width, y < @height

  claim every row in 0..@height {
    every column in 0..@width {
      if @cell_at(column, row) == @cell_at(x, y)
          and place_in_cell(column, row) == place_in_cell(x, y) {
        column == x and row == y
      }
    }
  }
}

proof fn Frame.cell_has_outline(self, column: Size, row: Size, outline: Outline) {
  require (column + 1) * cell_side <= @width, (row + 1) * cell_side <= @height
  require outline == @outline_around(column * cell_side, row * cell_side)

  claim every at in 0..cell_pixels {
    (x, y) = (column * cell_side + at % cell_side, row * cell_side + at / cell_side)
    has_bit(outline, at) == @is_outline(x, y)
      and (@importance(x, y) > 0 or not has_bit(outline, at))
  }
}

internal proof fn Frame.has_one_patch(self, column: Int, row: Int, a: Patch, b: Patch) {
  claim if @has_patch(column, row, a) and @has_patch(column, row, b) { a == b }
}
