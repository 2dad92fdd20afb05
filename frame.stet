// A frame of the animation as its author drew it, in full color.

must only panic explicitly

part proofs/frame

import ./machine { Machine, Side, cell_side }
import ./palette { Color, rgb }
import ./sprite { Sprite }

pub const cell_pixels = cell_side * cell_side

// A pixel's importance in the top byte, and its color below that.
pub type Pixel = u32

// Has a 1 for each of a cell's outline pixels, line by line from its lowest bit.
pub type Outline = u64

// The source of one cell. Its pixels go line by line.
pub type Patch { pub readonly pixels: [Pixel; cell_pixels], pub readonly outline: Outline }
  claim every at, each in @pixels { importance_of(each) > 0 or not @is_outline(at) }

// A cell of plain scenery.
pub fn Patch.new(color: Color) -> Patch {
  Patch { pixels: [pixel(color, 0); cell_pixels], outline: 0 }
}

pub inline fn Patch.is_outline(self, at: Int) -> Bool {
  require 0 <= at < cell_pixels

  (@outline >> at) & 1 == 1
}

pub inline fn pixel(color: Color, importance: u8) -> Pixel { (u32(importance) << 24) | color }
pub inline fn color_of(pixel: Pixel) -> Color { pixel & 0xff_ffff }
pub inline fn importance_of(pixel: Pixel) -> u8 { u8(pixel >> 24) }

pub inline fn highest_importance(patch: Patch) -> u8 {
  claim every each in patch.pixels { importance_of(each) <= result }
  claim any each in patch.pixels { importance_of(each) == result }

  var highest: Pixel = 0
  for each in patch.pixels { highest = max(highest, each) }
  importance_of(highest)
}

// Each pixel has a color and an importance, which is 0 for scenery. A pixel of importance n can
// outweigh about n pixels of scenery.
pub type Frame {
  pub readonly width: Side,
  pub readonly height: Side,
  pixels: List<Pixel>,

  // One for each cell, row by row, since a pixel has no bit to spare. There are none until an
  // outline is drawn, as keeping them up to date makes `set` three times slower.
  outlines: List<Outline> = [],
}
  where pixels.size == width * height
    and width % cell_side == 0
    and height % cell_side == 0
    and (outlines.is_empty() or outlines.size == (width / cell_side) * (height / cell_side))
  // Scenery is never part of an outline.
  claim every y in 0..@height {
    every x in 0..@width { @importance(x, y) > 0 or not @is_outline(x, y) }
  }

// The number of bytes that were given for a frame, and the number that it needs.
pub data BadFrame { size: Int, expected: Int }

BadFrame is Shown {
  fn text(self) -> Text { "the frame needs {@expected} bytes, and not {@size}" }
}

// A frame of plain scenery that covers the machine's screen.
pub fn Frame.new(machine: Machine, color: Color) -> Frame {
  claim result.width == machine.width() and result.height == machine.height()
  claim every each in result.pixels { color_of(each) == color and importance_of(each) == 0 }
  claim result.outlines.is_empty()

  width = machine.width()
  height = machine.height()
  Frame { width, height, pixels: List.filled(width * height, pixel(color, 0)) }
}

// Reads a screenful of scenery, line by line, with a byte each for red, green and blue.
pub fn Frame.from_rgb(machine: Machine, bytes: [u8]) -> Frame fails BadFrame {
  claim succeeds == (bytes.size == 3 * machine.width() * machine.height())
  claim if succeeds {
    result.width == machine.width()
      and result.height == machine.height()
      and result.outlines.is_empty()
  }

  claim if succeeds {
    every i, each in result.pixels {
      each == bytes[3 * i] * 65_536 + bytes[3 * i + 1] * 256 + bytes[3 * i + 2]
    }
  }

  width = machine.width()
  height = machine.height()
  count = width * height
  if bytes.size != 3 * count { fail BadFrame { size: bytes.size, expected: 3 * count } }
  pixels =
    List.filled_by(count, i => pixel(rgb(bytes[3 * i], bytes[3 * i + 1], bytes[3 * i + 2]), 0))
  Frame { width, height, pixels }
}

// A pixel outside the frame is ignored, so that a character can walk in from the edge.
pub fn Frame.set(edit self, x: Int, y: Int, color: Color, importance: u8 = 0) {
  claim @width == old @width and @height == old @height
  claim every row in 0..@height {
    every column in 0..@width {
      @at(column, row)
        == if column == x and row == y {
          (color, importance, false)
        } else {
          (old self).at(column, row)
        }
    }
  }

  if 0 <= x < @width and 0 <= y < @height { @put(x, y, pixel(color, importance), false) }
}

// Draws a sprite's solid pixels, with its top left corner at (x, y). Mirroring swaps its left and
// right within the same rectangle. Whatever is outside the frame is ignored.
//
// With an outline, the sprite's edge is drawn in that color in place of its own. Those pixels
// become outline pixels, unless the importance is 0.
pub fn Frame.draw(
  edit self,
  sprite: Sprite,
  x: Int,
  y: Int,
  importance: u8,
  mirrored: Bool = false,
  outline: Color? = none,
) {
  spec drawing = Drawing { sprite, x, y, importance, mirrored, outline }

  claim never panics
  claim @width == old @width and @height == old @height
  claim every row in 0..@height {
    every column in 0..@width {
      @at(column, row) == (drawing.at(column, row) else (old self).at(column, row))
    }
  }

  // Rule 10 of NOTES.md.
  claim every row in 0..@height {
    every column in 0..@width {
      @at(column, row) == (old self).at(column, row) or drawing.is_solid(column, row)
    }
  }

  // Far from the frame, the sums below could overflow.
  if not (-sprite.width < x < @width and -sprite.height < y < @height) { return }
  if outline is not none {
    @outlines.grow_to((@width / cell_side) * (@height / cell_side), 0)
  }

  for row in max(y, 0)..min(y + sprite.height, @height) {
    invariant @is_drawn_up_to(old self, drawing, 0, row)

    for column in max(x, 0)..min(x + sprite.width, @width) {
      invariant @is_drawn_up_to(old self, drawing, column, row)

      across = if mirrored { x + sprite.width - 1 - column } else { column - x }
      color = sprite.color(across, row - y) else continue
      if outline is some(outline_color) and sprite.is_beside_clear(across, row - y) {
        @put(column, row, pixel(outline_color, importance), importance > 0)
      } else {
        @put(column, row, pixel(color, importance), false)
      }
    }
  }
}

// What a call of `draw` asks for. Its methods take a position on the frame.
spec data Drawing {
  sprite: Sprite,
  x: Int,
  y: Int,
  importance: u8,
  mirrored: Bool,
  outline: Color?,
}

spec fn Drawing.color(self, column: Int, row: Int) -> Color? {
  (across, down) = (column - @x, row - @y)
  if not (0 <= across < @sprite.width and 0 <= down < @sprite.height) { return none }
  @sprite.color(if @mirrored { @sprite.width - 1 - across } else { across }, down)
}

spec fn Drawing.is_solid(self, column: Int, row: Int) -> Bool { @color(column, row) is not none }

spec fn Drawing.at(self, column: Int, row: Int) -> (Color, u8, Bool)? {
  color = try @color(column, row)
  is_inner = @is_solid(column - 1, row)
    and @is_solid(column + 1, row)
    and @is_solid(column, row - 1)
    and @is_solid(column, row + 1)
  if @outline is some(outline_color) and not is_inner {
    (outline_color, @importance, @importance != 0)
  } else {
    (color, @importance, false)
  }
}

// Replaces a pixel wholly.
inline fn Frame.put(edit self, x: Size, y: Size, value: Pixel, is_outline: Bool) {
  require x < @width, y < @height, not (is_outline and @outlines.is_empty())
  proved require importance_of(value) > 0 or not is_outline

  claim every row in 0..@height {
    every column in 0..@width {
      @at(column, row)
        == if column == x and row == y {
          (color_of(value), importance_of(value), is_outline)
        } else {
          (old self).at(column, row)
        }
    }
  }

  cell = @cell_at(x, y)
  proof @has_own_bit(x, y)
  @pixels[y * @width + x] = value
  if @outlines.is_empty() { return }
  @outlines[cell] = with_bit(@outlines[cell], place_in_cell(x, y), is_outline)
}

inline fn with_bit(outline: Outline, at: Int, is_set: Bool) -> Outline {
  require 0 <= at < cell_pixels

  claim every k in 0..cell_pixels {
    has_bit(result, k) == if k == at { is_set } else { has_bit(outline, k) }
  }

  (outline & ~(1 << at)) | (u64(is_set) << at)
}

// The outline of the cell that a pixel is in.
inline fn Frame.outline_around(self, x: Size, y: Size) -> Outline {
  require x < @width, y < @height

  if @outlines.is_empty() { 0 } else { @outlines[@cell_at(x, y)] }
}

inline fn Frame.cell_at(self, x: Size, y: Size) -> Size {
  require x < @width, y < @height

  claim @outlines.is_empty() or result < @outlines.size

  y / cell_side * (@width / cell_side) + x / cell_side
}

inline fn place_in_cell(x: Size, y: Size) -> Int { y % cell_side * cell_side + x % cell_side }

pub fn Frame.color(self, x: Int, y: Int) -> Color {
  require 0 <= x < @width, 0 <= y < @height

  color_of(@pixels[y * @width + x])
}

pub fn Frame.importance(self, x: Int, y: Int) -> u8 {
  require 0 <= x < @width, 0 <= y < @height

  importance_of(@pixels[y * @width + x])
}

pub fn Frame.is_outline(self, x: Int, y: Int) -> Bool {
  require 0 <= x < @width, 0 <= y < @height

  (@outline_around(x, y) >> place_in_cell(x, y)) & 1 == 1
}

// All that a caller can ask about a pixel.
spec fn Frame.at(self, x: Int, y: Int) -> (Color, u8, Bool) {
  require 0 <= x < @width, 0 <= y < @height

  (@color(x, y), @importance(x, y), @is_outline(x, y))
}

// The patch has a cell's pixels, as `color`, `importance` and `is_outline` give them.
internal spec fn Frame.has_patch(self, column: Int, row: Int, patch: Patch) -> Bool {
  every at, each in patch.pixels {
    (x, y) = (column * cell_side + at % cell_side, row * cell_side + at / cell_side)
    0 <= x < @width
      and 0 <= y < @height
      and color_of(each) == @color(x, y)
      and importance_of(each) == @importance(x, y)
      and patch.is_outline(at) == @is_outline(x, y)
  }
}

// One of a cell's pixels is important.
internal spec fn Frame.has_character(self, column: Int, row: Int) -> Bool {
  any at in 0..cell_pixels {
    (x, y) = (column * cell_side + at % cell_side, row * cell_side + at / cell_side)
    0 <= x < @width and 0 <= y < @height and @importance(x, y) > 0
  }
}

// Copies a cell's pixels into a patch, and returns whether that changed the patch.
internal inline fn Frame.read_cell(self, column: Size, row: Size, edit patch: Patch) -> Bool {
  require (column + 1) * cell_side <= @width, (row + 1) * cell_side <= @height

  claim @has_patch(column, row, patch) and result == (patch != old patch)

  var changed_bits: u32 = 0
  for y in 0..cell_side {
    invariant (changed_bits == 0) == @has_lines(column, row, patch.pixels, y)

    line = @cell_line(column, row, y)
    for x in 0..cell_side { changed_bits |= patch.pixels[y * cell_side + x] ^ line[x] }
  }

  // Most cells don't change, and it's faster not to store those again.
  outline = @outline_around(column * cell_side, row * cell_side)
  proof @cell_has_outline(column, row, outline)
  if changed_bits == 0 and outline == patch.outline { return false }
  patch.outline = outline
  for y in 0..cell_side {
    invariant @has_lines(column, row, patch.pixels, y)

    line = @cell_line(column, row, y)
    for x in 0..cell_side { patch.pixels[y * cell_side + x] = line[x] }
  }

  true
}

inline fn Frame.cell_line(self, column: Size, row: Size, y: Size) -> [Pixel] {
  require (column + 1) * cell_side <= @width, (row + 1) * cell_side <= @height, y < cell_side

  @pixels[(row * cell_side + y) * @width + column * cell_side..][..cell_side]
}
