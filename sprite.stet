// A picture to draw on frames, each of whose pixels is either solid or clear.

must only panic explicitly

import ./machine { Side, max_side }
import ./palette { Color, rgb }

const min_solid_alpha = 128

// The pixels go line by line, and a clear one is none.
pub type Sprite { pub readonly width: Side, pub readonly height: Side, pixels: List<Color?> }
  where pixels.size == width * height

// The sides that were asked for, or else the number of bytes that came and the number needed.
pub type BadSprite = sides(width: Int, height: Int) | bytes(size: Int, expected: Int)

BadSprite is Shown {
  fn text(self) -> Text {
    match self {
      :sides(width, height) =>
        "a sprite's sides are from 1 to {max_side}, and not {width} by {height}"
      :bytes(size, expected) => "the sprite needs {expected} bytes, and not {size}"
    }
  }
}

// The rectangle that was asked for, and the size of the sprite that it was to be cut from.
pub data BadCut { x: Int, y: Int, width: Int, height: Int, sheet_width: Side, sheet_height: Side }

BadCut is Shown {
  fn text(self) -> Text {
    cut = "a cut of {@width} by {@height} pixels at ({@x}, {@y})"
    if @width < 1 or @height < 1 { return "{cut} is empty" }
    "{cut} isn't wholly inside a sprite of {@sheet_width} by {@sheet_height}"
  }
}

// Reads a sprite line by line, with a byte each for red, green, blue and alpha.
pub fn Sprite.from_rgba(width: Int, height: Int, bytes: [u8]) -> Sprite fails BadSprite {
  claim succeeds
    == (1 <= width <= 65_536 and 1 <= height <= 65_536 and bytes.size == 4 * width * height)
  claim if succeeds { result.width == width and result.height == height }
  claim if succeeds {
    every y in 0..height {
      every x in 0..width {
        at = 4 * (y * width + x)
        if result.color(x, y) is some(color) {
          bytes[at + 3] >= 128 and color == bytes[at] * 65_536 + bytes[at + 1] * 256 + bytes[at + 2]
        } else {
          bytes[at + 3] < 128
        }
      }
    }
  }

  if not (1 <= width <= max_side and 1 <= height <= max_side) { fail :sides(width, height) }
  count = width * height
  if bytes.size != 4 * count { fail :bytes(bytes.size, 4 * count) }
  pixels = List<Color?>.filled_by(count, i => {
    if bytes[4 * i + 3] < min_solid_alpha { return none }
    rgb(bytes[4 * i], bytes[4 * i + 1], bytes[4 * i + 2])
  })

  Sprite { width, height, pixels }
}

// Copies the rectangle whose top left corner is at (x, y), such as one pose from a sheet of them.
pub fn Sprite.cut(self, x: Int, y: Int, width: Int, height: Int) -> Sprite fails BadCut {
  claim succeeds == (0 <= x < x + width <= @width and 0 <= y < y + height <= @height)
  claim if succeeds { result.width == width and result.height == height }
  claim if succeeds {
    every row in 0..height {
      every column in 0..width { result.color(column, row) == @color(x + column, y + row) }
    }
  }

  if x < 0 or y < 0 or not (1 <= width <= @width - x and 1 <= height <= @height - y) {
    fail BadCut { x, y, width, height, sheet_width: @width, sheet_height: @height }
  }

  pixels = List.filled_by(width * height, i => @color(x + i % width, y + i / width))
  Sprite { width, height, pixels }
}

// A solid pixel's color. Everything outside the sprite is clear.
internal inline fn Sprite.color(self, x: Int, y: Int) -> Color? {
  if 0 <= x < @width and 0 <= y < @height { @pixels[y * @width + x] } else { none }
}

// A solid pixel for which this is true is part of the sprite's edge.
internal inline fn Sprite.is_beside_clear(self, x: Size, y: Size) -> Bool {
  @color(x - 1, y) is none
    or @color(x + 1, y) is none
    or @color(x, y - 1) is none
    or @color(x, y + 1) is none
}
